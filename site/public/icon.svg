<svg xmlns="http://www.w3.org/2000/svg" viewBox="0 0 32 32">
  <rect width="32" height="32" rx="7" fill="#131d33"/>
  <path d="M6 15h5v12H6zM13.5 5h5v22h-5zM21 10h5v17h-5z" fill="#ffd782"/>
  <path d="M7 24l1.5-3 1.5 3zM14.5 24l1.5-3 1.5 3zM22 24l1.5-3 1.5 3z" fill="#131d33"/>
</svg>
