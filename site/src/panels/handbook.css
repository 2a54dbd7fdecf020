.handbook { width: min(68rem, 100vw - 1rem); max-width: none; background: var(--panel) }
header { display: flex; align-items: center; justify-content: space-between }
h2 { margin: 0; font: italic 1.5rem var(--font-heading); color: #f4ead2 }
h3 { margin: 12px 0 2px; font-size: 1rem; color: var(--song) }
p, ul { margin: 0 0 6px }

@media (width >= 720px) {
  .pages { display: grid; grid-template-columns: 1fr 15rem; gap: 24px }
}
