header { display: flex; flex-wrap: wrap; align-items: center; gap: 4px 20px; padding-block: 8px }
h1 { margin: 0; font-size: clamp(1.2rem, 4vw, 1.6rem); font-weight: 500; font-style: italic; color: #f4ead2 }
.tools { display: flex; margin-left: auto }

/* A phone has two rows: the name and "Ask the keeper", and then the night and the three icons. */
@media (width < 600px) {
  header { display: grid; grid-template-columns: minmax(0, 1fr) repeat(4, auto); column-gap: 0 }
  .tools { display: contents }
  .tools :global(#ask) { grid-area: 1 / 2 / auto / -1; justify-self: end }
  header :global(#nights) { grid-area: 2 / 1 / auto / 3 }
}
