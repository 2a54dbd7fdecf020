header { display: flex; flex-wrap: wrap; align-items: center; gap: 4px 20px; padding-block: 8px }
h1 { margin: 0; font-size: clamp(1.2rem, 4vw, 1.6rem); font-weight: 500; font-style: italic; color: #f4ead2 }
.tools { display: flex; margin-left: auto }
.picker { display: contents }
.nights { width: auto; border-color: var(--edge); background-color: var(--panel) }
.title { flex: 1; padding-right: 1.5rem }

/* A phone has two rows: the name and "Ask the keeper", and then the night and the three icons. A
   title that's too long for its button wraps inside it. */
@media (width < 600px) {
  header { display: grid; grid-template-columns: minmax(0, 1fr) repeat(4, auto); column-gap: 0 }
  .tools { display: contents }
  .tools :global(#ask) { grid-area: 1 / 2 / auto / -1; justify-self: end }
  .nights { grid-area: 2 / 1 / auto / 3; padding: 0 26px 0 7px; font-size: 14px; line-height: 1.1; text-align: start; white-space: normal }
}
