header { display: flex; flex-wrap: wrap; align-items: center; gap: 4px 20px; padding-block: 8px }
h1 { margin: 0; font-size: clamp(1.2rem, 4vw, 1.6rem); font-weight: 500; font-style: italic; color: #f4ead2 }
.tools { display: flex; margin-left: auto }
.nights { width: auto; border-color: var(--edge); background-color: var(--panel) }
.title { flex: 1; padding-right: 1.5rem }
