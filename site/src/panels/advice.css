.keeper { position: relative; display: flex; align-items: center; gap: 8px; outline: none }
.speaking { padding: 8px 8px 8px 12px; border-left: 3px solid var(--chalk); background: var(--panel) }
.words { flex: 1; line-height: 1.3 }
p { margin: 0; color: #f4ead2 }
.aside { color: var(--chalk) }
.replies { display: flex; flex-direction: column-reverse; align-items: end; gap: 2px }
