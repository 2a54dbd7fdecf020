.report {
  --border: var(--edge);
  grid-column: 1 / -1;
  padding: 12px 16px 16px;
  border: 1px solid var(--edge);
  border-radius: 14px;
  background: var(--panel);
}

h2 { margin: 0 0 8px; font: italic 1.2rem var(--font-heading); color: #f4ead2 }
small { margin-left: 6px; font: 0.87rem var(--font-sans); color: var(--muted-foreground) }
.report :global(:is(tr, th, td)) { background: var(--panel) }
