.picker { display: contents }
.nights { width: auto; border-color: var(--edge); background-color: var(--panel) }
.title { flex: 1; padding-right: 1.5rem }

/* On a phone, a title that's too long for its button wraps inside it. */
@media (width < 600px) {
  .nights { padding: 0 26px 0 7px; font-size: 14px; line-height: 1.1; text-align: start; white-space: normal }
}
