aside, .tuner { border: 1px solid var(--edge); border-radius: 14px; background: var(--panel) }
aside { display: flex; flex-direction: column; gap: 10px; padding: 14px 16px 8px; outline: none }

.tuner { display: grid; grid-template-columns: auto minmax(0, 1fr); gap: 0 12px; padding: 6px 10px }
.tuner .dial { grid-row: span 2 }
.tuner .cutting { align-self: start }
.title { align-self: end }

.advice {
  padding-bottom: 10px;
  border-bottom: 1px solid var(--edge);
  font: italic 0.95rem / 1.35 var(--font-heading);
  color: #e6dcc4;
}

footer, header, .caption { display: flex; align-items: center; justify-content: space-between }
footer { margin-top: auto; font-size: 0.87rem; color: var(--muted-foreground) }
footer span { margin-right: auto }
h2, .title { font-size: 1.3rem; line-height: 1.1; color: var(--song) }

/* The buttons are beside the title, and the line under it may run on beneath them. */
header { align-items: start; gap: 6px }
hgroup { display: grid; flex: 1; gap: 0; width: 0; white-space: nowrap }
header button { margin-top: -3px; padding-inline: 6px }
.pin-toggle[aria-pressed="true"] { background: var(--pin); color: var(--well) }

.steps { display: grid; gap: 14px; margin: 6px 0; padding-left: 1.4rem; color: #b4c0d8 }
.steps b, .steps li::marker { color: var(--song); font-weight: 600 }
.legend { font-size: 0.87rem; color: var(--muted-foreground) }

.controls { display: grid; flex: 1; align-content: space-between; gap: 8px; max-height: 27rem }
.caption { font-size: 0.82rem; color: var(--muted-foreground) }
.caption b { color: var(--foreground) }

.cutting { display: grid; grid-template-columns: auto 1fr auto; align-items: center; gap: 2px 8px }
.cutting .caption { grid-column: 1 / -1 }
.cutting input { width: 100% }

.fittings { display: flex; align-items: center; gap: 14px }

.dial { display: grid; place-items: center; width: 124px; height: 124px; border-radius: 50%; background: var(--well) }
.dial > * { grid-area: 1 / 1; font-size: 0.78rem; color: var(--muted-foreground) }
.dial button {
  width: 33px;
  height: 33px;
  min-height: 0;
  border-radius: 50%;
  text-align: center;
  font-weight: 600;
  color: var(--foreground);
  transform: rotate(var(--angle)) translateY(-43px) rotate(calc(-1 * var(--angle)));
}
.dial button:hover { background: var(--edge) }
.dial button[aria-pressed="true"] { background: var(--song); color: var(--well) }

.kinds { display: grid; flex: 1; gap: 6px }
.kinds button {
  display: flex;
  align-items: baseline;
  justify-content: space-between;
  padding: 6px 8px;
  border: 1px solid var(--edge);
  border-radius: 8px;
}
.kinds small { font-size: 0.76rem }
.kinds button[aria-pressed="true"] { border-color: currentColor; background: #ffffff12 }
.kinds button:disabled { opacity: 0.45 }
.flute { color: #d5def0 }
.horn { color: #e8b95c }
.reed { color: #6fd3bd }

.gauge { display: flex; gap: 3px; margin: 4px 0 0; padding: 0; list-style: none }
.gauge li { flex: 1; margin: 0; padding: 4px; border-radius: 6px; background: var(--well); color: var(--muted-foreground); font-size: 0.76rem; line-height: 1.25; text-align: center }
.gauge b { display: block; font-size: 0.93rem }
.gauge .reached { background: #35486f; color: white }

/* In one column the controls come before the advice, to be nearer to the tower. */
@media (width < 960px) {
  .advice { order: 1; padding-block: 10px 6px; border-top: 1px solid var(--edge); border-bottom: 0 }
}

@media (width >= 960px) {
  aside { grid-area: 1 / 2 }
}

/* On a small laptop it's no taller than the picture, which leaves room for a crowded score. */
@media (width >= 1200px) and (height < 800px) {
  aside { gap: 4px; padding-block: 9px 2px }
  .advice { padding-bottom: 6px; font-size: 0.9rem; line-height: 1.25 }
  .controls { gap: 4px }
}
