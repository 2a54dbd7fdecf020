.sheet {
  --ink: #27263a;
  grid-column: 1 / -1;
  padding: 10px 14px 8px;
  border-radius: 14px;
  background: linear-gradient(#f6eedb, #eaddc0);
  color: var(--ink);
}

.bars { display: grid; grid-template-columns: repeat(auto-fit, minmax(46px, 1fr)); row-gap: 8px }
.bar, .margin { display: flex; flex-direction: column; align-items: stretch; justify-content: start; gap: 0; padding: 0; text-align: center }
.margin { font: italic 0.85rem / 1.5 var(--font-heading) }
.bar { border-radius: 6px; cursor: pointer }
.bar:hover { background: #fff7 }
.bar[aria-pressed="true"] { background: #fffc; box-shadow: 0 0 0 1.5px #b07d1c }

/* The shading rises with the wind, so the row reads as a chart of the gale. */
.wind {
  --level: calc(var(--knots, 0) / 60 * 100%);
  display: grid;
  place-items: center;
  place-content: center;
  height: 38px;
  background: linear-gradient(to top, #4d7ea845 var(--level), transparent var(--level));
  font-size: 0.82rem;
  line-height: 1.2;
  white-space: nowrap;
}
.arrow { display: grid }

.names { display: flex; flex-wrap: wrap; justify-content: center; gap: 0 5px; min-height: 1.5em; font-size: 0.85rem; font-weight: 600 }
