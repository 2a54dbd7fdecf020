.sheet {
  --ink: #27263a;
  --played: #1b6b3f;
  --missing: #2d55a8;
  --howl: #b8261f;
  grid-column: 1 / -1;
  padding: 10px 14px 8px;
  border-radius: 14px;
  background: linear-gradient(#f6eedb, #eaddc0);
  color: var(--ink);
}

header { display: flex; flex-wrap: wrap; align-items: center; gap: 6px 12px; margin-bottom: 8px }
.storm { min-width: 11rem; border-color: transparent; background: #1b2a4d; color: #ffe3a6; font-weight: 600 }
.storm:hover { background: #2b4074 }

.bars { display: grid; grid-auto-flow: column; grid-auto-columns: minmax(46px, 1fr); overflow-x: auto; padding: 2px }
.bar, .margin { display: flex; flex-direction: column; align-items: stretch; justify-content: start; gap: 0; padding: 0; text-align: center }
.margin { font: italic 0.85rem / 1.5 var(--font-heading) }
.bar { border-radius: 6px; cursor: pointer }
.bar:focus-visible { outline: 2px dotted var(--ink); outline-offset: -3px }
.bar:hover { background: #fff7 }
.bar[aria-pressed="true"] { background: #fffc; box-shadow: 0 0 0 1.5px #b07d1c }
.bar.chiming { background: #ffd78299 }

/* The shading rises with the wind, so the row reads as a chart of the gale. */
.wind {
  --level: calc(var(--knots, 0) / 60 * 100%);
  display: grid;
  place-items: center;
  place-content: center;
  height: 38px;
  background: linear-gradient(to top, #4d7ea845 var(--level), transparent var(--level));
  font-size: 0.82rem;
  line-height: 1.2;
  white-space: nowrap;
}
.arrow { display: grid }

.names { display: flex; flex-wrap: wrap; justify-content: center; gap: 0 5px; min-height: 1.5em; font-size: 0.85rem; font-weight: 600 }
.played { color: var(--played) }
.missing { color: var(--missing); text-decoration: underline dashed }
.howl { color: var(--howl); text-decoration: underline wavy }
.outdated { --played: #62776a; --missing: #68738f; --howl: #9a6560 }

/* On a small laptop, even a gust in which every pipe howls has to leave the score on the screen. */
@media (width >= 1200px) and (height < 800px) {
  header { margin-bottom: 4px }
  .names { padding-top: 2px; line-height: 1.25 }
  .names:has(> :nth-child(5)) { column-gap: 3px; font-size: 0.76rem; line-height: 1.15 }
}
