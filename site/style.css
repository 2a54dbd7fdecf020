@import "stet/look";

@palette { color: #f2bf5e; gray: cool }

:root {
  --font-heading: "Iowan Old Style", Palatino, "Palatino Linotype", Georgia, serif;
  --font-size: 15px;
  --song: #ffd782;
  --howl: #ff8178;
  --chalk: #7fe3ff;
  --pin: #ff9be0;
  --panel: #131d33;
  --well: #0c1425;
  --edge: #293859;
}

:root, body, .game { background: #090f1e }

/* A scroll bar that came and went with the towers' report would move the picture. Behind a dialog,
   the look stops a touch screen's page from scrolling. */
:root:not(:has(:modal)) { overflow-y: scroll }

/* The width follows the window's height, so that the headland and the score fit on one screen. */
.game {
  --popover: #182440;
  --accent: var(--edge);
  max-width: clamp(1040px, (100dvh - 310px) * 16 / 9 + 384px, 1800px);
  margin-inline: auto;
  padding: 0 16px 12px;
}

main { display: grid; grid-template-columns: minmax(0, 1fr) 340px; gap: 12px }

@media (width < 960px) {
  .game { padding-inline: 8px }
  main { grid-template-columns: minmax(0, 1fr) }
}

/* On a small laptop the workbench is wider and lower, which leaves room for a crowded score. */
@media (width >= 1200px) and (height < 800px) {
  main { grid-template-columns: minmax(0, 1fr) 380px }
}
