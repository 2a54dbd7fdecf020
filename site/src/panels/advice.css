.foot { position: relative; pointer-events: none }
.keeper { display: flex; align-items: center; gap: 8px; font-size: 0.95rem; line-height: 1.3; outline: none }
.speaking { padding: 8px 8px 8px 12px; border-top: 2px solid var(--chalk); border-radius: 0 0 14px 14px; background: var(--panel); pointer-events: auto }
.speaking:focus-visible { outline: 2px solid var(--chalk); outline-offset: -2px }

.words { flex: 1 }
p { margin: 0; color: #f4ead2 }
.aside { color: var(--chalk) }
.replies { display: flex; flex-direction: column-reverse; align-items: end; gap: 2px }

/* In a wide picture it lies beside the caption, over the bottom 84 units of 960 across, which no
   tower or plot reaches. If it needs more room than that, it grows downward. */
@container (width >= 740px) {
  .foot { display: grid; width: 100%; aspect-ratio: 960 / 84; margin-top: calc(-100% * 84 / 960) }
  .keeper { width: calc(100% - 304px); font-size: clamp(13px, 1.65cqw, 1rem); line-height: 1.2 }
  .speaking { padding-block: 2px; border-top-width: 1px; border-radius: 0 10px 0 14px }
}
