.verdict { display: flex; flex: 1 1 18rem; flex-wrap: wrap; align-items: center; gap: 2px 10px }
.remark { margin: 0; font: italic 1.05rem var(--font-heading) }
.next { margin-left: auto }
.star-row { color: #c48a16; font-size: 1.3em; line-height: 1; white-space: nowrap }

.tally { display: flex; gap: 6px; margin: 0; padding: 0; list-style: none; font-size: 0.85rem; font-weight: 600 }
.tally li { margin: 0; padding: 1px 9px; border: 1.5px solid transparent; border-radius: 1rem }
.tally .played { color: var(--played); background: #2c9a5a26 }
.tally .missing { color: var(--missing); border: 1.5px dashed }
.tally .howl { color: var(--howl); background: #d0342c1f }
