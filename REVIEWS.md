# Reviews

## 2027-01-08, at 4677020 (pins)

I played the built page in headless Chromium, by mouse, keys and touch, and found three bugs. None
is in the wind, the score or the keeper.

- I wrote a second model of the rules from README.md, and compared the page with it after each of
  15,000 random edits, pins, asks, Undos and Redos, on charted and composed nights. They always
  agreed, including on 2,900 of the keeper's answers (490 of them "unpin") and 54 storms. "Do it"
  never touched a pinned tower. In that model too, all 365 of his plans earn three stars.
- I also tried interrupted drags, two fingers, double taps, keys behind a dialog, two tabs, a frozen
  tab, Back, damaged and overlong links, replacing towers and getting them back, 260 Undos, full
  and damaged storage, a killed browser, and the phone's top bar on nights 1 to 86.
- The synthesizer's pitches matched the tune on nights 4, 8 and 200. I didn't listen to it, or try
  another browser or a screen reader.

### Bugs, worst first

Columns and rows count from 1. Bugs 2 and 3 start from empty storage and
`/?night=1&towers=faakfcbamgdbaohecaohfdakf`.

**1. Stars can be lost, with no warning, if a storm ends while another tab is being built in.**

- Input: open `/?night=1&towers=bcakfcbamgebaoh` in one tab and `/?night=2&towers=faakf` in another,
  and select the second tab's tower. Press P in the first. In the second, keep pressing E from 4 to
  6 seconds later, which is when the storm ends. Reload the first, and open the list of nights.
- Right: night 1 has three stars, and every turn is kept. README.md says that stars "are never taken
  back", and "What can be lost" doesn't have this.
- Seen: the storm's verdict showed ★★★, but the list showed ☆☆☆. That took a few tries: 2 runs of 25
  with E at a held key's pace, 1 of 25 at four presses a second, and none of 8 with no presses. In
  one run at the slower pace, the mouth ended up facing the wrong way for the number of presses.

**2. A drag of the length slider can go on to cut a different tower, even a pinned one.**

- Input, at 390 by 800 by touch: pin the E4 flute at column 6, row 1. Select the D4 flute at column
  3, row 2, and drag its slider to A3. Keeping that finger down, brush the pinned flute with another.
  Move the first finger by 2 pixels.
- Right: the E4 flute keeps its length and its pin, since the drag was of the D4 flute's length. A
  drag of the grip ignores the same brush.
- Seen: both flutes became A3, and the pin came off. Canceling the touch put neither back. Undo
  brought back E4, without its pin.
- With a mouse: select the D4 flute, hold its slider's thumb, press K, and move by 3 pixels. The E4
  flute, which the keeper has just selected, is cut to D4.

**3. After one of the game's keys, a slider drag is saved as it goes, and Escape doesn't abandon it.**

- Input, at 1366 by 768: select the E4 flute at column 6, row 1, and hold its slider's thumb. Press
  N, drag right to A♯3, and press Escape before letting go.
- Right: it's E4, and pinned. README.md says that a slider drag "is saved only when it's let go",
  that Escape abandons it, and that an abandoned drag keeps a pin. The grip does end that way.
- Seen: A♯3 was saved while the button was still down, and stayed after Escape, with no pin. The cut
  also stays with P or the right arrow in place of N.

### For the owner to decide

README.md owns up to each of these. I tried them, and each can cost a player some work.

- **Should Clear ask first, or Undo outlast a reload?** Clear and then reload, and the night's towers
  are gone for good. So are those that a link replaced, and the link's question doesn't say so.
- **Should one bad value cost the whole logbook?** With one of night 1's cuts set to 20 in storage,
  night 2's towers went too. The page says so, but a player can't get them back.
- **Should links have a check letter?** `/?night=1&towers=faakfcbamg` is the five-tower link above,
  cut short. It opens as two towers with no warning, and offers to replace the player's own.
- **Is losing the last saves to a crash acceptable?** A tower that was raised a second before the
  browser was killed had gone when it reopened.
