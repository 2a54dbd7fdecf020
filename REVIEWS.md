# Reviews

## 2027-01-08, at 4677020 (pins)

I played the built page in headless Chromium, by mouse, keys and touch, and found three bugs. None
is in the wind, the score or the keeper.

- I wrote a second model of the rules from README.md, and compared the page with it after each of
  15,000 random edits, pins, asks, Undos and Redos, on charted and composed nights. They always
  agreed, including on 2,900 of the keeper's answers (490 of them "unpin") and 54 storms. "Do it"
  never touched a pinned tower. In that model too, all 365 of his plans earn three stars.
- I also tried interrupted drags, two fingers, double taps, keys behind a dialog, two tabs, a frozen
  tab, Back, damaged and overlong links, replacing towers and getting them back, 260 Undos, full
  and damaged storage, a killed browser, and the phone's top bar on nights 1 to 86.
- The synthesizer's pitches matched the tune on nights 4, 8 and 200. I didn't listen to it, or try
  another browser or a screen reader.

### Bugs, worst first

Columns and rows count from 1. Bugs 2 and 3 start from empty storage and
`/?night=1&towers=faakfcbamgdbaohecaohfdakf`.

**1. Stars can be lost, with no warning, if a storm ends while another tab is being built in.**

- Input: open `/?night=1&towers=bcakfcbamgebaoh` in one tab and `/?night=2&towers=faakf` in another,
  and select the second tab's tower. Press P in the first. In the second, keep pressing E from 4 to
  6 seconds later, which is when the storm ends. Reload the first, and open the list of nights.
- Right: night 1 has three stars, and every turn is kept. README.md says that stars "are never taken
  back", and "What can be lost" doesn't have this.
- Seen: the storm's verdict showed ★★★, but the list showed ☆☆☆. That took a few tries: 2 runs of 25
  with E at a held key's pace, 1 of 25 at four presses a second, and none of 8 with no presses. In
  one run at the slower pace, the mouth ended up facing the wrong way for the number of presses.

**2. A drag of the length slider can go on to cut a different tower, even a pinned one.**

- Input, at 390 by 800 by touch: pin the E4 flute at column 6, row 1. Select the D4 flute at column
  3, row 2, and drag its slider to A3. Keeping that finger down, brush the pinned flute with another.
  Move the first finger by 2 pixels.
- Right: the E4 flute keeps its length and its pin, since the drag was of the D4 flute's length. A
  drag of the grip ignores the same brush.
- Seen: both flutes became A3, and the pin came off. Canceling the touch put neither back. Undo
  brought back E4, without its pin.
- With a mouse: select the D4 flute, hold its slider's thumb, press K, and move by 3 pixels. The E4
  flute, which the keeper has just selected, is cut to D4.

**3. After one of the game's keys, a slider drag is saved as it goes, and Escape doesn't abandon it.**

- Input, at 1366 by 768: select the E4 flute at column 6, row 1, and hold its slider's thumb. Press
  N, drag right to A♯3, and press Escape before letting go.
- Right: it's E4, and pinned. README.md says that a slider drag "is saved only when it's let go",
  that Escape abandons it, and that an abandoned drag keeps a pin. The grip does end that way.
- Seen: A♯3 was saved while the button was still down, and stayed after Escape, with no pin. The cut
  also stays with P or the right arrow in place of N.

### For the owner to decide

README.md owns up to each of these. I tried them, and each can cost a player some work.

- **Should Clear ask first, or Undo outlast a reload?** Clear and then reload, and the night's towers
  are gone for good. So are those that a link replaced, and the link's question doesn't say so.
- **Should one bad value cost the whole logbook?** With one of night 1's cuts set to 20 in storage,
  night 2's towers went too. The page says so, but a player can't get them back.
- **Should links have a check letter?** `/?night=1&towers=faakfcbamg` is the five-tower link above,
  cut short. It opens as two towers with no warning, and offers to replace the player's own.
- **Is losing the last saves to a crash acceptable?** A tower that was raised a second before the
  browser was killed had gone when it reopened.

## 2027-01-08, at 774adef (a second look)

The code is as the review above found it, so I left its three bugs and its questions, and looked
elsewhere. I played the built page in headless Chromium, and found four more bugs, all in how the
page takes input. Touches were emulated, and I had no real phone, other browser or screen reader.

These went well:

- Blocked storage, storage that's cleared from another tab, a logbook that's damaged twice, and one
  with all 365 nights in it.
- Audio at 8 to 192 kHz, a browser with no audio, 1,600 cuts in a row with the audio running, and a
  storm that's muted from another tab and ends while hidden.
- The keys after a focused button goes or is disabled, with Caps Lock, and with P just after a cut.
- On all 365 nights, the tune's notes are on the right lines, the phone's top bar has one height,
  and no two nights are alike. Nothing spills over at 320 wide, or on a phone on its side.

### Bugs, worst first

They're numbered on from those above. Columns and rows count from 1. Bugs 4, 5 and 7 start from
empty storage and `/?night=1&towers=bcakfcbamgebaoh`, which earns three stars.

**4. A tap near the top of a pipe raises a new tower behind it.**

- Input, at 390 by 800 by touch: tap the middle of the D4 flute's pipe, 7 pixels below its top, at
  (171, 201).
- Right: the D4 flute is selected, as it is by a mouse on that spot. The workbench says "click a
  tower to change it".
- Seen: a G4 flute was raised at column 3, row 1, and saved, in 3 runs of 3. The storm then had 2
  howls and one star. Of 216 taps spread over the three towers, 34 raised a tower, as did 15 at 820
  by 1180. A drag from that spot doesn't move the tower.
- Some grips are dead to a finger too. Open `/?night=1&towers=dbakg`, select the E4 flute, and drag
  from the middle of its grip, at (240, 201). Nothing is cut. That was so for 7 of the 80 lengths
  and rows in that column, and a mouse worked for all 80.

**5. In many windows, the picture jumps by about a row when a tower is pressed, so a drag misses.**

- Input, at 1280 by 720 with a mouse and nothing selected: press the foot of the D4 flute, drag
  until the pointer is on the middle of column 4, row 3, and let go.
- Right: the picture holds still, and the flute lands there, as it does at 1366 by 768.
- Seen: at the press, the whole headland dropped 47 pixels, so the flute was carried that far below
  the pointer. It landed on column 4, row 4. It did the same at 1366 by 650 and 1536 by 730, which
  are about what a browser leaves of a laptop's screen. At 1024 by 768, the jump is 55 pixels.

**6. Typing a night's number in the list can open a different night.**

- Input: open `/?night=12`, open the list of nights, type 11, and press Enter.
- Right: night 11 opens. README.md says that typing searches the list "by a night's number".
- Seen: night 1 opened, with 100 or 400 ms between the keys. From night 22, typing 22 opened night 2.
  From night 9, typing 1 opened night 10. With all 365 listed, 111 opened night 102. The night that
  was left loses its pins, as at any change of night.

**7. If a phone turns during a drag of the length slider, that cut and later ones aren't saved.**

- Input, at 390 by 800 by touch: select the D4 flute, and drag its slider to G♯3. With the finger
  still down, turn to 800 by 390, and end the touch. Tap "Shorter" twice, and reload.
- Right: the two taps are saved, and the pipe is as it was last shown. README.md has a drag either
  saved or abandoned when it ends, and "What can be lost" doesn't have this.
- Seen: the page showed G♯3 after a canceled touch, and A♯3 after the taps. The reload gave D4, with
  no warning. Lifting the finger, and reloading with no taps, lost the G♯3 too.

### For the owner to decide

- **Should the letter keys work on a Russian keyboard?** There, the key in R's place cuts nothing,
  though Ctrl+Z works. The workbench has a button for each cut and turn, but none to move a tower.
- **Should the page suit high-contrast mode?** With light forced colors, the chosen gust's wind is
  white on pale blue, and can hardly be read. With light or dark, the gauge doesn't mark whether the
  pipe is silent, sounding or jumped.
- **Should a phone's tuner hold still when the advice goes?** With the whole step showing, a first
  tap on "Longer" closes the advice, and the tuner moves up 92 pixels. That leaves "Hear the tune"
  under the finger, for a player who's making a cut of several marks.
