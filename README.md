# Pipes on the Headland

A musical puzzle in a web page. You get a tune and the forecast for one night's gale. Raise organ
pipes on the cliff so that the wind, as it veers and strengthens, plays the tune through them. The
page synthesizes all of its sound.

It's written in Stet, whose pages are experimental. It has been tried only in Chromium.

    stet run --watch    # serves the page, and needs Node 22.15 or later
    stet prove --thorough
    stet test --thorough --scripts

## How to play

1. Pick a gust in the forecast, to see its wind and the note that it wants.
2. Click the turf to raise a tower. Cut its pipe, turn its mouth, and drag it into or out of shelter.
3. Let the storm in. It marks each note as played or missing, and each howl with a red cross.

Every note earns one star, no howls a second, and using no more towers than the lighthouse keeper a
third. Eight nights have well-known tunes, and the page composes the rest of a year's. Your towers
and stars are kept in the browser, and a link carries a night's towers to a friend. The book button
has the exact rules and the keys, and the light bulb shows the keeper's answer.

## The rules that it keeps

These are **proved**, for every headland and forecast, of the code in site/src/rules.

- **A pipe sounds exactly when the wind at its mouth is above its threshold,** and jumps to a higher
  note above a second one. That wind is never more than the gust, and is at most half of it in a
  wake, which a tower on the next plot upwind always throws. An unsheltered mouth that faces the
  gust gets all of it, and one that's turned two points or more away is silent.
- **Of two pipes of one kind, the longer always has the lower base note.**
- **Each target note is matched to one sounded note at most, in order,** and each sounded note to
  one target at most. A pair has the same pitch and the same gust. No note is left unmatched while
  the same note sounded unmatched in its gust, and the score holds no sound that a tower didn't make.
- Towers stand only on turf, one to a plot, within the night's allowance.
- Awarding stars never lowers a night's best, or changes another night's.

These are **only tested**.

- The length of each wake, and the exact wind under several wakes or at a glancing mouth.
- That every note of the tune and every sound reaches the score, and the marks, counts and stars
  that are worked out from its pairs.
- That each of the 365 nights can be played for three stars, and that its gale ends veered and
  stronger than it began.
- All that the page shows and does, including dragging, keys, undo, saving, two tabs and links.
- Which notes the page asks the synthesizer for, and for how long. The synthesizer itself is only
  tested to run. Its pitches and levels were measured by hand from an offline rendering, and nobody
  has yet judged it by ear.

## Where the brief was silent

- A note counts only in its own gust. The right pitch at another time is a howl, and so is a second
  pipe on the right note.
- Wind is in whole knots, rounded down, and "passes its threshold" means strictly above it.
- A gale veers and strengthens over the whole night, but may back or drop from one gust to the next.
- Every night is open from the start, and the keeper's plan earns stars like any other. It's one
  answer, and isn't promised to be the smallest.

## The code

In site/src, rules/ has the game as plain values, and state/ has what the page remembers. scene/
draws the headland, panels/ draws the rest, and sound/ has the synthesizer, behind a port that tests
listen to.

The page uses Stet's look, icons, dialog, toasts, menus, tooltips, shortcuts, extra/undo and
extra/data_table. It leaves out two parts that might have fit. widgets/tabs isn't used for the
gusts, since they're the columns of a score and have no one panel. extra/zoomable isn't used for the
picture, since a drag there moves a tower, and the whole grid always fits.
