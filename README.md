# Pipes on the Headland

This is a musical puzzle in a web page. You're given a tune and the forecast for one night's gale.
You raise organ pipes on a cliff so that the wind, as it veers and strengthens, plays the tune
through them. There's a year of nights to win, and the page synthesizes all of its own sound.

## Win the first night

The game is written in Stet, whose pages are experimental, and needs Node 22.15 or later. Run this
in the project's folder, and open <http://127.0.0.1:8080/> in Chromium.

    stet run --watch

The first night's tune is "Three Blind Mice". Its gusts are the columns of the sheet under the
picture. For each line of this table, click the gust, click the plot to raise a flute that faces it,
and press "Longer", which is the + beside the length slider, until the flute has its note. Rows
count from the back of the picture.

| Gust             | Plot                         | Press "Longer" | Note |
|------------------|------------------------------|----------------|------|
| The first, SW 12 | The leftmost in row 3        | 3 times        | E4   |
| The second, W 13 | The third from left in row 2 | 5 times        | D4   |
| The third, NW 14 | The fifth from left in row 2 | 7 times        | C4   |

Now press "Let the storm in". The wind plays the tune, and the verdict reads:

    ★★★  The whole coast is listening.  6 of 6 played

<http://127.0.0.1:8080/?night=1&towers=bcakfcbamgebaoh> opens the same three flutes. If you're stuck
on a later night, press "Ask the keeper" for one step, or the light bulb for the lighthouse keeper's
whole plan. The book button explains the pipes and lists the keys.

## What's proved, in short

It's **proved**, for any towers and any forecast, that a pipe sounds just when its wind is strong
enough, that a longer pipe is lower, and that the score and the stars count just what sounded. It's
also proved that the keeper leaves pinned towers alone, and that following him ends in three stars,
so long as he answers and his own plan wins.

All that the page draws, plays and stores is **only tested**, as are dragging, the keys, Undo, and
that each night can be won. [How it's checked](#how-its-checked) has the detail.

## The rules

A rule that ends in *(proved)* is proved of the code in site/src/rules and site/src/sound/cue.stet.
The others are only tested.

### Nights

- There are 365 nights. Eight have well-known tunes, and the page composes the rest. None is locked,
  and an address such as `/?night=200` opens any of them.
- On each, the keeper's plan can stand and earns three stars. Most composed nights can be won with a
  tower fewer than his.
- Each gale ends veered and stronger than it began, but may back or drop from one gust to the next.
- **No night ever changes,** since saves and links name it by its number.
- The list of nights shows at least nine, and one past the furthest that's been built on or played,
  or is open.

### Wind and pipes

- Wind is in whole knots, rounded down.
- Each tower and crag shelters a line of plots straight downwind, called its wake. That's one plot
  long, or two behind a crag or a pipe of 6 m or more, or three behind a pipe of 9 m or more. Each
  wake over a plot halves the gust, and nothing else lessens it. *(proved)*
- A mouth takes all of its plot's wind head-on, half of it from the next point of the compass, and
  none from any other. *(proved)*
- **A pipe sounds exactly when the wind at its mouth is strictly above its threshold,** and jumps to
  a higher note above a second one. *(proved)*
- **Of two pipes of one kind, the longer always has the lower base note.** *(proved)*

### The score and the stars

- **Each note of the tune is matched to one sounded note at most, in order,** and no sounded note is
  matched twice. The two have the same pitch and the same gust. *(proved)*
- The score has each note of the tune and each tower's sound just once, and nothing else. A note
  that's wanted and sounded is marked as played, and one that's only wanted as missing. Any other
  sound is a howl, even the right pitch in another gust. Of two towers on a note that's wanted once,
  the newer one howls. *(proved)*
- The totals above the score count those marks, and the played and missing notes add up to the tune.
  The "first fault", which is shown after a storm, is the earliest missing note or howl. *(proved)*
- A night earns a star exactly when the towers sound every note in its gust, a second when they also
  sound nothing else, and a third when they're also no more than the keeper's. *(proved)*
- Only a storm awards stars. It judges the towers that stand, even if they came from the keeper or a
  link, and its stars are never taken back.

### Building and Undo

- Towers stand only on turf and one to a plot, and number at most two more than the keeper's. Within
  those limits any tower can be raised, changed or pulled down, and the others stay as they were.
  *(proved)*
- A run of cuts to one pipe is undone as one step. It ends at any other change, at a storm, or when
  a tower is picked or let go.
- Each night keeps its Undo and Redo until the page is reloaded or closed, or another tab changes
  that night's towers.

### Pressing and dragging

- A finger on a tower, a grip or a plot does what a mouse does on that spot. A tap in the gap
  between plots goes to the nearer one, and a tap on the sea or a crag's own ground does nothing.
- Drag a tower to move it, or its grip or the length slider to cut it. Only the pointer that began a
  drag steers it, and a second finger on a tower does nothing.
- Nothing is saved while a drag goes on. Once it has ended, in any way, the towers shown are the
  towers saved, unless the page says that it can't save.
- A drag is *abandoned* at Escape, if the browser interrupts it, if the window's width changes, as
  when a phone is turned, or if another tab takes its tower away. That leaves the towers, their
  pins, Undo and Redo as they were.
- A drag is *stopped* by any other of the game's keys, and by asking the keeper or replying to him.
  A carried tower goes back, but a pipe keeps its cut. The slider's thumb still follows the pointer,
  cutting nothing, and goes back when it's let go.

### Keys

- The game's keys work whenever the list of nights is closed. Enter, Space, Down or a digit opens it
  from its button, and then typing only searches it, by a night's number.
- Digits that are typed less than a second apart are one number. The list highlights that night, and
  Enter opens it. If it isn't listed, the highlight stays where it was before the last digit.
  Closing the list ends the number.
- K asks the keeper, and N pins or unpins the selected tower, if there is one. Each acts only once
  if it's held. Escape both closes the advice and lets go of the tower.

### Asking the keeper

*Faults* are the whole night's missing notes plus its howls. A tower is *his* if it matches one in
his plan by plot, pipe and mouth, and it's *free* if it's neither his nor pinned. A raised or lent
tower is the newest, and a changed one keeps its age. He takes the first of these that applies.

1. If the towers would earn three stars, he only says to let the storm in. *(proved)*
2. If his whole plan stands, he pulls down the newest free tower. If there's none he goes to rule 5,
   since he'd only pull down a tower that he raised. *(proved)*
3. He picks the single change that leaves the fewest faults: pulling a free tower down, turning it,
   cutting it, swapping its kind, moving it, or raising a new one. It has to lower the faults,
   though pulling down may leave them equal. *(proved)*
4. He lends the first tower of his plan that doesn't stand, and whose plot holds no pinned tower. It
   replaces any tower on its plot, or else, if no pipes are left, the newest free one. Things may
   get worse first. *(proved)*
5. He asks for a pin to come off, naming the tower that he'd change if nothing were pinned. That
   tower stands and is pinned, and once it's unpinned he has a step. *(proved)*

- Ties in rule 3 go by the order given, and then to the older tower. The same towers and pins always
  get the same step.
- **His step leaves each pinned tower standing, with the same plot, pipe and mouth.** It's never
  refused, never changes one of his own towers, and changes just the towers that it names. The
  missing notes and howls that he gives for before and after it are the score's. *(proved)*
- **From any towers and pins, doing as he says, again and again, ends in three stars,** so long as
  he answers each time. That includes unpinning a tower when he asks. *(proved)*
- He always answers, and within a second. Asking stops a storm or the tune, costs no stars, and
  leaves the towers, Undo and Redo alone.
- **The first ask is a nudge.** He names, marks and selects the tower to look at. For a raised or
  lent one, he names and marks its plot, and leaves the selection alone. He picks the first gust
  whose faults the step would lessen, if there is one.
- **Asking again tells the whole step,** with those counts, and marks any plot that a tower would
  move to. "Do it" makes and saves the step, as one Undo step of its own, and selects the changed or
  new tower. Under rule 5 he names, marks and selects the tower, and offers no "Do it".
- Asking scrolls the picture and the advice into view. The whole step takes the focus, so that Tab
  and then Enter does it, and "Do it" or the close button hands it back to "Ask the keeper".
- The advice goes when the towers change, here or in another tab, when a pin goes on or off, when
  another night opens, or when it's closed. The next ask is then a nudge. It outlasts picking a gust
  or a tower, a storm, a drag whose touch is canceled, and another tab's work on other nights.

### Pins

- To have the keeper leave a tower alone, select it and press "Pin". The same again unpins it. Any
  number of towers can be pinned.
- A pinned tower sounds, shelters and counts as any other, and you can still change it.
- The pin comes off as soon as that tower no longer stands with the same plot, pipe and mouth,
  whatever the cause, and Undo doesn't bring it back. While its pipe is dragged to another length
  the pin isn't shown, and it comes off only if that cut is kept.
- Pins belong to one tab, and aren't saved or put in links. They go at a reload or when another
  night opens, but not when the open night is picked again.
- Pinning isn't an Undo step, stops no storm, and doesn't end a run of cuts.

### Sound

- The synthesizer's list of sounds for a storm has just the notes and howls of the score, each in
  its own gust, for that gust's length and in its own tower's voice. Its list for "Hear the tune"
  has just the tune's notes and lengths. *(proved)*
- If the browser halts the page's audio, the next sound that's asked for starts it again, and is
  heard from its start with nothing left over. A muted page stays wholly silent.

### The screen

- In any window, the plots stay where they are when a tower is pressed, dragged, raised, selected or
  deselected. So a page that's scrolled to its end may be left with some empty room there.
- The wind's caption and compass never overlap a standing tower or its grip, and the advice covers
  no tower or plot. Each pinned tower has a small pin, clear of its note and grip.
- At 1366 by 768, the picture, the workbench, the whole score and any advice fit together.
- At 390 by 800, a selected tower, its length slider and its mouth dial are on the screen together,
  and so are the advice and the picture. The top bar has two rows on every night, with "Ask the
  keeper" in the first.
- A screen reader is told each empty plot's knots in the chosen gust and whether it's sheltered,
  which towers are pinned, and what the keeper says.

### Saving and links

Each tab has a *logbook* of every night's towers and stars, which it keeps in the browser's storage.

- A logbook takes a change to a night's towers exactly when it still has the towers that were
  changed. That alters no other night and no stars. Adding stars never lowers a night's best, or
  alters another night or any towers. *(proved)*
- A saved plan that's within the limits on building, and has only the night's kinds of pipe, opens
  with all its towers. No plan opens with another kind of pipe. *(proved)*
- **No tab's work loses another night's towers or stars, and no change of towers loses stars.** Each
  night's towers are saved under a key of their own, such as "logbook/7/towers", and so are its
  stars.
- A change to towers that another tab has since replaced is refused, with a notice. But if two tabs
  change the same night's towers, or both award it stars, in the same instant, either may win. The
  other's change, or its better stars, are then lost with no warning.
- Earlier versions kept one record, "logbook". It still opens, and stands for any night's towers
  that haven't been changed since. A night has the better of its old and new stars.
- If saved text doesn't fit its types, the page says so and does without it. The next save copies it
  to its own key with ".unread" added.
- If storage is full or blocked, the page says so and plays on. The next save that works, or "Try
  again", keeps all that's shown, except where another tab has since saved over it.
- A tower is five letters of a link, and they read back as that tower. A link's towers are accepted
  if they can all stand on its night, and otherwise none is. *(proved)*
- A link that's out of range, or ends within a tower, is refused. One that would replace towers asks
  first.

## How it's checked

    stet prove --thorough
    stet test --thorough --scripts    # This needs Chromium.

**The proofs stop** at the rules themselves.

- They don't cover what the page gives the rules, such as which towers are pinned, or what it draws,
  says and plays from their answers. Nor do they cover the browser's storage, or two tabs.
- They take each kind's thresholds, range and jump, and each cut's length, from the tables in
  site/src/rules/pipe.stet. Tests check the kinds, and a few of the lengths.
- Those about the keeper take it that his plan can stand and earns three stars, which is tested for
  all 365 nights.
- They say nothing of a call that stops with an error (a panic) or never ends.

**The tests** go further for these.

- site/src/rules/published_nights.txt has a fingerprint of each night's title, map, forecast, tune,
  tempo, pipes and keeper's plan. If its test fails, mend the code and leave the file. An old link
  and an old save are opened too.
- The keeper's ties and the gust that he picks are compared with a slow keeper that's written from
  the rules above, with and without pins, and 449 of his steps with recorded ones. His words are
  read back for each kind of step. site/test/prompt.mjs times him in Chromium, where the slowest
  answer found took a fifth of a second.
- Page tests read back what the page shows, including that the sheet has the same storm that the
  synthesizer was given. In site/test, finger.mjs presses the same spots by mouse and by finger,
  right_button.mjs drags with the wrong button, scroll_bar.mjs looks at the picture beside a real
  scroll bar, and two_tabs.mjs has two real tabs save at once.
- site/test/listen.mjs records the built page's sound offline. It checks the notes of sample nights
  and of each kind's lowest and highest pipe, to 5 cents, or 10 for a howl, and one tune's starts
  and ends, to a tenth of a second. It also checks the chimes, the voices, the wind, stopping and
  muting, and that two crowded headlands don't clip. Beside it, cut_off.mjs checks that a sound
  which is cut off leaves nothing running, and halted.mjs checks the first sound after a halt.

**At run time,** saved text and links are checked as they're read. An index or a sum that the
compiler couldn't prove safe panics if it's out of range. So does a map that's too large or has a
stray letter, a composed night whose towers can't be raised, a save of towers that can't all stand
on their night, or an ask on a night whose own plan is faulty.

## Limits

- **It has been tried only in Chromium,** with touches and turning emulated. No real phone, screen
  reader or audio device has been used, and nobody has judged the sound by ear. Other fonts may take
  more room than those that were measured.
- **Cleared or replaced towers are gone for good once Undo is.** Clear doesn't ask first, and a
  link's question doesn't warn of that. A reload also loses the advice and the last storm's marks.
- **A killed browser** can lose its last minute of towers and stars.
- **A damaged value** loses one night's towers, or its stars, back to what an earlier version's
  record has. One bad value in that record loses all that's still only there. The page recovers
  nothing from the text that it keeps.
- **A tab that still runs an earlier version** doesn't see newer saves, and its changes to a night's
  towers aren't seen once this version has saved any for that night.
- **Links have no check letter.** One that's cut off just between two towers opens with the earlier
  ones, with no warning, and a wrong letter may give another fair plan.
- **The letter keys go by the letter that's typed,** so on a Russian keyboard they do nothing,
  though Ctrl+Z works. The workbench has a button for each cut and turn, but none to move a tower.
- **High-contrast mode isn't catered for.** With light forced colors, the chosen gust's wind can
  hardly be read. With light or dark, the gauge doesn't mark whether the pipe is silent, sounding or
  jumped.
- **A phone's tuner moves up when the keeper's advice goes,** as it does at the first cut. So a
  second tap on "Longer" may land on what was below it.

## The code

In site/src, rules/ has the game as plain values, and state/ has what the page remembers and saves.
There, building.stet has the towers as they're saved, and workshop.stet has them as they're shown
and the work that's done on them. scene/ draws the headland, panels/ draws the rest, and sound/ has
the synthesizer, behind a port that tests listen to. Each .tests file at the top of site/src has the
page tests of the subject that it's named for.

The page uses Stet's look, icons, dialog, toasts, menus, tooltips, shortcuts, extra/undo and
extra/data_table. It leaves out some parts that might have fit. A toast or a dialog isn't used for
the keeper's advice, which has to stay beside the towers, covering none, while they're worked on.
widgets/tabs isn't used for the gusts, since they're the columns of a score and have no one panel.
extra/zoomable isn't used for the picture, since a drag there moves a tower, and the whole grid
always fits. storage.records isn't used for the logbook, since it loads and saves a moment later,
and so can't refuse a change to towers that another tab has replaced.
