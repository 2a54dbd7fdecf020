# Pipes on the Headland

A musical puzzle in a web page. You get a tune and the forecast for one night's gale. Raise organ
pipes on the cliff so that the wind, as it veers and strengthens, plays the tune through them. The
page synthesizes all of its sound.

It's written in Stet, whose pages are experimental. It has been tried only in Chromium.

    stet run --watch    # serves the page, and needs Node 22.15 or later
    stet prove --thorough
    stet test --thorough --scripts    # needs Chromium too

## How to play

1. Pick a gust in the forecast, to see its wind and the note that it wants.
2. Click the turf to raise a tower. Cut its pipe, turn its mouth, and drag it into or out of
shelter.
3. Let the storm in. It marks each note as played or missing, and each howl with a red cross.

Every note earns one star, no howls a second, and using no more towers than the lighthouse keeper a
third. Eight nights have well-known tunes, and the page composes the rest of a year's. Your towers
and stars are kept in the browser, and a link carries a night's towers to a friend. The book button
has the exact rules and the keys, and the light bulb shows the keeper's whole plan.

## Asking the keeper

If you're stuck, press "Ask the keeper", or K, for one step from the towers that stand. It costs no
stars, and only a storm awards them.

*Faults* are the whole night's missing notes plus its howls. A tower is *his* if it matches one in
his plan by plot, pipe and mouth, and he never changes one of those. He takes the first of these
that applies.

1. If the towers would earn three stars, he only says to let the storm in.
2. If his whole plan stands, he pulls down the newest other tower.
3. He picks the single change that leaves the fewest faults: pulling a tower down, turning it,
   cutting it, swapping its kind, moving it, or raising one. It has to lower the faults, though
   pulling down may leave them equal. Ties go by that order, and then to the older tower. The same
   towers always get the same step.
4. He lends the first tower of his plan that doesn't stand. It replaces any tower on its plot, or
   else, if no pipes are left, the newest that isn't his. Things may get worse first.

A raised or lent tower is the newest, and a changed one keeps its age.

- **The first ask is a nudge.** He names, marks and selects the tower to look at, or names and marks
  the plot for a raised or lent one. He picks the first gust whose faults the step would lessen, if
  there is one.
- **Asking again tells the whole step,** marks any plot that a tower would move to, and gives the
  missing notes and howls before and after. "Do it" makes and saves that step, as one Undo step of
  its own, and selects the changed or new tower.
- Asking stops a storm or the tune, and leaves the towers, Undo and Redo alone.
- The advice goes when the towers change, here or in another tab, when a pin goes on or off, when
  another night opens, or at its button or Escape. Picking a gust or a tower, or playing a storm,
  keeps it.
- He answers within a second, by keyboard too, and a screen reader is told what he says.
- The advice covers no tower or plot. At 1366 by 768, the picture, the workbench and the whole score
  fit with it. At 390 by 800, it's on the screen with the picture.

## Pinning a tower

To have the keeper leave a tower alone, select it and press "Pin", or N. The same again unpins it.
Any number of towers can be pinned.

- **"Do it" never pulls down a pinned tower, or changes its plot, pipe or mouth.** He passes over
  it, and picks from the steps that are left by the rules and ties above. With nothing pinned, his
  advice is just what it was before there were pins.
- He lends the first missing tower of his plan whose plot holds no pinned tower. Where he takes the
  newest tower that isn't his, he takes the newest that's neither his nor pinned.
- **If the pins leave him no step, he asks for one to come off.** He names, marks and selects the
  tower that he'd change if nothing were pinned, and offers no "Do it". That's also so when his
  whole plan stands and the rest are pinned, since he'd only pull down a tower that he then raised.
- A pinned tower sounds, shelters and counts as any other, and you can still change it.
- The pin comes off as soon as that tower no longer stands with the same plot, pipe and mouth,
  whatever the cause, and Undo doesn't bring it back. A drag that's abandoned keeps it.
- Pins belong to this tab, and go at a reload or when another night opens. They aren't saved or put
  in links, and they aren't Undo steps.
- Pinning or unpinning closes any advice, so the next ask is a nudge. With no tower selected, N does
  nothing.
- The picture shows a small pin on each pinned tower, clear of its note and grip, and a screen
  reader is told that it's pinned.

## Pressing and dragging

- In any window, the plots stay where they are when a tower is pressed, dragged, raised, selected or
  deselected. So a page that's scrolled to its end may be left with some empty room there. Asking
  the keeper, or replying to him, may scroll the page, and so ends any drag first.
- A finger on a tower, a grip or a plot does what a mouse does on that spot. A tap in the gap
  between plots goes to the nearer one, and a tap on the sea or a crag's own ground does nothing.
- A drag of a tower, its grip or the length slider is saved only when it's let go. Once it has
  ended, in any way, the towers shown are the towers saved, unless the page says that it can't save.
- A drag is abandoned at Escape, if the browser interrupts it, if the window's width changes, as
  when a phone is turned, or if another tab takes its tower away. That leaves the towers, Undo and
  Redo as they were.
- Any other of the game's keys stops a drag. A carried tower goes back, but a pipe keeps its cut.
  The slider's thumb still follows the pointer, cutting nothing, and goes back when it's let go.
- Only the pointer that began a drag steers it, and a second finger on a tower does nothing.

## Saving

- **No tab's work loses another night's towers or stars, and no change of towers loses stars.** Each
  night's towers are saved under a key of their own, such as "logbook/7/towers", and so are its
  stars.
- If two tabs change the same night's towers, or both award it stars, in the same instant, either
  may win. Otherwise a change to towers that another tab has since replaced is refused, with a
  notice.
- Earlier versions kept one record, "logbook". It still opens, and stands for any night's towers
  that haven't been changed since. A night has the better of its old and new stars.
- If storage is full or blocked, the page says so and plays on. The next save that works, or "Try
  again", keeps all that's shown, except where another tab has since saved over it.

## The rules that it keeps

These are **proved**, for every headland and forecast, of the code in site/src/rules and
site/src/sound/cue.stet.

*Wind and pipes*

- **A pipe sounds exactly when the wind at its mouth is above its threshold,** and jumps to a higher
  note above a second one.
- Each tower and crag shelters a line of plots straight downwind, called its wake. That's one plot
  long, or two behind a crag or a pipe of 6 m or more, or three behind a pipe of 9 m or more. Each
  wake over a plot halves the gust, and nothing else lessens it.
- A mouth takes all of its plot's wind head-on, half of it from the next point of the compass, and
  none from any other.
- **Of two pipes of one kind, the longer always has the lower base note.**

*The score and the sound*

- **Each note of the tune is matched to one sounded note at most, in order,** and no sounded note is
  matched twice. The two have the same pitch and the same gust.
- The score has each note of the tune and each tower's sound just once, and nothing else. A note
  that's wanted and sounded is marked as played, one that's only wanted as missing, and any other
  sound as a howl. Of two towers on a note that's wanted once, the newer one howls.
- The totals above the score count those marks, and the played and missing notes add up to the
  tune. The "first fault", which is shown after a storm, is the earliest missing note or howl.
- A night earns a star exactly when the towers sound every note in its gust, a second when they also
  sound nothing else, and a third when they're also no more than the keeper's.
- The synthesizer's list of sounds for a storm has just the notes and howls of the score, each in
  its own gust, for that gust's length and in its own tower's voice. Its list for "Hear the tune"
  has just the tune's notes and lengths.

*Building, saving and links*

- Towers stand only on turf and one to a plot, and number at most two more than the keeper's.
  Within those limits any tower can be raised, changed or pulled down, and the others stay as they
  were.
- A saved plan that's within those limits, and has only the night's kinds of pipe, opens with all
  its towers. No plan opens with another kind of pipe.
- A tab's logbook, which holds every night's towers and stars, takes a change to a night's towers
  exactly when it still has the towers that were changed. That alters no other night and no stars.
- Adding stars to the logbook never lowers a night's best, or alters another night or any towers.
- A tower is five letters of a link, and they read back as that tower. A link's towers are accepted
  if they can all stand on its night, and otherwise none is.

*The keeper*

- He says to let the storm in exactly when the towers would earn three stars. Otherwise he follows
  rules 2 to 4 of "Asking the keeper", passing over pinned towers. So under rule 3, no change that's
  open to him leaves fewer faults than his, and he lends only when none will do. How he settles a
  tie is only tested.
- His step changes just the towers that it names, and the missing notes and howls that he gives for
  before and after it are the score's.
- **His step leaves each pinned tower standing, with the same plot, pipe and mouth.** It's never
  refused, and never changes one of his own towers.
- He asks for a pin to come off only when his rules leave him no step. The tower that he names
  stands and is pinned, and once it's unpinned he has a step.
- **From any towers and pins, doing as he says, again and again, ends in three stars,** so long as
  he answers each time. That includes unpinning a tower when he asks. That he always answers, and
  never stops with an error, is only tested.

The keeper's rules take it that his own plan can stand and earns three stars, which is tested for
all 365 nights.

**The proofs stop** at the rules themselves.

- They don't cover what the page gives the rules, such as which towers are pinned, or what it draws,
  says and plays from their answers.
- **They don't cover the browser's storage.** They're about the logbook that one tab holds. Writing
  it, reading it back and what two tabs do to it are only tested.
- They take each kind's thresholds, range and jump, and each cut's length, from the tables in
  rules/pipe.stet.
- They say nothing of a call that stops with an error (a panic) or never ends.

These are **only tested**.

- Each kind's thresholds, range and jump, and a few of the lengths.
- That each of the 365 nights can be played for three stars, and that its gale ends veered and
  stronger than it began.
- **That no night changes,** since saves and links name it by its number. rules/published_nights.txt
  has a fingerprint of each one's title, map, forecast, tune, tempo, pipes and keeper's plan. If
  that test fails, mend the code and leave the file. An old link and an old save are opened too.
- The keeper's ties and the gust that he picks, against a slow keeper that's written from the rules
  above, with and without pins. With nothing pinned, 449 of his steps are also compared with those
  that he gave before there were pins. site/test/prompt.mjs times him in Chromium, where the slowest
  answer found took a fifth of a second. His words are read back for each kind of step, but no real
  screen reader has spoken them.
- All that the page shows and does, including dragging, keys, undo, saving, when a pin comes off,
  two tabs and whole links, and that the sheet shows the same storm that the synthesizer was given.
  What fits on a screen is measured in Chromium, and other fonts may take more room.
- **All of "Pressing and dragging" and "Saving".** site/test/finger.mjs presses the same spots by
  mouse and by finger, site/test/scroll_bar.mjs looks at the picture beside a real scroll bar, and
  site/test/two_tabs.mjs has two real tabs save at once. Touches and turning a phone are emulated,
  and no real phone has been tried.
- **The synthesizer.** site/test/listen.mjs presses the built page's buttons in Chromium, and
  records its sound offline. It checks the notes of sample nights and of each kind's lowest and
  highest pipe, to 5 cents, or 10 for a howl, and one tune's starts and ends, to a tenth of a
  second. It also checks the chimes, the voices, the wind and stopping, that two crowded headlands
  don't clip, and that a muted page is wholly silent. site/test/cut_off.mjs checks that a sound
  which is cut off leaves nothing running. site/test/halted.mjs checks that the first sound after a
  halt is just what a new page would play. No test uses a real audio device, and nobody has yet
  judged the sound by ear.

These are **checked at run time**.

- Saved text has to fit its types. If some doesn't, the page says so and does without it, and the
  next save copies it to its own key with ".unread" added. A link has to be in range, or it's
  refused.
- An index or a sum that the compiler couldn't prove safe panics if it's out of range. So does a map
  that's too large or has a stray letter, a composed night whose towers can't be raised, a save of
  towers that can't all stand on their night, or an ask on a night whose own plan is faulty.

## Where the brief was silent

- A note counts only in its own gust. The right pitch at another time is a howl, and so is a second
  pipe on the right note.
- Stars judge the towers that stand, even if they came from the keeper's plan or a link, and are
  never taken back.
- No published night changes. So the keeper's count stays, though most composed nights can be won
  with a tower fewer. The gales stay too: each veers and strengthens over its whole night, but may
  back or drop from one gust to the next.
- The list of nights grows with the player. It shows at least nine, and one past the furthest that's
  been built on or played, or is open. None is locked, and `?night=200` opens any.
- Wind is in whole knots, rounded down, and "passes its threshold" means strictly above it.
- A run of cuts to one pipe is undone as one step. It ends at any other change, at a storm, or when
  a tower is picked or let go.
- If the browser halts the page's audio, the next sound that's asked for starts it again, and is
  heard from its start with nothing left over. A muted page stays silent.
- The game's keys work whenever the night list is closed. Enter, Space, Down or a digit opens it,
  and then typing only searches it, by a night's number.
- Digits that are typed less than a second apart are one number. The list highlights that night, and
  Enter opens it. If it isn't listed, the highlight stays where it was before the last digit.
  Closing the list ends the number.
- A screen reader is told each empty plot's knots in the chosen gust, and whether it's sheltered.
- The wind's caption and compass never overlap a standing tower or its grip. At 390 by 800, a
  selected tower, its length slider and its mouth dial are on the screen together. At 1366 by 768,
  so are the picture, the workbench and the whole score.
- At 390 by 800, the top bar has two rows on every night, with "Ask the keeper" in the first.
- Escape both closes the keeper's advice and lets go of the tower. A drag that's abandoned by a
  canceled touch keeps the advice, and so does another tab's work on other nights.
- A nudge about a plot leaves the selected tower as it was. A held K asks only once.
- A held N pins only once. Pinning stops no storm, and doesn't end a run of cuts. Picking the night
  that's already open keeps its pins. While a pinned pipe is pulled to another length its pin isn't
  shown, and it comes off only if that cut is kept.
- Asking scrolls the picture and the advice into view. The whole step takes the focus, so that Tab
  and then Enter does it, and "Do it" or the close button hands it back to "Ask the keeper".

## What can be lost

- **A reload** loses Undo and Redo, the pins, the keeper's advice and the last storm's marks. Undo
  is kept for each night until the page is reloaded or closed, or another tab changes that night's
  towers. Clear doesn't ask first, so after that, towers that were cleared or replaced are gone for
  good. A link asks before it replaces towers, but doesn't say that.
- **Two tabs in the same instant** can lose one tab's change to the same night's towers, or the
  better of two storms' stars for it, with no warning.
- **A killed browser** can lose its last minute of towers and stars.
- **A damaged value** loses one night's towers, or its stars, back to what an earlier version's
  record has. One bad value in that record loses all that's still only there. Its text is kept, but
  the page recovers nothing from it.
- **A tab that still runs an earlier version** doesn't see newer saves, and its changes to a night's
  towers aren't seen once this version has saved any for that night.
- **A cut-off link** loses its later towers. Links have no check letter, so one that ends just
  between two towers opens with the earlier ones, with no warning, and a wrong letter may give
  another fair plan. One that ends within a tower is refused.

## Known limits

The reviews found these, and those under "What can be lost".

- **The letter keys go by the letter that's typed,** so on a Russian keyboard they do nothing,
  though Ctrl+Z works. The workbench has a button for each cut and turn, but none to move a tower.
- **High-contrast mode isn't catered for.** With light forced colors, the chosen gust's wind can
  hardly be read. With light or dark, the gauge doesn't mark whether the pipe is silent, sounding or
  jumped.
- **A phone's tuner moves up when the keeper's advice goes,** as it does at the first cut. So a
  second tap on "Longer" may land on what was below it.

## The code

In site/src, rules/ has the game as plain values, and state/ has what the page remembers and saves.
scene/ draws the headland, panels/ draws the rest, and sound/ has the synthesizer, behind a port
that tests listen to.

The page uses Stet's look, icons, dialog, toasts, menus, tooltips, shortcuts, extra/undo and
extra/data_table. It leaves out some parts that might have fit. A toast or a dialog isn't used for
the keeper's advice, which has to stay beside the towers, covering none, while they're worked on.
widgets/tabs isn't used for the gusts, since they're the columns of a score and have no one panel.
extra/zoomable isn't used for the picture, since a drag there moves a tower, and the whole grid
always fits. storage.records isn't used for the logbook, since it loads and saves a moment later,
and so can't refuse a change to towers that another tab has replaced.
