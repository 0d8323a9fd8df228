# Tadpole Tune to Frog Tune

This page lets you write two tunes, and hear one grow into the other. A creature swims around a pool and sings the tune that's laid out on the water. Each lap adds, removes or shifts one note, and the creature and its voice get a little more like a frog. The page synthesizes all of its own sound.

## Try it

Run `stet run --watch`, open <http://127.0.0.1:8080>, and press **Play**. Twinkle, Twinkle turns into the Ode to Joy in twelve changes.

For a shorter example, open this link and press Play:

<http://127.0.0.1:8080/?tadpole=C4:2+D4:2+E5:4&frog=C4:2+E4:2+-:2+G3:2>

Each note in it is a pitch and a length in half beats, and `-` is a rest. The page lists three changes, and plays one lap of each *stage*:

| Stage | The change that's listed | What you hear |
|-|-|-|
| 0 | The tadpole tune | C4 D4 E5 |
| 1 | Remove E5 | C4 D4 |
| 2 | Shift D4 up to E4 | C4 E4 |
| 3 | Add G3 for 1 beat | C4 E4 G3 |

Then draw on the two grids, drag the changes into another order, or press Linger to stay at a stage that you like. Press `?` to see the keys.

## What's proved, and what's only tested

These rules are proved for any two tunes, in any order that the page allows. No button, link or saved text can break them.

- The first and last stages are exactly the two tunes.
- Neighboring stages differ by the one change that's listed between them, and by nothing else.
- Each change is small. It adds or removes one note, or shifts one by at most a fifth (seven semitones) in pitch, and two beats in start and in length.
- A note that's in both tunes, with the same pitch, start and length, is in every stage. No stage has a note that's in neither.
- No stage has two notes that sound at once, or a note of zero length.

The rest of the rules are below, by subject. **Those in a list that follows "Proved" are proved, and all the others are only tested.**

The proofs are about the tunes, changes and stages that the page works out. It's only tested that the page draws, describes and plays the stage that it's at, and that each button, key and gesture hands the right tune, note or stage to the proved code.

It's proved that working out the stages, reordering, smoothing, leaving a change out, and reading any text as a tune or an order always finish, and never panic. That the rest of the page doesn't panic is only tested. That a stage or a row is within the list is checked at run time, wherever it isn't proved.

## The rules

### Listening

Each note is sung on time and for its length, and never before a click or a key has woken the speaker. A note that the pool shows as sounding has been sent to the speaker. The whole lap is played and drawn.

Space plays and pauses, unless a control has the focus. Pause stops the sound, and Play then sings the rest of the note, from the half beat where it paused. A new tempo takes effect at the next half beat. A note that's being sung isn't struck again, and ends when the swimmer reaches its end.

Linger repeats the stage that you're at, and the slider and the list go to any other. If you write or reorder while it plays, a note that lands under the swimmer partway through isn't sung, or shown as sounding, until the next lap.

The pitches are in equal temperament, with A4 at 440 Hz. A recording of the built page shows that all 22 are in tune, that the lengths and rests are right, and that the sound doesn't clip. No test can say whether the voice is pleasant.

Proved:

- The lap is the fewest whole bars that hold both tunes, and at least one. Every note of every stage ends within it.

### Writing tunes

You can draw a tune on its grid, type it with the letters A to G, or take it from the songbook. It has up to four bars in half beats, on the 22 keys from G3 to E5. A letter writes the nearest white key of that name, or the lower of two that are as near. Typing `#` or `+` raises the note that Backspace would take back, and `-` lowers it, as one step for Undo. Clear puts that grid's cursor back on C4 at the first beat.

Apart from Keep and leaving a change out, changing a tune works out the changes and their order afresh, and Undo takes that back.

Which note a key or a drag writes, how long it is, and what's under the pointer are only tested.

Proved:

- Writing a note changes only the notes that it overlaps. Each keeps its part before the new note, or if it has none, any part after.
- A drag leaves alone every note but the one that's held and those that it lands on. A click on a note erases just that note.
- A letter harms no note that ends before the cursor. If there's room to write it, the cursor moves just past it, so Backspace takes back that note alone.
- Raising or lowering moves one note by a semitone: the one just behind the cursor, or at the very start of the grid, the one under it. The cursor keeps its column and takes the new pitch. With no such note, or beyond G3 or E5, nothing changes.

### Black keys

Black keys is Off, Sharps or Flats. The last two give both grids a row for each black key, and say how those are named everywhere. D♯4 and E♭4 are one pitch, so choosing changes no note, and isn't a step for Undo. Off can't be chosen while either tune has a black key, and it moves a cursor on a black row to the white key below.

If a black key reaches a grid while the choice is Off, it goes to Flats when you type `-`, choose Twinkle in Minor, or open a link whose first black key is a flat. Otherwise it goes to Sharps, as it always does for Undo, Redo and the shelf, since a tune doesn't remember how it was spelled.

The browser remembers the choice, and other tabs follow it, except to Off while they show a black key. A move that a link caused is only saved once you choose, or change the tunes.

At 390 and 1280 pixels wide, the grids' rows keep their height, and a half-beat note holds its name. When the tunes use both notes of a semitone, the pool draws it as wide as a white key, so a shift moves a note by at least a quarter of its thickness.

Proved:

- The rule that moves the choice gives every note of both tunes a row. It only moves from Off, and only if a tune has a black key. That it's applied whenever a tune reaches a grid is only tested.

### The changes and their order

When two ways of matching the notes need as few changes, the nearer note is matched, and of two that are as near, either may be. The *roughness* is the sum of the squares of each stage's leaps and silences. Both nearness and roughness are counted in white keys, so the roughness may end in ½.

You can reorder the changes with Smooth, Start to end and Shuffle, or move a row by mouse, finger or keys. With up to six changes, Smooth finds the least roughness. An order is *safe* if each change comes after any that make room for it, and in one that isn't, a change is held back until there's room. A row that's moved passes the nearest changes that it can, and pushes along those that must stay ahead of it or behind it. If it lands short, a message says so and gives its place, in a part of the page that screen readers announce.

A reordering leaves the pool at the stage that it has reached, and so do its Undo and Redo. If that stage's tune changes, its lap starts again, whether it's playing or paused, so no lap is part of one tune and part of another. But a lingering lap that's playing keeps its beat.

The list scrolls to follow the stage, except while a row is held, or the mouse or a finger is on the list. If the stage moves on meanwhile, the list catches up when a lap next ends, even a lingering one.

Proved:

- The series is short. No other way of matching the notes that differ needs fewer changes, if its shifts are small and don't pass each other.
- A black key counts as halfway between its neighbors. From one white key to another, a fifth is four white keys.
- Reordering leaves the two tunes as they were, and neither loses nor invents a change. A safe order is followed exactly.
- A change lands where it's dropped if any safe order has it there, and otherwise as near as any has it. If it needn't push another along, the rest keep their order.
- Smooth never raises the roughness.

### Leaving a change out

The × on a row leaves that change out, by editing the frog. Undo, saving and the lap treat that as they do writing on the frog's grid, so one Undo brings back the frog, the changes and their order.

If the change was making room for others, one whose note is only cut short keeps its place, and one that has nothing left to do goes. But the notes may now match another way. That happens when a shift's new note is wholly covered, and it may when a shift is cut until it isn't small, or when two matches are as near as each other, even if the × frees no note. When the list is smoothed for that, the stage's number drops by one if the change had been made, and the pool goes to the last stage if the list is now too short.

When a × does more than leave its change out, one message says so, and a screen reader hears it too. It has whichever of these apply, in this order: "That also erased 3 notes of the frog.", "That also shortened 1 note of the frog." and "The other changes were smoothed afresh." It never says the last of an order that was kept.

Tab reaches each ×, and Space plays after one is pressed. It's at least 44 pixels each way in a window 390 wide, and leaves over 140 for the row's words at 1280.

Proved:

- The tadpole isn't altered, and no stage then has that change made. A note that was to be shifted or removed stays as the tadpole has it, and one that was to be added leaves a rest.
- The frog's other notes stay, except that the tadpole's note is written over any in its way, and shortens or erases them as it would on the grid. The message's counts are of just those, and leave out the change's own note.
- The changes that are left keep their order if none of them is new. If any notes now match another way, the whole list is smoothed, and only then is the order lost. That the message is worded and shown from these facts is only tested.
- When the order is kept, the pool has made just those of the remaining changes that it had made before, whether or not they were cut short.

### Keeping and replacing tunes

Keep as the new tadpole starts again from the current stage. It also saves that creature on the shelf under the pool, to use as either tune later, and other tabs don't lose it.

If Keep, a song, a kept creature or Bring them back would replace a tune that's nowhere else, the old pair first goes on the shelf as **Earlier tunes**, with its order. So none of them loses a tune, even after a reload. A tune is somewhere else if it's in the songbook, stays on either grid, is a kept creature, or is in some Earlier tunes, and an empty one needs no saving. If the browser won't store the pair, the page says so and replaces nothing. Clear, Swap and editing don't set aside the tunes that they change, and Undo leaves the shelf as it is.

Proved:

- A kept stage is exactly the new tadpole, and the frog stays as it was. If the same changes are left, they keep their order. If the notes now match another way, they're smoothed afresh.
- Looking for a tune in one pair of Earlier tunes finds it just when Bring them back would give it.

### Links and saving

The browser remembers both tunes and their order, and Copy link shares them. Opening a link saves nothing. Once you change its tunes they become yours, and the ones that you had before wait as Earlier tunes. So nothing that's done with a link loses your own tunes or their order.

A link may spell a black key as `C#4` or `Db4`, and Copy link uses the names that are showing. In an address, `#` has to be written `%23`. `E#`, `B#`, `Cb` and `Fb` can't be read.

Old links and saves keep their changes, order and roughness. That's compared with recorded answers for every pair of the songs on white keys, and for 200 other pairs on white keys.

Proved:

- A tune that's written as text, in sharps or in flats, reads back exactly. A saved or shared pair comes back with the same changes in the same order. It's only tested that each name stands for the right key, and that the text gets through the address and the browser's storage unchanged.

## Limits

- Stet's pages are experimental. This one has only been tried in Chromium, and with no real screen reader.
- Smooth may miss the very best order once there are more than six changes. From The Frog Chorus to Old MacDonald, it gives a roughness of 544 where 450 is possible.
- Matched notes don't pass each other, so a low and a high note that trade order can take three changes where two would do.
- A note that's written inside a long one doesn't split it, so the long one loses its end.
- A link that's cut short opens if what's left can be read. It may have a shorter frog, and the page doesn't say so.
- Another tab's change empties Undo.
- Hear it once plays one lap, despite Linger or an edit.
- A slow device can slip a beat during writing, even while lingering.
- A row that lands short is first announced at the place where it was dropped. The message with its real place follows.
- A message can cover the list's last rows while it shows.
- In light high contrast, the rows' handles and some of the grids' labels are almost white on white.

## The code

    stet prove            # proves the rules
    stet test             # runs the tests, which need Node 22.15 and Chromium
    stet test --scripts   # also records the built page, with test/sound.mjs

The page is written in Stet, in site/src.

- **rules/** has plain functions and their claims, with the longer lemmas in rules/proofs/. Start at growth.stet. matching.stet finds the changes, smoothing.stet proposes an order, order.stet keeps any order safe, stages.stet carries it out, and leaving_out.stet takes a change back out.
- **state/** has what the page knows. pond.stet holds the tunes and the stage, and player.stet plays them. Every edit begins in editing.stet, is shown through history.stet, and is saved by saving.stet. opening.stet chooses the first tunes.
- **sound/** has the Speaker port, and the synthesizer behind it.
- **views/** draws the pool, the grids and the list.
- **The page tests** are the .tests files in site/src, one for each subject. They share helpers.tests, as the rules' tests share rules/samples.tests.

The page uses Stet's look, icons, sortable list, undo, menus, dialog, toasts, tooltips and shortcuts. The grids' keys and Space are handled without the shortcuts widget, since what they do depends on where the focus is.
