# Tadpole Tune to Frog Tune

Write two tunes, and hear one grow into the other. A creature swims around a pool and sings the tune that's laid out on the water. Each lap adds, removes or shifts one note, and the creature and its voice get a little more like a frog. All of the sound is synthesized in the page.

It's written in Stet, whose pages are experimental. This one has only been tried in Chromium.

    stet run --watch      # serves it at http://127.0.0.1:8080
    stet prove            # proves the rules
    stet test             # runs the tests, which need Node 22.15 and Chromium
    stet test --scripts   # also listens to the built page

## Using it

- **Press Play,** and Twinkle, Twinkle turns into the Ode to Joy in twelve changes. After a pause inside a note, Play sings the rest of it, from the half beat where it paused.
- **Write your own tunes** on the two grids, by drawing or by typing the letters A to G, or take them from the songbook. A tune has up to four bars in half beats, on the 22 keys from G3 to E5, in equal temperament with A4 at 440 Hz. A note that's written over others cuts them back. Clear puts that grid's cursor back on C4 at the first beat.
- **Black keys** is Off, Sharps or Flats. The last two give both grids a row for each black key, and say how those are named everywhere. D♯4 and E♭4 are one pitch, so choosing changes no note, and isn't a step for Undo. Off can't be chosen while either tune has a black key, and moves a cursor on a black row to the white key below.
- **Type `#` or `+`** to raise the note that Backspace would take back by a semitone, and `-` to lower it. A letter writes the nearest white key of that name, or the lower of two that are as near.
- **Tempo** takes effect at the next half beat. A note that's being sung isn't struck again, and ends when the swimmer reaches its end.
- **Linger** repeats the stage that you're at. The slider and the list go to any other. If you write or reorder while it plays, a note that lands under the swimmer partway through isn't sung, or shown as sounding, until the next lap.
- **Reorder the changes** by dragging them, or with Smooth, Start to end and Shuffle. If one change makes room for another, it stays ahead of it. A row that's moved by mouse, finger or keys lands where it's dropped whenever some safe order has it there. It passes the nearest changes that it can, and pushes along those that must stay ahead of it or behind it. Otherwise it lands as near as it can, and the page says so and gives its place. A reordering leaves the pool at the stage that it has reached, and so do its Undo and Redo. If that stage's tune changes, its lap starts again, whether it's playing or paused. A lingering lap that's playing keeps its beat.
- **The list scrolls to follow the stage,** except while a row is held, or the mouse or a finger is on the list. If the stage moves on meanwhile, the list catches up when a lap next ends, even a lingering one.
- **Leave a change out** with the × on its row. That edits the frog: a note that was to be shifted or removed stays as the tadpole has it, and one that was to be added leaves a rest. The changes that are left keep their order, unless the notes now match another way, and then they're smoothed afresh. If the order is kept, the pool's stage is the number of those changes that it had made, including any that were only cut short. If they're smoothed, its number drops by one if the change had been made, and it goes to the last stage if the list is now too short. Undo, saving and the lap treat it as they do writing on the frog's grid.
- **Keep as the new tadpole** starts from the current stage. The changes that are left keep their order, unless its notes now match the frog's another way, and then they're smoothed afresh. It also saves that creature under the pool, to use as either tune later.
- **Copy link** shares both tunes and the order. The browser remembers them too. Opening a link saves nothing. Once you change its tunes they become yours, and the ones that you had before wait under the pool as **Earlier tunes**.
- **A tune that you replace is set aside.** If Keep, a song, a kept creature or Bring them back would replace a tune that's nowhere else, the old pair first goes under the pool as Earlier tunes, with its order. A tune is somewhere else if it's in the songbook, stays on either grid, is a kept creature, or is in some Earlier tunes, and an empty one needs no saving. If the browser won't store the pair, the page says so and replaces nothing. Clear, Swap and editing don't set aside the tunes that they change, and Undo leaves the shelf as it is.

If a black key reaches a grid while Black keys is Off, it goes to Sharps. It goes to Flats when you type `-`, choose Twinkle in Minor, or open a link whose first black key is a flat. Undo, Redo and the shelf always give Sharps, since a tune doesn't remember how it was spelled. The browser remembers the choice, and other tabs follow it, except to Off while they show a black key. A move that a link caused is only saved once you choose, or change the tunes.

A link may spell a black key as `C#4` or `Db4`, and Copy link uses the names that are showing. In an address, `#` has to be written `%23`. `E#`, `B#`, `Cb` and `Fb` can't be read.

If a change that's left out was making room for others, the note that stays is written over their notes, and cuts them back as it would on the grid. A change whose note is only cut short keeps its place in the list, and one that has nothing left to do goes. A shift whose new note is wholly covered has lost its match, so the list is smoothed. A shift that's cut until it isn't small may be split into a removal and an addition, and then too the list is smoothed. When two matches are as near as each other, either may be chosen, so a × can smooth the list though it frees no note.

When a × does more than leave its change out, one message says so, and a screen reader hears it too. It has whichever of these apply, in this order: "That also erased 3 notes of the frog.", "That also shortened 1 note of the frog." and "The other changes were smoothed afresh." The change's own note isn't counted.

Roughness and nearness are counted in white keys, with a black key halfway between its neighbors, so the roughness may end in ½. The pool draws a semitone as wide as a white key when the tunes use both of its notes, so that the shift shows.

Apart from Keep and leaving a change out, changing a tune works out the changes and their order afresh, and Undo takes that back. Space plays and pauses unless a control has the focus. Press `?` for the other keys.

## Limits

- **Smooth may miss the very best order** once there are more than six changes. From The Frog Chorus to Old MacDonald, it gives a roughness of 544 where 450 is possible.
- **Matched notes don't pass each other,** so a low and a high note that trade order can take three changes where two would do.
- **A note that's written inside a long one doesn't split it.** The long one keeps its beginning and loses its end.
- **A link that's cut short opens if what's left can be read.** It may have a shorter frog, and the page doesn't say so.
- **Another tab's change empties Undo.**
- **Hear it once plays one lap,** despite Linger or an edit.
- **A slow device can slip a beat during writing,** even while lingering.
- **Light high contrast is hard to read.** The rows' handles and some of the grids' labels are almost white on white.

## The rules

The proofs are about the tunes, changes and stages that the page works out. They don't cover what's drawn, what's heard, or what each button asks for, which are only tested.

These are **proved** for any two tunes and any order that the page allows. They're claims on the types `Growth` and `Tune`, so no button, link or saved text can break them.

- The first and last stages are exactly the two tunes.
- Neighboring stages differ by the one change that's listed between them, and by nothing else.
- Each change is small. It adds or removes one note, or shifts one by at most a fifth (seven semitones) in pitch, and two beats in start and in length.
- A note that's in both tunes, with the same pitch, start and length, is in every stage. No stage has a note that's in neither.
- No stage has two notes that sound at once, or a note of zero length.

These are proved too. Each proof stops where the right-hand column begins. An order is *safe* if each change comes after any that make room for it.

| Proved | Only tested |
|-|-|
| Working out the stages, reordering, smoothing and leaving a change out always finish, and never panic. So does reading any text as a tune or an order | That the rest of the page doesn't panic |
| The series is short. No other way of matching the notes that differ needs fewer changes, if its shifts are small and don't pass each other | That the nearer note is matched when two ways need as few |
| The lap is the fewest whole bars that hold both tunes, and at least one. Every note of every stage ends within it | That the whole lap is played and drawn |
| Reordering leaves the two tunes as they were, and neither loses nor invents a change. A safe order is followed exactly | What becomes of an order that isn't safe |
| A change lands where it's dropped if any safe order has it there, and otherwise as near as any has it. If it needn't push another along, the rest keep their order | Which changes it passes and pushes otherwise, and what the page says of where it landed |
| Smooth never raises the roughness figure | That it ever lowers it, and finds the least with up to six changes. That the figure is the sum of the squares of each stage's leaps and silences |
| A kept stage is exactly the new tadpole, and the frog stays as it was. If the same changes are left, they keep their order, and otherwise they're smoothed | That the creature is saved, and that other tabs don't lose it |
| Leaving a change out never alters the tadpole, and no stage then has that change made. The frog's other notes stay, except that any in the way of the tadpole's note are shortened or erased | That one Undo brings back the frog, the changes and their order |
| After a change is left out, the rest keep their order if none of them is new. If any notes now match another way, the whole list is smoothed | That a change whose note is only cut short keeps its place, unless it's a shift that's no longer small |
| The counts for a ×'s message are just the frog's other notes that were erased, and those that were shortened. Unless it's to say that the list was smoothed, no change is new or has passed another | The message's words, that it's shown, and that it never says "smoothed" of an order that was kept |
| After a × that keeps the order, the pool has made just those of the remaining changes that it had made before, whether or not they were cut short | Which stage it's at when the list is smoothed |
| A tune that's written as text, in sharps or in flats, reads back exactly. A saved or shared pair comes back with the same changes in the same order | That each name stands for the right key, and that the text gets through the address and the browser's storage unchanged |
| Checking an Earlier tunes entry for a tune finds it just when Bring them back would give it | Looking for it anywhere else, and that a pair is set aside just when a tune would be lost |
| Writing a note changes only the notes that it overlaps. Each keeps its part before the new note, or if it has none, any part after | Which note a key or a drag writes |
| A letter harms no note that ends before the cursor. If there's room to write it, the cursor moves just past it, so Backspace takes back that note alone. Nothing is proved of later notes | The pitch and the length that a letter writes |
| Raising or lowering moves one note by a semitone: the one just behind the cursor, or at the very start of the grid, the one under it. The cursor keeps its column and takes the new pitch. With no such note, or beyond G3 or E5, nothing changes | That it's the note which Backspace would take back, and that it's one step for Undo |
| The rule for Black keys gives every note of both tunes a row. It only changes the choice from Off, and only if a tune has a black key | That the rule is applied whenever a tune reaches a grid, when it gives Flats, and that the rows are drawn and remembered |
| A black key counts as halfway between its neighbors. From one white key to another, a fifth is four white keys | That tunes on white keys have the changes, order and roughness that they had before there were black keys. That's compared for every pair of the older songs, and 200 other pairs |
| A drag leaves alone every note but the one that's held and those that it lands on. A click on a note erases just that note | Which cell and note are under the pointer, and where a drag puts its note and how long it makes it |

The rest is **only tested:**

- The page draws, describes and plays the stage that it's at.
- Nothing that's done with a link loses your own tunes or their order.
- Keep, a song, a kept creature and Bring them back never lose a tune that's on a grid, even after a reload.
- Unless you're lingering, reordering never makes a lap that's part of one tune and part of another.
- When a row lands short of where it's dropped, the message that gives its real place is in a part of the page that screen readers announce. No real screen reader has been tried.
- The list stays still under the mouse, and under a row that's held by mouse, finger or keys. It follows again by the next lap.
- A note that the pool shows as sounding has been sent to the speaker, even after a pause inside it.
- Each button, key and gesture hands the right tune, note or stage to the proved code.
- However the tempo changes, a note is struck once, and ends when the swimmer reaches its end.
- Each note is sent to the speaker on time and for its length, and never before the speaker has been woken.
- At 390 and 1280 wide, the rows keep their height and a half-beat note holds its name. A semitone's shift moves a note in the pool by at least a quarter of its thickness.
- The × that leaves a change out can be reached by Tab, and Space plays after it. It's at least 44 pixels each way at 390 wide, and takes no room from the row's words at 1280.
- The sound has the right pitches (all 22), lengths and rests, doesn't clip, stops at Pause, and takes up a paused note at Play. test/sound.mjs records the built page in Chromium, and writes down the notes from the samples. No test can say whether the voice is pleasant.

That a stage or a row is within the list is **checked at run time,** wherever it isn't proved.

## The code

| In site/src | What it has |
|-|-|
| rules/ | Plain functions and their claims. Start at growth.stet. matching.stet finds the changes, smoothing.stet proposes an order, order.stet keeps any order safe, and stages.stet carries it out. leaving_out.stet takes a change back out of the frog. keyboard.stet places the black keys, and black_keys_choice.stet gives them rows on the grids |
| rules/proofs/ | The longer lemmas |
| state/ | The tunes with their history, the player, the choice of Black keys, the kept creatures, and the earlier tunes |
| sound/ | The Speaker port, and the synthesizer behind it |
| views/ | The pool, the grids and the list |
| *.tests | Page tests |

The page uses Stet's look, icons, sortable list, undo, menus, dialog, toasts, tooltips and shortcuts. The grids' keys and Space are handled without the shortcuts widget, since what they do depends on where the focus is.
