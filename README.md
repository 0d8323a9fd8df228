# Tadpole Tune to Frog Tune

Write two tunes, and hear one grow into the other. A creature swims around a pool and sings the tune that's laid out on the water. Each lap adds, removes or shifts one note, and the creature and its voice get a little more like a frog. All of the sound is synthesized in the page.

It's written in Stet, whose pages are experimental. This one has only been tried in Chromium.

    stet run --watch    # serves it at http://127.0.0.1:8080
    stet prove          # proves the rules
    stet test           # runs the tests, which need Node 22.15 and Chromium

## Using it

- **Press Play,** and Twinkle, Twinkle turns into the Ode to Joy in twelve changes.
- **Write your own tunes** on the two grids, by drawing or by typing the letters A to G, or take them from the songbook. A tune has up to four bars in half beats, on the white keys from G3 to E5. A note that's written over others cuts them back.
- **Linger** repeats the stage that you're at. The slider and the list go to any other.
- **Reorder the changes** by dragging them, or with Smooth, Start to end and Shuffle. If one change makes room for another, it stays ahead of it.
- **Keep as the new tadpole** starts from the current stage. It also saves that creature under the pool, to use as either tune later.
- **Copy link** shares both tunes and the order. The browser remembers them too.

Changing a tune works out the changes and their order afresh, and Undo takes that back. Press `?` for the keys.

## The rules

These are **proved** for any two tunes and any order that the page allows. They're claims on the types `Growth` and `Tune`, so no handler, link or saved text can make a value that breaks them.

- The first and last stages are exactly the two tunes.
- Neighboring stages differ by the one change that's listed between them, and by nothing else.
- A note that's in both tunes, with the same pitch, start and length, is in every stage.
- No stage has two notes that sound at once, or a note of zero length.

These are proved too:

- Reordering leaves the two tunes as they were, and neither loses nor invents a change.
- Smooth never raises the roughness figure.
- A kept stage is exactly the new tadpole, and the frog stays as it was.
- A note that's written is in the tune, and so are all the notes that it doesn't overlap.

These are **only tested:**

- Working out the stages finishes without a panic. The proofs are about what it returns.
- The series is short. No way of pairing the other notes, without crossing, needs fewer changes. That's compared with a full search, on tunes of up to seven notes.
- A shift is small: at most a fifth in pitch, and two beats in start and in length.
- Roughness is the sum of the squares of each stage's leaps and silences. With up to six changes, Smooth finds the least. With more, it may miss the very best order.
- A change lands where it's dropped, and a link or a reload brings back the same order.
- The page draws, describes and plays the stage that it's at.
- Each button, key and gesture hands the right tune, note or stage to the proved code.

The tests check which notes are sent to the speaker, and when. No test checks the sound that comes out.

## The code

| In site/src | What it has |
|-|-|
| rules/ | Plain functions and their claims. Start at growth.stet. matching.stet finds the changes, smoothing.stet proposes an order, order.stet keeps any order safe, and stages.stet carries it out |
| state/ | The tunes with their history, the player, and the kept creatures |
| sound/ | The Speaker port, and the synthesizer behind it |
| views/ | The pool, the grids and the list |
| *.tests | Page tests |

The page uses Stet's look, icons, sortable list, undo, menus, dialog, toasts, tooltips and shortcuts. The grids' keys and Space are handled without the shortcuts widget, since what they do depends on where the focus is.
