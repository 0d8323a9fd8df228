# Reviews

## 2027-01-08, at b0f31d9

I found two small bugs. Neither breaks the spec's rules about stages, and neither loses a tune.

### What I tried

I read the rules, the state, the sound and the views, and drove the built page in Chromium.

- Over 2,000 random steps from random links: leaving out, reordering, drawing, typing, songs, Swap, Keep, Undo, Redo, reloading and Copy link. After each, a separate model checked every stage, each row's words, the number of changes and the roughness. The proved rules held.
- Leaving out each of the 1,900 changes between two songs, and leaving one out with a double click, a double tap and the keys.
- Replacing a tune and getting it back, two tabs, Back and Forward, blocked storage, 200 Earlier tunes, and odd or broken links.
- Clicking or tapping the grid's corners at six widths from 320 to 2560.
- The notes and the level that reach the speaker, while the tempo or the tune changes. I didn't listen by ear, or try another browser.

### Bugs

**1. A note that's being sung ignores a new tempo, and can go on after the music has stopped.**

- *Input:* Open `?tadpole=C4:8&frog=C4:16`, set Tempo to 60, press Hear the frog tune, and straight away set Tempo to 300.
- *Right answer:* The note ends when the swimmer reaches its end, and the page is silent once the lap is over. README.md says that the sound has the right lengths and rests.
- *What it did:* Within 2 seconds the lap was over and the button said "Grow again". The note went on at full level until nearly 8 seconds, with no Pause to press.
- *The other way round:* Open `?tadpole=C4:8&frog=D4:8`, press Play, and set Tempo to 60. The note fell silent within 1½ seconds, and the pool showed it as sounding until after 3.

**2. Leaving a change out can split a shift that's only cut short, and lose the listener's order.**

- *Input:* Open `?tadpole=E5:2+-:2+C4:2+-:10+G4:2+A4:2&frog=-:4+E5:4+-:8+A4:2+B4:2`, press Start to end, and leave out change 1, "Remove C4". That takes the first beat off the frog's E5.
- *Right answer:* README.md says "A change whose note is only cut short keeps its place in the list", so the E5's change should still come first, ahead of the two shifts in bar 3. A shift of three beats isn't small, and the ticket allows smoothing when the notes match another way, so it may be that sentence which is wrong.
- *What it did:* The list was smoothed, with no message, and still has four changes: "Remove E5", the two shifts in bar 3, and then "Add E5 for 1 beat".
- *With songs:* From Frère Jacques to Korobeiniki, press Start to end and leave out change 14, "Remove C4". There are still 27 changes, in another order.

### For the owner to decide

I saw each of these, and each looks deliberate or is allowed. The four Limits in README.md are already accepted, so they aren't repeated.

1. **Should the page say when a × erases other notes of the frog?** About one in five of the songs' changes does that. From London Bridge to Für Elise, leaving out change 15, "Remove G4", erases Für Elise's first three notes, and 20 changes become 16. Undo brings them back.
2. **Should the stage drop by more than one when a × takes several changes that had been made?** On a fresh page, go to stage 9 and leave out change 8, which takes change 9 too. The pool is at stage 8 of 10, as the ticket says. So it has now made "Shift F4 down to C4", which the listener hadn't reached.
3. **Should a tie keep the match that's already there?** Open `?tadpole=-:8+C4:2+-:2+C4:2+-:2+G4:2+A4:2&frog=E5:2+-:8+C4:2+-:4+A4:2+B4:2`, press Start to end, and leave out change 1, "Add E5". That frees no note, yet the frog's C4 is now matched with the tadpole's other C4, which is just as near, and the order is lost.
4. **Should `#` raise a note that has just been clicked in?** Open `?tadpole=C4:2+D4:2&frog=`, click F4 at beat 3 of the tadpole, and type `#`. The D4 before it is raised, since the cursor is on the F4 and not past it. Yet at the very first step, `#` and Backspace do take the note under the cursor.
5. **Should another tab's change empty Undo?** Write a frog and press Clear. Then press Shuffle in a second tab. The first tab's Undo is disabled, and the frog is nowhere. README.md doesn't mention this.
6. **Should Hear it once start again when its tune changes?** On a fresh page, leave out change 1, press Hear the frog tune, and press Undo during the lap. The rest of the lap is the tadpole's. Choosing a song during such a lap mixes two tunes too.
7. **Should an erased note stop sounding while lingering?** Open `?tadpole=C4:32&frog=D4:32`, press Linger and Play, and clear the tadpole. The empty pool sings C4 for another 5 seconds.
8. **Should a × work while a row is lifted?** On a phone, tap change 3's handle and then change 5's ×. Change 3 moves to fifth place, and nothing is left out.
