# Reviews

## 2027-01-09, of cdf3669

One bug was found. The spec's three rules held in all that was tried.

### What was tried

- **The world:** random runs of paint, backwash, Undo and picks, with the specks counted and the blocked cells checked at every tick. Mazes, pipes, U-bends and random beds were handed in, and the slowest of 28 took 2.5 s to score. Seven odd beds were backwashed, and none kept a trapped speck. The picture and the X-ray were looked at on a software GPU.
- **The board, in Chromium:** double clicks and taps on Remove with up to 400 results, scrolling through 300, Tab through 120, phone sizes, odd names, repeated and broken codes, full and blocked storage, reloads, and two tabs.
- **The claims:** six slips were planted in a scratch copy, to see what the prover lets by.

### Bug: with two windows open, a removal or a new name is undone without warning

**Input.** Open a class of 150 results in two windows that are both in view, as on a laptop and a projector, and pause both. In one, hand in 40 new codes. While they're being tested, remove a scored result every second or two, or rename one. Nobody touches the other window.

**Right answer.** Every removal and name stays. The ticket says that a removed result "stays off the board until it's put back, is handed in, or finishes another fair trial". README.md says that two tabs keep each other's work, and only excepts saves "within a few milliseconds".

**What it did.** The board said "Removed Team 182". That result was then on the board again with its name and score, after a reload too, and nothing said so. In that run the two windows' nearest saves were 41 and 80 ms apart. Renamed results went back to their old names in the same way. It depends on timing, so repeat it:

| Results | Computer | Removals undone | Names undone |
|-|-|-|-|
| 40 | full speed | 0 of 94 | not tried |
| 40 | slowed four times by Chromium's throttle | 2 of 26 | 1 of 25 |
| 80 or 120 | full speed | 0 of 65 | not tried |
| 150 | full speed | 1 of 59 | 0 of 30 |
| 300 | full speed | 1 of 31 | 3 of 33 |

None of 102 removals was undone while the second tab was hidden, with 40 or 120 results.

To see it at once, remove a different result in each window, with the clicks up to 40 ms apart in a class of 150, or 120 ms in one of 400. Both windows say "Removed", and one of the two stays. The saves were as much as 244 ms apart.

### For the owner to decide

Each of these was seen. None breaks a rule of the page as it's written.

1. **A slip can cost a pupil's name.** Remove Otters while a tube is running it. When that trial finishes, it's "Your design 1", and "Put back" only says "Already here as Your design 1". This is README.md's open question, and it needs no more than waiting.
2. **A removed scribble that's still in a tube comes back after a reload,** since that starts a new trial. One that's sealed by clay is back as "Your design 1" before anyone can pause.
3. **"New class" leaves the old class's designs in another tab's tubes.** When those trials finished, the new class's empty board gained all three, as "Your design 1" to "Your design 3".
4. **A name can be invisible.** A zero-width space (U+200B) alone is accepted as one.
5. **The proof of scores stops one step short of the save,** though the ticket asked for it "up to where the board is saved". `stet prove` still passed when saving dropped every 0 mL result, and when renaming wrote a made-up 1500 mL result into the saved list. It also passed when the page's "Put back" returned nothing to the board, "New class" emptied the board before it asked, handing in ignored the code's name, and ties were listed backward. The program as committed does none of these.
