# Reviews

## 2027-01-09, of cdf3669

One bug was found. The spec's three rules held in all that was tried.

### What was tried

- **The world:** random runs of paint, backwash, Undo and picks, with the specks counted and the blocked cells checked at every tick. Mazes, pipes, U-bends and random beds were handed in, and the slowest of 28 took 2.5 s to score. Seven odd beds were backwashed, and none kept a trapped speck. The picture and the X-ray were looked at on a software GPU.
- **The board, in Chromium:** double clicks and taps on Remove with up to 400 results, scrolling through 300, Tab through 120, phone sizes, odd names, repeated and broken codes, full and blocked storage, reloads, and two tabs.
- **The claims:** six slips were planted in a scratch copy, to see what the prover lets by.

### Bug: with two windows open, a removal or a new name is undone without warning

**Input.** Open a class of 150 results in two windows that are both in view, as on a laptop and a projector, and pause both. In one, hand in 40 new codes. While they're being tested, remove a scored result every second or two, or rename one. Nobody touches the other window.

**Right answer.** Every removal and name stays. The ticket says that a removed result "stays off the board until it's put back, is handed in, or finishes another fair trial". README.md says that two tabs keep each other's work, and only excepts saves "within a few milliseconds".

**What it did.** The board said "Removed Team 182". That result was then on the board again with its name and score, after a reload too, and nothing said so. In that run the two windows' nearest saves were 41 and 80 ms apart. Renamed results went back to their old names in the same way. It depends on timing, so repeat it:

| Results | Computer | Removals undone | Names undone |
|-|-|-|-|
| 40 | full speed | 0 of 94 | not tried |
| 40 | slowed four times by Chromium's throttle | 2 of 26 | 1 of 25 |
| 80 or 120 | full speed | 0 of 65 | not tried |
| 150 | full speed | 1 of 59 | 0 of 30 |
| 300 | full speed | 1 of 31 | 3 of 33 |

None of 102 removals was undone while the second tab was hidden, with 40 or 120 results.

To see it at once, remove a different result in each window, with the clicks up to 40 ms apart in a class of 150, or 120 ms in one of 400. Both windows say "Removed", and one of the two stays. The saves were as much as 244 ms apart.

### For the owner to decide

Each of these was seen. None breaks a rule of the page as it's written.

1. **A slip can cost a pupil's name.** Remove Otters while a tube is running it. When that trial finishes, it's "Your design 1", and "Put back" only says "Already here as Your design 1". This is README.md's open question, and it needs no more than waiting.
2. **A removed scribble that's still in a tube comes back after a reload,** since that starts a new trial. One that's sealed by clay is back as "Your design 1" before anyone can pause.
3. **"New class" leaves the old class's designs in another tab's tubes.** When those trials finished, the new class's empty board gained all three, as "Your design 1" to "Your design 3".
4. **A name can be invisible.** A zero-width space (U+200B) alone is accepted as one.
5. **The proof of scores stops one step short of the save,** though the ticket asked for it "up to where the board is saved". `stet prove` still passed when saving dropped every 0 mL result, and when renaming wrote a made-up 1500 mL result into the saved list. It also passed when the page's "Put back" returned nothing to the board, "New class" emptied the board before it asked, handing in ignored the code's name, and ties were listed backward. The program as committed does none of these.

## 2027-01-09, of 29843c8

Two bugs were found, both in the bench's controls. The review above looked mostly at the board, so this one looked at the bench. It didn't try the bug above again.

### What was tried

- **The bench, in Chromium:** 300 random strokes, picks, Undos, Redos, turns of the valve and reloads, with the saved designs checked against a plain model after each. They always agreed. Also painting by touch, chorded buttons, a release outside the picture, quick repeated Undos, double clicks, Tab in a narrow window, going Back to the page after another tab's "New class", and losing the server.
- **The picture,** on a software GPU, at four window sizes. Four minutes of "Run by itself" scored six ready-made designs. The GPU's buffers didn't pile up in a run of three minutes.
- **The world:** U-bends, cups, arches and walls of cloth or sand, and 60 scribbles, were each poured to the end and backwashed for five minutes, with no panic. A search for the slowest design found one that pours for 33 minutes, and then finishes.

### Bug 1: a double click on a design, or on "Erase", also paints the tube behind it

**Input.** Open a new class at 1366 × 768, and pause. Open card A's list of designs, and double-click "Coarse to fine". End the pause, and let the trial finish.

**Right answer.** Tube A holds Coarse to fine, which scores 840 / 37. Both clicks were aimed at the list, and nobody meant to paint. The board already guards against this, where "a double click removes just one result".

**What it did.** Bed row 19 of tube A turned to sand, and that design was saved. The card said "Your design", and the board gained "Your design 1" in first place, with 880 / 40. If the page isn't paused, the trial is spoiled instead, and isn't scored. Undo takes the layer back, but nothing says that one was painted.

The same happens with either answer to "New class…":

- A double click on "Erase" starts the new class with a layer painted across tube C, and with "Run by itself" off. After a reload, the new board gained "Your design 1", with 360 / 33, and no Pleated cloth.
- A double click on "Cancel" paints tube C too, though the teacher chose to change nothing.

It needs the bed to be behind the button. All three were seen at 1366 × 768 and 1280 × 720, with clicks 80 to 250 ms apart. None painted at 1920 × 1080, and nor did double taps on a phone's list of designs.

### Bug 2: in a narrow window, Tab leaves one tube's picture over another's card

**Input.** In a window 390 pixels wide, choose "Show C", and paint in its bed while it pours. Choose "Show A", and press Tab three times, which reaches "Test C from clean". Then press Shift+Tab, and Enter.

**Right answer.** The chosen tab, the picture and the card are all of one tube, and Enter paints the tube that's in view.

**What it did.** The picture slid to tube C, while the tab and the card stayed on A. Enter painted tube A, out of sight, and that was saved. "Show A" and "Show B" then both showed tube C, until "Show C" was chosen.

No painting is needed to start it. At 520 pixels, choose "Backwash" and then "Pour", and Tab past the picture toward the card. "Show B" then had tube C's layers and beakers over B's name and counts. A click of clay sealed C, while the card under it said "Rinsing". "New trial" didn't put the picture back. Touch alone didn't cause it.

### For the owner to decide

Each of these was seen.

1. **A backwash can't empty an upturned cup of cloth,** though water runs through it. Paint gravel, with cloth in bed rows 21 to 23, in row 4 from column 4 to 19, and down those two columns to row 10. After its trial and five minutes of backwash, 400 specks were still in running water. The spec's rule on pores allows that, but README.md says that a backwash clears "every cell that its water runs through", and excepts only clay and dead ends.
2. **Space paints, and not where the mouse is.** After a click in tube A, Space painted a layer across tube B, where the keyboard's unseen cursor starts. README.md and the hint name only Enter.
3. **A pick isn't saved if "Run by itself" has already put that design there.** Once tube B has moved on to Zigzag, pick Zigzag for it, and reload. It holds Coarse to fine.
4. **Handed-in designs aren't tested while the server can't be reached,** if it was lost before the first was tested. One said "Testing…" for 30 seconds with no reason given, and was scored once the server was back.
5. **If the browser never reports a button's release, the mouse goes on painting** with no button down. This was seen only by leaving that event out by hand.
