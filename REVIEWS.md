# Reviews

## 2027-01-09, of b4c3013

I drove the built page in Chromium, with real keys, clicks and clipboard, and found two small bugs.

These all came out right: 100 drawn sheets and 250 drawn passages against a solver and a tracer that
I wrote separately; the partners of ten rows; 240 notes in chords of six (under a second) and 241;
odd pastes and damaged links; keys in the menus and the help; two tabs; the Back button; 41 earlier
matrices at a phone's width; the print layout; and reopening after the browser was killed.

### Bugs, worst first

**1. Undo in the passage's box puts another sheet's text into this sheet's passage.**

- Input: in Op. 33a, type `Bb F C B A F#` under Passage. Open the example Op. 25, and type
  `E F G Db` under Passage. Press Ctrl+A and then Backspace. Open Op. 33a again from "Your earlier
  matrices". Click in the box, and press Ctrl+Z.
- Right: the passage stays `Bb F C B A F#`. README.md says that a passage belongs to its sheet, and
  those four notes were never in this one.
- Seen: it becomes `Bb F C B A F#E F G Db`, and the trace gives way to "“F#E” isn't a note". That's
  saved, and is still there after a reload. Ctrl+Shift+Z straight away does take it out.
- Redo does it too. Type `C D E F` in the box, press Ctrl+Z, and click New matrix. Then type `G` in
  the grid, and press Ctrl+Z and Ctrl+Y, which is Redo in many programs. The G doesn't come back,
  and the new matrix gets the passage `C D E F`, though the focus never went back to the box.

**2. Renaming a note from the keyboard stops what's playing.**

- Input: in Op. 33a, with the cursor on the B♭ in row 1, column 1, click P10 at the edge to play it.
  Type `A`, and 0.4 s later `#`.
- Right: all twelve notes sound. README.md says of typing a note over itself with the other sign:
  "It only renames: the note keeps its age, what's playing goes on".
- Seen: the note is renamed, but the playing stops after two or three notes. At the default tempo it
  did so in five tries of five, and in three of five with 0.2 s between the keys. With no pause at
  all, it plays on.

### For the owner to decide

I saw each of these. README.md allows them, or names the gap, but they could hurt a user.

- **With the browser's storage full, New matrix loses a sheet that had been saved.** I typed
  `C D E F G A`, filled the storage by hand, and clicked New matrix. The page said "Your changes
  couldn't be saved on this device", and listed the sheet among the earlier matrices. After a reload
  the grid was blank and the list was empty.
- **Two whole forms get a fault if a chord that spans them has a pitch from both.** In Op. 33a,
  `Bb F C B A F# C# D# G Ab (D E D A) E Eb Db Bb F G B C Gb Ab` is all of P10 and then all of P2. The
  second D counts as a doubling, so P2 is called incomplete. Without the brackets there's no fault.
- **Some typed rows go in wrong with no warning.** `e 0 7 t` begins with E and not 11, and `0ab` is
  0 and A♭. `F##` goes in as F♯, and `Bbb` as B♭ and then B, though a pasted `Bbb` is refused.
- **If a link is the first thing opened after a crash, it isn't what's shown.** The latest work took
  its place in four tries of four, under the message "This is the matrix from the link". No work was
  lost.
