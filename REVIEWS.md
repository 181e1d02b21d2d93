# Reviews

## 2027-01-08, of e478d38

Three bugs, all in what's only tested. No proved rule was seen to fail.

### What was tried

The built page was driven in Chromium, with no real phone.

- 200 random sums, rich in zeros, worked rightly with trades, takings and marks in a random order.
  Each ended as done, with no slip and no number cut short.
- 200 random muddles of trades, wrong marks and Undo. The blocks always added up, and Show me always
  reached the right answer.
- Odd lines for a set, damaged links, and the strip's arrows at ten widths from 320 to 1920.
- Two tabs, Back, a reload, full storage, 36 saved sums, and undoing Start over.
- 9,999 broken all the way down and joined back, 2,214 trades. A mark took under half a second.
- The Undo key in fields, leaving the tab while typing, and quick clicks and taps. These gave the
  bugs.

### Bugs

Each starts with nothing saved.

**1. The Undo key, pressed in a field, can change a right number somewhere else, and cause a slip.**

- Input: open `?set=53-27`. Type 7 as the answer's ones, select it, and type 6 over it. Break a ten,
  cross out the 5, and type 6. Press Ctrl+Z twice, and open the note.
- Right: the first press removes the 6 above the tens. The second removes the crossing-out, as the
  Undo button does, or else nothing. The answer keeps its 6, and there's no slip, since the parent
  never entered a wrong number.
- Seen: the second press turns the answer's right 6 back into 7, and moves the cursor there. The
  crossing-out and the broken ten, which came later, stay. The note says
  `53 − 27: started. Slips: answer digit.` Without the 7, the second press erases the right 6.
- Also: finish that mat, tap the answer's tens, type 2 and 7, and press Ctrl+Z five times. The 7
  goes, the 2 goes, the 2 comes back, and the last two presses do nothing.

**2. Looking at another tab in the middle of a right number gives a slip.**

- Input: open `?set=53-27`. Break a ten, cross out the 3, and type 1. Switch to another browser tab
  and back. The cursor is still in the field. Type 3.
- Right: `53 − 27: started.` The parent wrote only a right 13, and never left its field or pressed
  Enter. README.md says that the note never blames right work, and that a wrong number is never
  entered while they're still in its field.
- Seen: `53 − 27: started. Slips: top number.` Nothing on the paper shows why, and only Start over
  clears it.

**3. Quick presses of Take are lost, and some put a block back.**

- Input: open `?sum=999-168` at 1366 by 650. Hold the mouse still on the middle of the tens' Take
  button, and click six times, 160 ms apart, with each press lasting 60 ms.
- Right: six tens are taken, one for each click.
- Seen: three are. The fourth click does nothing, and the sixth puts a ten back. At 200 ms apart
  it's three or four, and at 250 ms five. The ones lose clicks too, and on a 390 by 664 touch screen
  six taps 200 ms apart take five tens. Every click counts at 300 ms apart, or with reduced motion
  on.

### For the owner to decide

README.md or the claims allow each of these, but it could hurt a user.

- **A right 1 that waits can still become a slip.** This bears on README.md's open question. On
  325 − 168, cross out the 2, the 5 and the 3, and type 2, 1, 15 straight through. The tens become
  11 and the ones 5, and Enter gives "Slips: top number". Nothing shows that the 1 needed Enter.
- **An earlier set loses its work without a word.** After working on three sets of twelve, the first
  set's note calls six of its sums "not started". A family with three children could meet this.
- **Start over can't be undone after a look at another sum.** It asks nothing first, and picking a
  sum empties Undo. So a stray tap can cost a finished sum.
- **A reload keeps a wrong number out of the note.** On `?set=53-27`, type 4 as the answer's ones,
  and reload. The 4 stays, but is no slip, even after Enter is pressed in its field.
- **A link that's cut short may open other sums.** `?set=58-23_403-16` gives 403 − 16, with no
  warning.
- **A card may say to break a block that's in the tray.** On 403 − 168, take all 4 hundreds, and
  write 13 above the ones. It says "Let's break a bigger block", though the mat has only 3 ones.
