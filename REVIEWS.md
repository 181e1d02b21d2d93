# Reviews

The five bugs below have been fixed. Of the cases for the owner, the first is settled as a limit that
README.md gives, and the others stay as they are.

## 2027-01-08, of e478d38

Three bugs, all in what's only tested. No proved rule was seen to fail.

### What was tried

The built page was driven in Chromium, with no real phone.

- 200 random sums, rich in zeros, worked rightly with trades, takings and marks in a random order.
  Each ended as done, with no slip and no number cut short.
- 200 random muddles of trades, wrong marks and Undo. The blocks always added up, and Show me always
  reached the right answer.
- Odd lines for a set, damaged links, and the strip's arrows at ten widths from 320 to 1920.
- Two tabs, Back, a reload, full storage, 36 saved sums, and undoing Start over.
- 9,999 broken all the way down and joined back, 2,214 trades. A mark took under half a second.
- The Undo key in fields, leaving the tab while typing, and quick clicks and taps. These gave the
  bugs.

### Bugs

Each starts with nothing saved.

**1. The Undo key, pressed in a field, can change a right number somewhere else, and cause a slip.**

- Input: open `?set=53-27`. Type 7 as the answer's ones, select it, and type 6 over it. Break a ten,
  cross out the 5, and type 6. Press Ctrl+Z twice, and open the note.
- Right: the first press removes the 6 above the tens. The second removes the crossing-out, as the
  Undo button does, or else nothing. The answer keeps its 6, and there's no slip, since the parent
  never entered a wrong number.
- Seen: the second press turns the answer's right 6 back into 7, and moves the cursor there. The
  crossing-out and the broken ten, which came later, stay. The note says
  `53 − 27: started. Slips: answer digit.` Without the 7, the second press erases the right 6.
- Also: finish that mat, tap the answer's tens, type 2 and 7, and press Ctrl+Z five times. The 7
  goes, the 2 goes, the 2 comes back, and the last two presses do nothing.

**2. Looking at another tab in the middle of a right number gives a slip.**

- Input: open `?set=53-27`. Break a ten, cross out the 3, and type 1. Switch to another browser tab
  and back. The cursor is still in the field. Type 3.
- Right: `53 − 27: started.` The parent wrote only a right 13, and never left its field or pressed
  Enter. README.md says that the note never blames right work, and that a wrong number is never
  entered while they're still in its field.
- Seen: `53 − 27: started. Slips: top number.` Nothing on the paper shows why, and only Start over
  clears it.

**3. Quick presses of Take are lost, and some put a block back.**

- Input: open `?sum=999-168` at 1366 by 650. Hold the mouse still on the middle of the tens' Take
  button, and click six times, 160 ms apart, with each press lasting 60 ms.
- Right: six tens are taken, one for each click.
- Seen: three are. The fourth click does nothing, and the sixth puts a ten back. At 200 ms apart
  it's three or four, and at 250 ms five. The ones lose clicks too, and on a 390 by 664 touch screen
  six taps 200 ms apart take five tens. Every click counts at 300 ms apart, or with reduced motion
  on.

### For the owner to decide

README.md or the claims allow each of these, but it could hurt a user.

- **A right 1 that waits can still become a slip.** This bears on README.md's open question. On
  325 − 168, cross out the 2, the 5 and the 3, and type 2, 1, 15 straight through. The tens become
  11 and the ones 5, and Enter gives "Slips: top number". Nothing shows that the 1 needed Enter.
- **An earlier set loses its work without a word.** After working on three sets of twelve, the first
  set's note calls six of its sums "not started". A family with three children could meet this.
- **Start over can't be undone after a look at another sum.** It asks nothing first, and picking a
  sum empties Undo. So a stray tap can cost a finished sum.
- **A reload keeps a wrong number out of the note.** On `?set=53-27`, type 4 as the answer's ones,
  and reload. The 4 stays, but is no slip, even after Enter is pressed in its field.
- **A link that's cut short may open other sums.** `?set=58-23_403-16` gives 403 − 16, with no
  warning.
- **A card may say to break a block that's in the tray.** On 403 − 168, take all 4 hundreds, and
  write 13 above the ones. It says "Let's break a bigger block", though the mat has only 3 ones.

## 2027-01-08, a second look, of ab434bb

Two more bugs, both in what's only tested. No proved rule was seen to fail. The code hasn't changed
since the review above, so its three bugs weren't tried again.

### What was tried

The built page was driven in Chromium, with no real phone or screen reader.

- Dragging by mouse and by touch, Escape and Ctrl+Z in the middle of a drag, double-clicks, and quick
  presses of the piles, the trays, Break, Join, Undo and Show me.
- The keyboard alone, Ctrl+Z in dialogs and on a Russian layout, an input method, keys that aren't
  digits, and typing in one burst on a processor slowed 20 times.
- Copying the note and both links, and pasting them back, also from a site without HTTPS. The page in
  a subfolder, and with storage blocked.
- Going Back to a page that the browser had kept in memory, and two sets open at once. This gave the
  first bug.
- Nine screen sizes from 320 to 1366 wide, dark mode, and high contrast, which gave the second bug.
- 114 random sessions, about 7,000 clicks, drags and keys. Nothing panicked, and the paper always
  showed what was saved. 33 stopped early at mismatched letters, as in the last case below.

### Bugs

Each starts with nothing saved.

**1. After going Back to a set, working on it can delete one of its own finished sums.**

- Input: open `?set=58-23_53-27`, and finish 58 − 23 by Show me. Open each of `?sum=101-1` to
  `?sum=129-1`, and break its hundred, so that 30 sums are kept. Open the set's link again. In the
  same tab, open `?set=7-7` from the address bar, and press Back. The first set shows "1 of 2 done".
  Break a ten on 53 − 27.
- Right: it's still "1 of 2 done", and 101 − 1 is the sum that's dropped. README.md says that the
  browser never drops a sum from the set that was last opened, and this set is the one on the screen.
- Seen: the strip turns to "0 of 2 done". The note's `58 − 23: done. Show me: 4.` becomes
  `58 − 23: not started.` There's no warning, and opening the link again doesn't bring it back.
- Also: the same is lost if `?set=7-7` is opened in a second tab, and that tab is closed. Nothing is
  lost if the parent returns by the set's link, or with Chromium's back/forward cache turned off.

**2. In high contrast, the strip's open sum can't be read.**

- Input: turn on forced colors, as a Windows contrast theme does. This was emulated, by
  `forced-colors: active`. Open `?set=403-168_53-27`.
- Right: the strip shows "403 − 168" and "not started", as clearly as it shows the other sum.
- Seen: with a light theme the words are white on white, and with a dark one they're black on nearly
  black. They're still unreadable once the sum is started. The other sum is fine.

### For the owner to decide

README.md or the claims allow each of these, or say nothing of it, but it could hurt a user.

- **A tap on a right number tells the teacher of a slip.** On `?set=53-27`, break a ten, cross out
  the 5, type 64, and delete the 6. The right 4 waits in what still looks like a field. A tap in that
  field crosses it out, and the note says "Slips: top number". A stray tap on a 4 that's been entered
  does the same, even if a second tap takes it back.
- **Make a set forgets its lines.** A click just outside the dialog closes it, and it opens empty the
  next time. A teacher could lose twelve typed sums.
- **On a phone, one Show me too many leaves the finished sum.** At 390 by 664, the next sum's button
  appears under the finger. On `?sum=58-23`, a fifth tap opens a random sum, and in a set it opens
  the next one. Two more taps there add a Show me step to that sum's line in the note.
- **A slow tap on the blocks does nothing.** On a touch screen, a finger that stays 250 ms or more
  takes no block, since it counts as the start of a drag. A child may well press for that long.
- **"No trade goes with this mark" can deny a true count.** README.md names this gap. On 403 − 168,
  break a hundred, write 9 above the 0, cross that out, and write 10. The card for the 10 says that
  no trade goes with it, and then "We have 10 tens."
- **After a detour, the two columns may give one trade different letters.** On 53 − 27, break a ten,
  join it, and break two. Write 4 and then 3 in the tens, and 23 in the ones, and finish by Show me.
  The list gives break A a mark only in the tens, and break C one only in the ones. It says that
  another trade cancels join B, though every other trade has marks.
