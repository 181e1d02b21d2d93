# Subtraction with place blocks

A page where parents practice the school's way of subtracting. A sum lies on a mat as thousands,
hundreds, tens and ones, beside the same sum on paper. The page pairs each written mark with a move
of the blocks, and explains any mark that has no partner in words for a child.

It's written in Stet, whose pages are experimental. It has no server, and has been tried only in
Chromium.

    stet run --watch                  # serves the page, and needs Node 22.15 or later
    stet prove --thorough
    stet test --thorough --scripts
    stet release                      # writes the site to site/dist

## Using it

- **On the mat,** use Break, Join and Take, or drag a block right, left or down. Tapping a column's
  blocks takes one, and tapping its tray puts one back. Each press counts, even while blocks move.
- **On the paper,** tap a top number to cross it out, and type the new one. Type the answer under
  the line. A letter shows which trade a mark belongs to, and a ? that it has no partner.
- **A right number needs no Enter,** even if it's early, unless it's the start of a longer right one.
  After a top number, the cursor goes to the leftmost crossing-out that has no number yet. After an
  answer digit, if the mat is finished, it goes to the nearest empty box, or the left one in a tie,
  and skips zeros at the front. Otherwise no field has it, and Tab goes on from the same place. A
  wrong number stays in its field. Tapping into a field, deleting digits and Show me never move the
  cursor on. Once a number is entered, Enter does nothing more.
- **A right top number that begins a longer right one waits** for Enter or a tap elsewhere. On
  325 − 168 the tens may become 1, 11 or 12. The limit of this is that a digit typed straight after
  the 1 joins it, even if it was meant for another column, and may make a slip.
- **Undo** takes back the newest step, and so does Ctrl+Z or ⌘Z, even in a field of the paper. A
  number that the key takes away while it's being typed is no slip. There's no redo, and the
  browser's own undo and redo work only in a dialog's text boxes.
- **Hint** gives the next step and something to say about it. **Show me** takes that step.
- **New sum** has six kinds of sum, and takes your own numbers. A teacher can link to any sum, as in
  `?sum=403-168`. The browser keeps the work on 30 sums. It drops the one that was changed longest
  ago, but never one from the set that's being worked in, or the set that was last opened.
- **Make a set,** under New sum, turns 1 to 12 different sums into one link, as in
  `?set=58-23_53-27_403-168`. That opens the first sum that isn't done, under a strip that shows how
  far each has got, and on which side more are hidden. **Next sum** goes to the next that isn't done.
- **Note for the teacher** gives each sum's state, its Show me steps and its slips, as text to copy.
  A slip is a mark that's a mistake when it's made, and a typed number is made when its field is
  left or Enter is pressed. Looking at another tab, window or app isn't leaving it. Only Start over
  clears a sum's slips and Show me steps.

## Its rules

### Must hold

- Working on a sum of a set never loses the work on another sum of that set.
- The note never blames right work, or a number that the parent never entered. Any valid order of
  trades, with right marks written early or late, gives no slip.
- The Undo key and the Undo button take back the same steps, newest first.
- The strip and the note call a sum done just when the sum itself is done.
- A set's link gives back exactly the teacher's sums, in order.
- Moving on never makes, changes or erases a mark, and never moves a block.
- A wrong number is never entered for the parent while they're still in its field.

### Proved

The proofs cover the rules behind the page. When the page applies a rule, what it draws and says, and
which move a control makes are only tested. The proofs are about calls that return, and assume that
adding up the blocks doesn't overflow.

A column *holds* its blocks on the mat plus those in its tray. A mark's *partners* are the moves that
it stands for. A mark with none is *early* if finishing the mat by the hints would give it one, and
is otherwise a *mistake*. The *school's marks* are those that a teacher would write for the sum, with
only such marks under them (school.stet).

**The blocks** (mat.stet, work.stet, route.stet)

- Trading never changes what the mat is worth. Blocks remaining plus blocks removed always equal the
  starting number, and no count is negative.
- Taking away and putting back move just the blocks that were asked for.
- A trade is accepted whenever its blocks are on the mat, whatever came before. The order of the
  trades doesn't change what a column holds.
- Every finished mat shows the right answer.

**Partners** (pairing.stet, paper.stet)

- A column's new numbers have partners from the bottom up, until one that the blocks can't explain.
  Its trades with the left neighbor count in the order they were made, and so do those with the
  right, but either side may be written first.
- A mark above a column is only paired with trades that were made and that changed that column. A
  number's partners changed it by just as much as the number did. No trade is the partner of two
  numbers in one column.
- No number with a partner is worth more than the starting number.
- A crossing-out shares the partners of the number that replaced it. Until that number has any, it
  has a partner just if the numbers under it have theirs, and the crossed-out number isn't what the
  column holds.
- An answer digit has a partner just if it's right and its column's blocks are as they will be at
  the end.
- Writing or erasing a mark does just that, and touches no others except those built on it. A new
  number needs a crossing-out under it.

**Being done** (hint.stet, proofs/orders.stet)

- A sum is done just if the mat is finished, the paper is a correct column sum, and each new number
  has a partner. Its answer is then right, and its top numbers are what the columns hold.
- A correct column sum beside a finished mat is done, whatever order and detours the blocks took, if
  each column is written in one of these ways:
  - as a school writes it, with either of its two trades first, or both at once;
  - in any way that the blocks could have gone, with one trade or several to a number;
  - with numbers that the column held, in that order, each differing from the one under it.

**Hints** (route.stet, hint.stet)

- There's a hint just if the sum isn't done.
- A hint about blocks is possible on the mat as it was left, even after needless trades or taking too
  much. Following the hints about blocks always finishes the mat.
- A pencil hint writes only what the column holds or the right answer digit, and crosses out only a
  number that the column doesn't hold. It always changes the paper, but never a mark that has a
  partner or is one of the school's.

**Explanations and slips** (hint.stet, reasons.stet, slips.stet)

- A mark is given a reason just if it has no partner, and a mistake is never called early.
- The school's marks may come before their moves. They're never mistakes, their reason is only that
  the blocks have to catch up, and they have partners however the mat is finished.
- A count that's called wrong does differ from the blocks. When the reason is to break a bigger
  block, there is one, though it may be in the tray. When it's that no trade goes with a mark, only
  the mark's having no partner is proved.
- A mark that has a partner, or is one of the school's, is never a slip. Nor is a crossing-out, if
  some number above it would have a partner, now or once the mat is finished. Every other mistake is
  a slip of its own kind.
- That's for a mark as it stands when it's judged. That a half-typed number isn't judged is only
  tested.

**Moving on** (cursor.stet)

- A mistake is never picked to be entered for the parent, and a right answer digit always is.
- A right top number is picked unless it's the start of a longer right one, so none is cut short.
  Telling that one number starts another, as 1 starts 12, is only tested.
- The field that's picked next is empty, and is the one that "Using it" describes, or none where it
  says so.

**Sets** (practice.stet, progress.stet, shelf.stet)

- A set has 1 to 12 different sums, and the text after `?set=` in its link reads back as exactly
  those sums, in order. Reading the lines that the teacher typed is only tested.
- A sum's state is "done" just if its work is done, and "1 of 3 done" counts just those. The search
  for the next sum skips only sums that are done, and finds none just if all are.
- Saving one sum never drops another from the set on the screen, or from the set that the browser has
  as last opened. The rest of saving is only tested: that a sum's work is kept at all and comes back,
  which two sets those are, and the limit of 30.

### Only tested

- That following all the hints, pencil ones included, comes to an end, and that a mark made on a
  hint has a partner at once. Both are tried on generated wanderings.
- The order of the hints, which reason a wrong mark gets if several fit, and all the wording.
- The list of moves and their marks, everything that's drawn, and dragging, Undo, addresses and
  saving.
- That a number for a join that's still to come gives no slip. It's tried on generated detours.
- Which marks share a card, the note's text, and refusing a set's bad lines or a damaged link.
- That slips and Show me steps outlast erasing, Undo and a reload, and are the same in two tabs.
- That only typing moves the cursor on, that moving on leaves the paper and the mat alone, and where
  Tab goes afterward.
- That looking at another window, or pressing Enter again, changes nothing, and that the Undo key does
  what the button does and makes no slip. Each is tried on a long run of random work.
- That the browser's own undo leaves the paper alone, and that nothing that moves takes a press.
- That the words and strokes can be read in high contrast. The themes are Chromium's emulated ones.
- The strip's signs that more sums are hidden.
- That the page fits a 390 by 664 phone and a 1366 by 650 laptop.

### Checked as it runs

- A sum that's typed, linked to or read from storage is within the limits below.
- "Another like it" draws sums until it has a different one of the same kind. That it finds one is
  only tested.

### Where the brief was silent

- Sums start at up to 9,999, and take away from 1 up to the starting number.
- A trade is between neighboring columns, so crossing a zero takes two. On paper, that 0 may become
  10 and then 9, or 9 at once. A mark may come before its move or after it, but one for a trade that
  the sum doesn't need counts as a mistake until that trade is made.
- One number may stand for several trades. Trades between the same two columns keep their order on
  paper, so a ten that was broken, joined and broken again can't be written as two broken tens.
- A top number is rewritten whole, as 12, where some schools put a little 1 before the 2.
- Tapping a bottom digit adds the little 1 of "borrow and pay back". It never has a partner, and the
  page says why.
- Each column takes away its own blocks. Ten ones in the tray don't stand in for a ten, since no
  column sum would match that, and the hint says to put them back.
- A needless trade is accepted, but has to be joined back before the end. Those two trades may be
  written down or left out.
- A sum is done when the blocks are, the trades and the answer are written, and every mark has a
  partner. A zero at the front of the answer is optional.
- A column draws up to 20 blocks, and gives the rest as a number. Ones are drawn at twice their size.
- Two tabs on the same sum show the same work. A change in one empties the other's Undo.
- An answer is "upside down" if it's wrong, and is the bottom digit less the column's newest top
  number.
- A column's early crossings-out and new numbers share one calm card, without Erase. A right answer
  digit that's early gets a calm card of its own.
- A late crossing-out for a trade that was already joined back is no slip, though its card shows it
  as a mistake until its number is written.
- With hints off, the coach says that too many were taken whenever a tray has too many.
- A typed number is also made when the parent does something else on the mat or the paper, or goes
  to another sum, since a touch screen may leave the focus in its field. One that's still being typed
  at a reload stays on the paper, but is no slip. Nor is one that a second tab changes first, or
  passing through a field without typing.
- Pasting a right number counts as typing it. One that's reached by deleting waits for Enter or a tap
  elsewhere, neither of which takes the cursor to the next field.
- The cursor also goes to a crossing-out that's a mistake, but not to one that has a wrong number.
- A number that Undo brings back isn't judged until it's typed again. The Undo key leaves the cursor
  where it is, if that field is still there.
- A click on the Undo button leaves the field first, so it enters a number that's being typed.
- Undoing Start over adds the slips and Show me steps that it cleared to any that came since.
- In a set, the address also names the open sum, as in `&sum=53-27`. One that isn't in the set is
  ignored. An empty place in a set's link, as in `?set=58-23_`, counts as damage.
- A long strip scrolls sideways, and fades under an arrow on each side that hides more. A tap on the
  arrow goes to the sum under it. On a phone the strip takes the title's place, and the paper has
  room for two new numbers in a column. A third, or a very full tray, makes the page scroll.

## The code

It's all in site/src. The scripts in test/ drive the built page in Chromium, for what a page test
can't show. They need Node, and find Chromium on the PATH or by CHROME_PATH.

| Part | Files |
|-|-|
| Rules | places, problem, mat, paper, work, route, matching, pairing, hint, lessons, drops, layout, shelf, slips, attempt, practice, progress, cursor |
| Only for proofs | school, and those in proofs/ |
| Words | reasons, cards, story, coach |
| State | session, carrying, copying |
| Views | app, toolbar, chooser, set_maker, strip, guide, modal, blocks, tags, and those that end in _view |

It uses Stet's look, icons, dialog, toasts, shortcuts, extra/undo, and the drag helper of
extra/sortable. It leaves out extra/sortable's lists, since a dropped block is traded and not
reordered. It leaves out extra/data_table too: the moves are a short story in a fixed order, with
nothing to sort or search, and the written sum is a drawing of one calculation. The strip doesn't use
widgets/tabs, whose arrow keys select as they go: picking a sum changes the address and empties Undo,
so it should take a press.
