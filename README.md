# Subtraction with place blocks

This is a web page where parents practice the school's way of subtracting. A sum lies on a mat as
thousands, hundreds, tens and ones, beside the same sum on paper. The parent trades and takes away
blocks, and writes the matching crossings-out and digits. The page pairs each written mark with a
move of the blocks, and explains any mark that has no partner in words for a child. A teacher can
send a set of sums as one link, and get a short note back.

## Running it

The page is written in Stet, and has no server of its own. You need `stet`, and Node 22.15 or later.
The tests also need Chromium, on the PATH or named by CHROME_PATH.

    stet run --watch                  # Serves the page at http://127.0.0.1:8080.
    stet prove --thorough             # Proves the claims.
    stet test --thorough --scripts    # Runs the tests, and the scripts in test/.
    stet release                      # Writes the site to site/dist, to put on any web host.

## One sum, from start to finish

1. Open <http://127.0.0.1:8080/?sum=53-27>. The mat has 5 tens and 3 ones, which is too few ones to
   take 7 away. If you've worked on this sum before, press **Start over**.
2. Press **Break** under the tens. The mat now has 4 tens and 13 ones, and is still worth 53.
3. On the paper, tap the 5 to cross it out, and type 4. Then tap the 3, and type 13. Both new
   numbers get the letter A, which is the trade that they go with.
4. Press **Take** seven times under the ones, and twice under the tens. The mat is left with 2 tens
   and 6 ones.
5. Tap the answer's box in the ones, and type 6. The cursor moves to the tens by itself. Type 2.

The page says "53 − 27 = 26, and every mark has a partner!"

## A teacher's set, and the note that comes back

1. Press **New sum**, and then **Make a set**.
2. Type these sums, one to a line:

       58 - 23
       72 - 45
       403 - 168

3. Press **Copy link**, and send the link to your families. It ends in `?set=58-23_72-45_403-168`.

To see what a family does, open that link.

1. On 58 − 23, press **Hint**, and then **Show me** four times, which finishes it. Then press
   **Next sum**.
2. On 72 − 45, type 3 as the answer's ones, and press Enter. That's the common mistake of taking the
   2 from the 5.
3. Press **Note for the teacher**, and then **Copy note**.

The family pastes this into a message, since the page sends nothing by itself:

    Subtraction practice: 1 of 3 done
    58 − 23: done. Show me: 4.
    72 − 45: started. Slips: upside down.
    403 − 168: not started.

## Must hold

The first four rules are from the brief, SPEC.md.

- Trading never changes the total value.
- Blocks remaining plus blocks removed always equal the starting number.
- Any valid order of trades is accepted, including trades across a zero.
- A hint starts from the mat as the parent left it.
- The note never blames right work, or a number that the parent never entered. Any valid order of
  trades, with right marks written early or late, gives no slip.
- A wrong number is never entered for the parent while they're still in its field.
- Moving the cursor on never makes, changes or erases a mark, and never moves a block.
- The Undo key and the Undo button take back the same steps, newest first.
- A set's link gives back exactly the teacher's sums, in order.
- The strip and the note call a sum done just when the sum itself is done.
- Working on a sum of a set never loses the work on another sum of that set.

## The rules, by subject

Each subject gives its rules, and then says what is proved and what is only tested. In short, the
proofs cover the reasoning behind the page: the blocks, the pairing, the hints, what counts as a
slip, and a set's link. When the page applies a rule, what it draws and says, and which move a
control makes are only tested. So are typing, Undo and most of saving. The proofs are about calls
that return, and assume that adding up the blocks doesn't overflow.

These words have one meaning each, here and in the code.

- A column *holds* its blocks on the mat plus those in its tray.
- A mark's *partners* are the moves that it stands for, and a *stray* is a mark that has none.
- A stray is *early* if finishing the mat by the hints would give it a partner, and is otherwise a
  *mistake*.
- A *slip* is a mistake that the teacher's note reports.
- The *school's marks* are those that a teacher would write for the sum, with only such marks under
  them.

### Choosing a sum

- Sums start at up to 9,999, and take away from 1 up to the starting number.
- **New sum** has six kinds of sum, and takes your own numbers. A teacher can link to any sum, as in
  `?sum=403-168`.

Two things are **checked as the page runs.** A sum that's typed, linked to or read from storage has
to be within those limits. "Another like it" draws sums until it has a different one of the same
kind.

It's **only tested** that "Another like it" finds one, and that addresses open the right sum.

### The blocks

- Use Break, Join and Take, or drag a block right, left or down. Tapping a column's blocks takes
  one, and tapping its tray puts one back. Each press counts, even while blocks move.
- A trade is between neighboring columns, so crossing a zero takes two.
- Each column takes away its own blocks. Ten ones in the tray don't stand in for a ten, since no
  column sum would match that, and the hint says to put them back.
- A needless trade is accepted, but has to be joined back before the end.
- A column draws up to 20 blocks, and gives the rest as a number. Ones are drawn at twice their
  size.

These are **proved:**

- Trading never changes what the mat is worth. Blocks remaining plus blocks removed always equal the
  starting number, and no count is negative.
- Taking away and putting back move just the blocks that were asked for.
- A trade is accepted whenever its blocks are on the mat, whatever came before. The order of the
  trades doesn't change what a column holds.
- Every finished mat shows the right answer.

Dragging is **only tested,** and so is the rule that nothing that moves takes a press.

### Marks and their partners

- Tap a top number to cross it out, and type the new one. Type the answer under the line. A letter
  shows which trade a mark belongs to, and a ? shows that it has no partner.
- A top number is rewritten whole, as 12, where some schools put a little 1 before the 2.
- One number may stand for several trades, so a 0 may become 10 and then 9, or 9 at once. Trades
  between the same two columns keep their order on paper, so a ten that was broken, joined and
  broken again can't be written as two broken tens.
- A mark may come before its move or after it. But one for a needless trade is a mistake until that
  trade is made. Such a trade and the join that undoes it may be written down or left out.
- Tapping a bottom digit adds the little 1 of "borrow and pay back". It never has a partner, and the
  page says why.

These are **proved:**

- A column's new numbers have partners from the bottom up, until one that the blocks can't explain.
  Its trades with the left neighbor count in the order they were made, and so do those with the
  right, but either side may be written first.
- A mark above a column is only paired with trades that were made and that changed that column. A
  number's partners changed it by just as much as the number did. No trade is the partner of two
  numbers in one column.
- No number with a partner is worth more than the starting number.
- A crossing-out shares the partners of the number that replaced it. Until that number has any, it
  has a partner just if the numbers under it have theirs, and the crossed-out number isn't what the
  column holds.
- An answer digit has a partner just if it's right and its column's blocks are as they will be at
  the end.
- Writing or erasing a mark does just that, and touches no others except those built on it. A new
  number needs a crossing-out under it.

The list of moves and their marks is **only tested.**

### Being done

A sum is done when the blocks are, the trades and the answer are written, and every mark has a
partner. A zero at the front of the answer is optional.

These are **proved:**

- A sum is done just if the mat is finished, the paper is a correct column sum, and each new number
  has a partner. Its answer is then right, and its top numbers are what the columns hold.
- A correct column sum beside a finished mat is done, whatever order and detours the blocks took, if
  each column is written in one of these ways:
  - as a school writes it, with either of its two trades first, or both at once;
  - in any way that the blocks could have gone, with one trade or several to a number;
  - with numbers that the column held, in that order, each differing from the one under it.

### Explanations

- Each stray is explained on a card. A column's early crossings-out and new numbers share one calm
  card, without Erase. A right answer digit that's early gets a calm card of its own.
- An answer is "upside down" if it's wrong, and is the bottom digit less the column's newest top
  number.

These are **proved:**

- A mark is given a reason just if it has no partner, and a mistake is never called early.
- The school's marks may come before their moves. They're never mistakes, their reason is only that
  the blocks have to catch up, and they have partners however the mat is finished.
- A count that's called wrong does differ from the blocks. When the reason is to break a bigger
  block, there is one, though it may be in the tray. When it's that no trade goes with a mark, only
  the mark's having no partner is proved.

Which reason a mark gets if several fit, and which marks share a card, are **only tested.**

### Hints

- **Hint** gives the next step and something to say about it. **Show me** takes that step. Going to
  another sum turns the hints off.
- With hints off, the coach says that too many were taken whenever a tray has too many. Its words
  for the child are about the latest move of the blocks, until something else changes the work.

These are **proved:**

- There's a hint just if the sum isn't done.
- A hint about blocks is possible on the mat as it was left, even after needless trades or taking
  too much. Following the hints about blocks always finishes the mat.
- A pencil hint writes only what the column holds or the right answer digit, and crosses out only a
  number that the column doesn't hold. It always changes the paper, but never a mark that has a
  partner or is one of the school's.

It's **only tested,** on generated wanderings, that following all the hints, pencil ones included,
comes to an end, and that a mark made on a hint has a partner at once. The order of the hints is
only tested too.

### Typing a number

A number is on the paper from its first key, but isn't judged until it's *entered*, since it may be
the 1 of a 13.

- A number is entered when Enter is pressed or its field is left. After that, Enter does nothing
  more. Looking at another tab, window or app isn't leaving the field.
- It's also entered when the parent does something else on the mat or the paper, starts over or goes
  to another sum, since a touch screen may leave the focus in its field.
- A right number needs no Enter, even if it's early, and pasting it counts as typing it. A wrong
  number stays in its field.
- Two kinds of right number wait for Enter or a tap elsewhere. One is a number that was reached by
  deleting. The other is a top number that begins a longer right one, as the tens of 325 − 168 may
  become 1, 11 or 12.
- A number that's still being typed is never entered if the page is reloaded, or if the Undo key or
  a second tab changes it first. One that a reload or Undo brings back isn't judged until it's typed
  again, since passing through a field enters nothing.

These are **proved:**

- A mistake is never picked to be entered for the parent, and a right answer digit always is.
- A right top number is picked unless it's the start of a longer right one, so none is cut short.
  Telling that one number starts another, as 1 starts 12, is only tested.

The rest is **only tested,** including that a half-typed number isn't judged. Looking at another
window and pressing Enter again are each tried on a long run of random work.

### Moving the cursor on

- The cursor moves on only from a right number that needs no Enter. Tapping into a field, deleting
  digits and Show me never move it on, and nor does entering a number that has waited.
- After a top number, it goes to the leftmost crossing-out that has no number yet. That may be a
  crossing-out that's a mistake, but not one that has a wrong number.
- After an answer digit, if the mat is finished, it goes to the nearest empty box, or the left one
  in a tie, and skips zeros at the front.
- Otherwise no field has it, and Tab goes on from the same place.

It's **proved** that the field that's picked next is empty, and is the one that these rules
describe, or none where they say so.

It's **only tested** that nothing but typing moves the cursor on, that this leaves the paper and the
mat alone, and where Tab goes afterward.

### Undo

- **Undo** takes back the newest step, and so does Ctrl+Z or ⌘Z, even in a field of the paper. The
  key does nothing while a block is being dragged.
- The digits that are typed on one visit to a field are one step, even if Enter comes between them.
  Emptying the field ends that step, and is a step of its own.
- The key leaves the cursor where it is, if that field is still there. A click on the button leaves
  the field first, so it enters a number that's being typed.
- Start over can be undone. That adds the slips and Show me steps that it cleared to any that came
  since.
- Undo is emptied by a reload, by going to another sum, and by a change to the same sum in another
  tab.
- There's no redo, and the browser's own undo and redo work only in a dialog's text boxes.

All of this is **only tested.** A long run of random work tries that the key does what the button
does, and makes no slip.

### Slips and the note

- **Note for the teacher** gives each sum's state, its Show me steps and its slips, as text to copy.
- A mark is a slip if it's a mistake when it's judged. A number is judged when it's entered, and any
  other mark as soon as it's made.
- A late crossing-out for a trade that was already joined back is no slip, though its card shows it
  as a mistake until its number is written.
- Only Start over clears a sum's slips and Show me steps, so they outlast erasing, Undo and a
  reload.

These are **proved,** for a mark as it stands when it's judged:

- A mark that has a partner, or is one of the school's, is never a slip. Nor is a crossing-out, if
  some number above it would have a partner, now or once the mat is finished.
- Every other mistake is a slip of its own kind.

The note's text is **only tested,** as is how long slips and Show me steps last. So is the rule that
a number for a join that's still to come gives no slip, which is tried on generated detours.

### Sets

- **Make a set** turns 1 to 12 different sums into one link. That opens the first sum that isn't
  done, under a strip that shows how far each has got. **Next sum** goes to the next that isn't
  done.
- In a set, the address also names the open sum, as in `&sum=53-27`. One that isn't in the set is
  ignored. An empty place in a set's link, as in `?set=58-23_`, counts as damage.
- A long strip scrolls sideways, and fades under an arrow on each side that hides more. A tap on the
  arrow goes to the sum under it.

These are **proved:**

- A set has 1 to 12 different sums, and the text after `?set=` in its link reads back as exactly
  those sums, in order.
- A sum's state is "done" just if its work is done, and "1 of 3 done" counts just those. The search
  for the next sum skips only sums that are done, and finds none just if all are.

Reading the teacher's lines, refusing bad lines or a damaged link, and the strip's arrows are **only
tested.**

### Saving

- The browser keeps the work on 30 sums. It drops the one that was changed longest ago, but never
  one from the set that's being worked in, or the set that was last opened.
- Two tabs on the same sum show the same work, slips and Show me steps.

It's **proved** that saving one sum never drops another from the set on the screen, or from the set
that the browser has as last opened.

The rest is **only tested:** that a sum's work is kept at all and comes back, which two sets those
are, the limit of 30, and that two tabs agree.

### Screens

- The page fits a 390 by 664 phone and a 1366 by 650 laptop.
- On a phone the strip takes the title's place, and the paper has room for two new numbers in a
  column. A third, or a very full tray, makes the page scroll.
- The words and strokes can be read in high contrast.

All of this is **only tested,** and high contrast only in Chromium's emulated themes.

## Known limits

Stet's pages are experimental, and this one has been tried only in Chromium, with no real phone or
screen reader. The rules allow each of these cases, but it could trouble a user.

**Slips**

- A digit that's typed straight after a waiting 1 joins it, even if it was meant for another column.
  On 325 − 168, that can turn a right 1 into a slip, and nothing shows that the 1 needed Enter.
- A stray tap on a right top number crosses it out, even while it still looks like a field. That's a
  slip, even if a second tap takes it back.
- A reload keeps a wrong number that's being typed out of the note, though it stays on the paper.

**Lost work**

- An earlier set loses its work without a word. After three sets of twelve, six sums of the first
  are "not started" again.
- Start over asks nothing first, and can't be undone after a look at another sum.
- Make a set forgets its lines when it's closed, even by a click just outside it.
- A link that's cut short may open other sums with no warning, as `?set=58-23_403-16` does.

**Explanations**

- A card may say to break a bigger block when all such blocks are in the tray.
- "No trade goes with this mark" can deny a true count. On 403 − 168, break a hundred, and write 9
  and then 10 above the 0. The card for the 10 says that, and then "We have 10 tens."
- After a detour, two columns may give one trade different letters. The list of moves may then say
  that another trade cancels a join, though every other trade has marks.

**Screens**

- On a phone, the next sum's button appears where Show me was, so one tap too many leaves the
  finished sum. Further taps can add a Show me step to the next sum's line in the note.
- On a touch screen, a finger that stays on the blocks for 250 ms or more starts a drag, and takes
  none.
- High contrast hides the hint's glow.

## The code

The page's code is in site/src. Most modules have their tests beside them, in a .tests file of the
same name, and most views have their styles there too.

| Part | Files |
|-|-|
| The sum, the mat and the paper | places, problem, lessons, mat, paper, work, top_numbers |
| Partners and mistakes | matching, pairing, lookahead, mistakes |
| Hints | route, hint |
| Typing and dragging | typing, cursor, drops |
| Sets, slips and what's saved | practice, progress, slips, attempt, shelf |
| Words | reasons, cards, story, coach |
| State | session, with its address and saving in session/, and carrying and copying |
| Views | app, toolbar, chooser, set_maker, strip, guide, modal, blocks, layout, tags, and those that end in _view |
| Only for proofs | school, and those in proofs/ |
| Page tests that span several modules | moving_on.tests, undoing.tests, and walkthrough.tests for the two examples above |
| Helpers for tests | samples.tests, page_steps.tests, random_work.tests |

The shared colors are in site/style.css, and site/screens.css names the sizes of screen. The scripts
in test/ drive the built page in Chromium, for what a page test can't show.

Some spec functions and slow models look like copies of the code that they check, such as
school.stet, `slips.kind`, `top_numbers.shown`, `school_marks` and `count_possible`. Keep them apart
from that code, or one error would change both.

The page uses Stet's look, icons, dialog, toasts, shortcuts, extra/undo, and the drag helper of
extra/sortable. It leaves out extra/sortable's lists, since a dropped block is traded and not
reordered. It leaves out extra/data_table too: the moves are a short story in a fixed order, with
nothing to sort or search, and the written sum is a drawing of one calculation. The strip doesn't
use widgets/tabs, whose arrow keys select as they go: picking a sum changes the address and empties
Undo, so it should take a press.
