# Subtraction with place blocks

A page where parents practice the school's way of subtracting. A sum lies on a mat as thousands,
hundreds, tens and ones, beside the same sum on paper. The page pairs each written mark with a move
of the blocks, and explains any mark that has no partner in words for a child.

It's written in Stet, whose pages are experimental. It has no server, and has been tried only in
Chromium.

    stet run --watch                  # serves the page, and needs Node 22.15 or later
    stet prove --thorough
    stet test --thorough --scripts
    stet release                      # writes the site to site/dist

## Using it

- **On the mat,** use Break, Join and Take, or drag a block right, left or down. Tapping a column's
  blocks takes one, and tapping its tray puts one back.
- **On the paper,** tap a top number to cross it out, and type the new one. Type the answer under
  the line. A letter shows which trade a mark belongs to, and a ? that it has no partner.
- **Hint** gives the next step and something to say about it. **Show me** takes that step.
- **New sum** has six kinds of sum, and takes your own numbers. A teacher can link to any sum, as in
  `?sum=403-168`. The browser keeps the work on the latest 30.

## Its rules

### Proved

- Trading never changes what the mat is worth. Blocks remaining plus blocks removed always equal the
  starting number, and no count is negative (mat.stet).
- A trade is accepted whenever its blocks are on the mat, whatever came before (mat.stet). What a
  column holds depends on which trades were made, and not on their order (work.stet). Every finished
  mat shows the right answer (route.stet).
- From any unfinished mat, including one with zeros, needless trades or too much taken, there's a
  next move to hint at. It's possible on that mat, and following such moves always finishes it
  (route.stet). A hint about blocks is always that move (hint.stet).
- Within a column, no trade is the partner of two rewritten numbers, and a number's partners change
  the column by just as much as the number changed. A changed number that's what the column now
  holds gets a partner, if those under it have one (matching.stet). Gathering a column's trades and
  numbers for this is only tested.
- An answer digit is accepted only if it's right, and a sum is done only if its written answer is
  right (pairing.stet, hint.stet).

The proofs are about calls that return, and assume that adding up the blocks doesn't overflow.

### Only tested

- Hints about the pencil, and that following all the hints ends in a correct column sum from
  wherever the work was left. This is tried on generated wanderings.
- The pairing of crossings-out, that each mark has a partner or an explanation, which explanation is
  chosen, and all the wording.
- Everything that's drawn, and dragging, Undo, links and saving.

### Where the brief was silent

- Sums start at up to 9,999, and take away from 1 up to the starting number.
- A trade is between neighboring columns, so crossing a zero takes two. On paper, that 0 may become
  10 and then 9, or 9 at once. A mark may come before its move or after it.
- A top number is rewritten whole, as 12, where some schools put a little 1 before the 2.
- Tapping a bottom digit adds the little 1 of "borrow and pay back". It never has a partner, and the
  page says why.
- Each column takes away its own blocks. Ten ones in the tray don't stand in for a ten, since no
  column sum would match that, and the hint says to put them back.
- A needless trade is accepted, but has to be joined back before the end. Those two trades may be
  written down or left out.
- A sum is done when the blocks are, the trades and the answer are written, and every mark has a
  partner. A zero at the front of the answer is optional.
- A column draws up to 20 blocks, and gives the rest as a number. Ones are drawn at twice their size.
- If two tabs work on the same sum, the later change is the one that's kept.

## The code

It's all in site/src.

| Part | Files |
|-|-|
| Rules | places, problem, mat, paper, work, route, matching, pairing, hint, lessons, drops, layout, shelf |
| Words | reasons, story, coach |
| State | session, carrying |
| Views | app, toolbar, chooser, guide, modal, blocks, tags, and those that end in _view |

It uses Stet's look, icons, dialog, toasts, shortcuts, extra/undo, and the drag helper of
extra/sortable. It leaves out extra/sortable's lists, since a dropped block is traded and not
reordered. It leaves out extra/data_table too: the moves are a short story in a fixed order, with
nothing to sort or search, and the written sum is a drawing of one calculation.
