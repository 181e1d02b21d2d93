import ./problem { Problem }
import ./samples { Whim, moved, wander }

fn next_advice(work: Work) -> Speech? { advice(work, try hint.next_act(work)) }

test "a hint across zeros says why it starts so far to the left" {
  expect next_advice(moved(2003, 458, [:remove(:ones, 2)])) == Speech {
    lead: "Break 1 thousand into 10 hundreds.",
    say: "We still need to take 6 ones, but we have 1. There are no tens or hundreds to break, so we start with a thousand.",
  }
}

test "a hint says how to undo a detour" {
  expect next_advice(moved(58, 23, [:split(:tens)]))?.lead == "Join 10 ones back into 1 ten."
  expect next_advice(moved(58, 23, [:remove(:ones, 5)])) == Speech {
    lead: "Put back 2 ones, by tapping the tray.",
    say: "The bottom number has 3 ones, but we took 5.",
  }
}

test "there are words for every hint on the way to the end" (problem: Problem, whims: [Whim; 12]) {
  var work = wander(problem, whims)
  while hint.next_act(work) is some(act) {
    expect not advice(work, act).lead.is_blank()
    work.apply(act)
    latest: Move? = if act is :hand(move) { move } else { none }
    expect commentary(work, latest).lead.contains("every mark has a partner") == hint.is_done(work)
  }
}

test "the commentary follows the blocks" {
  expect commentary(moved(580, 230, []), none) == Speech {
    lead: "Take 230 off the mat, and write down each move as you go.",
    say: "We need to take away 3 tens. Do we have enough, or should we break a bigger block?",
  }

  expect commentary(moved(58, 23, [:remove(:ones, 3)]), Move.remove(:ones, 3)) == Speech {
    lead: "Nothing on the paper disagrees with the blocks. Keep going.",
    say: "That makes 3 ones taken away, and 5 ones left on the mat.",
  }

  finished = moved(8, 3, [:remove(:ones, 3)])
  expect commentary(finished, none).lead == "The blocks are done. Write what's left under the line."
  expect commentary(finished.after([:pencil(:answer(:ones, 5))]), none).say
    == "Let's check. If we put the 3 back with the 5, do we get 8 again?"
}

test "the commentary says when a tray has too many, whatever else is going on" {
  extra = moved(58, 23, [:remove(:ones, 5)])
  expect commentary(extra, none).lead == "Too many ones were taken."
  expect commentary(extra.after([:hand(:remove(:tens, 3))]), none).lead
    == "Too many tens and ones were taken."
  expect commentary(extra.after([:pencil(:answer(:ones, 3))]), none).lead
    == "Too many ones were taken. 1 mark has no partner yet. See why under the paper."
  expect commentary(moved(32, 11, [:split(:tens), :remove(:ones, 11)]), none).lead
    == "Too many ones were taken."
}

test "each hint's words for the child have the right numbers" {
  var work = moved(12, 8, [:remove(:ones, 2)]), said = List<Text>()
  while hint.next_act(work) is some(act) {
    said.push(advice(work, act).say)
    work.apply(act)
  }

  expect said == [
    "We still need to take 6 ones, but we have 0. Where can we get more?",
    "We traded, so we don't have 1 ten any more.",
    "Now we have 0 tens, so that's what we write.",
    "We traded, so we don't have 2 ones any more.",
    "Now we have 12 ones, counting the tray, so that's what we write.",
    "The bottom number has 8 ones, and so far we've taken 2.",
    "Let's count what's left on the mat: 4 ones.",
  ]
}
