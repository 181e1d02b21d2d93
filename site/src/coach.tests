import ./problem { Problem }
import ./samples { Whim, moved, wander }

fn next_advice(work: Work) -> Speech? { advice(work, try hint.next_act(work)) }

test "a hint across zeros says why it starts so far to the left" {
  expect next_advice(moved(2003, 458, [:remove(:ones, 2)])) == Speech {
    lead: "Break 1 thousand into 10 hundreds.",
    say: "We still need to take 6 ones, but we have 1. There are no tens or hundreds to break, so we start with a thousand.",
  }
}

test "a hint says how to undo a detour" {
  expect next_advice(moved(58, 23, [:split(:tens)]))?.lead == "Join 10 ones back into 1 ten."
  expect next_advice(moved(58, 23, [:remove(:ones, 5)])) == Speech {
    lead: "Put back 2 ones, by tapping the tray.",
    say: "The bottom number has 3 ones, but we took 5.",
  }
}

test "there are words for every hint on the way to the end" (problem: Problem, whims: [Whim; 12]) {
  var work = wander(problem, whims)
  while hint.next_act(work) is some(act) {
    expect not advice(work, act).lead.is_blank()
    work.apply(act)
    expect commentary(work, act).lead.contains("every mark has a partner") == hint.is_done(work)
  }
}
