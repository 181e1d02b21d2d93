// How far a family has got with a set.
import ./attempt { Attempt }
import ./hint
import ./slips { Slip }

pub table State | words: Str {
  not_started   | "not started"
  started       | "started"
  done          | "done"
}

pub fn state_of(attempt: Attempt) -> State {
  claim (result == :done) == hint.is_done(attempt.work)

  if hint.is_done(attempt.work) { return :done }
  if attempt.is_started() { :started } else { :not_started }
}

pub fn summary(attempts: [Attempt]) -> Text {
  claim result == "{attempts.count(attempt => hint.is_done(attempt.work))} of {attempts.size} done"

  "{attempts.count(attempt => state_of(attempt) == :done)} of {attempts.size} done"
}

// The first sum that isn't done, from this position on, going round to the start.
pub fn next_unfinished(attempts: [Attempt], from: Size) -> Size? {
  require from <= attempts.size
  claim (result is none) == attempts.all(attempt => hint.is_done(attempt.work))
  claim if result is some(next) {
    next < attempts.size
      and not hint.is_done(attempts[next].work)
      and every at, attempt in attempts {
        is_passed = if next >= from { from <= at < next } else { at >= from or at < next }
        if is_passed { hint.is_done(attempt.work) }
      }
  }

  for at in from..attempts.size {
    if not hint.is_done(attempts[at].work) { return at }
  }

  attempts.find_where(attempt => not hint.is_done(attempt.work))
}

pub fn note(attempts: [Attempt]) -> Text {
  "Subtraction practice: {summary(attempts)}\n{attempts.map(note_line).join("\n")}"
}

fn note_line(attempt: Attempt) -> Text {
  trouble = attempt.trouble
  var line = "{attempt.work.problem.title()}: {state_of(attempt).words}."
  if trouble.show_me_steps > 0 { line.add(" Show me: {trouble.show_me_steps}.") }
  kinds = Slip.all.filter(slip => trouble.slips.has(slip))
  if not kinds.is_empty() {
    line.add(" Slips: {kinds.map(slip => slip.words).join(", ")}.")
  }

  line
}
