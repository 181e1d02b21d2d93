// What the page says to the parent: hints, and a line for the child after each move.
import ./hint
import ./mat { Move }
import ./pairing
import ./paper { Stroke }
import ./places { Place, left_to_right }
import ./reasons { held_in_words }
import ./route
import ./story
import ./top_numbers
import ./work { Act, Work }

// `lead` is for the parent, and `say` is for them to say to their child.
pub data Speech { lead: Text, say: Text }

pub fn advice(work: Work, act: Act) -> Speech {
  match act {
    :hand(move) => move_advice(work, move)
    :pencil(stroke) => stroke_advice(work, stroke)
  }
}

fn move_advice(work: Work, move: Move) -> Speech {
  match move {
    :split(place) => Speech {
      lead: "Break {place.amount(1)} into {story.received(move)}.",
      say: why_split(work, place),
    }
    :join(place) => Speech {
      lead: "Join {place.amount(10)} back into {story.received(move)}.",
      say: "We broke more blocks than we need. Only 9 {place.name} can fit in the answer.",
    }
    :remove(place, count) => Speech {
      lead: "Take away {place.amount(count)}.",
      say: "The bottom number has {place.amount(work.problem.bottom_digit(place))}, "
        + "and so far we've taken {work.mat.removed.at(place)}.",
    }
    :put_back(place, count) => Speech {
      lead: "Put back {place.amount(count)}, by tapping the tray.",
      say: "The bottom number has {place.amount(work.problem.bottom_digit(place))}, "
        + "but we took {work.mat.removed.at(place)}.",
    }
  }
}

fn why_split(work: Work, source: Place) -> Text {
  short = Place.all.first_where(
    place => route.owed(work.problem, work.mat, place) > work.mat.remaining.at(place)
  ) else panic("a split is hinted only when a column is short")
  need = "We still need to take {short.amount(route.owed(work.problem, work.mat, short))}, "
    + "but we have {work.mat.remaining.at(short)}."
  empty = Place.all.filter(place => short.worth < place.worth < source.worth)
  if empty.is_empty() { return "{need} Where can we get more?" }
  missing = empty.map(place => place.name).join(" or ")
  "{need} There are no {missing} to break, so we start with a {source.one}."
}

fn stroke_advice(work: Work, stroke: Stroke) -> Speech {
  match stroke {
    :cross_out(place) => {
      top = top_numbers.newest_number(work, place)
      Speech {
        lead: "Cross out the {top} in the {place.name}.",
        say: "We traded, so we don't have {place.amount(top)} any more.",
      }
    }
    :rewrite(place, _, number) => Speech {
      lead: "Write {number} above the {place.name}.",
      say: "Now we have {held_in_words(work, place)}, so that's what we write.",
    }
    :answer(place, number) => Speech {
      lead: "Write {number} under the line, in the {place.name}.",
      say: "Let's count what's left on the mat: {place.amount(number)}.",
    }
    :erase(mark) => Speech {
      lead: "In the {mark.column().name}, you {story.mark_in_words(work, mark)}. Erase that.",
      say: "Every mark tells what the blocks did, and the blocks didn't do that.",
    }
    :pay_back(_) => panic("no hint says to pay back")
  }
}

// What's said when no hint has been asked for. It never gives the next step away.
pub fn commentary(work: Work, latest: Move?) -> Speech {
  if hint.is_done(work) { return praise(work) }
  Speech {
    lead: progress(work),
    say: if latest is some(move) { about_move(work, move) } else { question(work) },
  }
}

fn praise(work: Work) -> Speech {
  problem = work.problem
  answer = problem.answer().with_commas()
  Speech {
    lead: "{problem.title()} = {answer}, and every mark has a partner!",
    say: "Let's check. If we put the {problem.away.with_commas()} back with the {answer}, "
      + "do we get {problem.start.with_commas()} again?",
  }
}

fn progress(work: Work) -> Text {
  if work.is_fresh() {
    return "Take {work.problem.away.with_commas()} off the mat, and write down each move as you go."
  }

  var warnings = List<Text>()
  overfull = left_to_right.filter(place => route.owed(work.problem, work.mat, place) < 0)
  if not overfull.is_empty() {
    warnings.push("Too many {overfull.map(place => place.name).join(" and ")} were taken.")
  }

  strays = pairing.strays(work)
  if not strays.is_empty() {
    marks = strays.size.with_noun("mark has", "marks have")
    warnings.push("{marks} no partner yet. See why under the paper.")
  }

  if not warnings.is_empty() { return warnings.join(" ") }
  if Place.all.any(place => not pairing.unwritten(work, place).is_empty()) {
    return "Show your trading on paper: cross out each number that changed, and write the new one."
  }

  if route.is_finished(work.problem, work.mat) {
    return "The blocks are done. Write what's left under the line."
  }

  "Nothing on the paper disagrees with the blocks. Keep going."
}

fn question(work: Work) -> Text {
  if not work.is_fresh() { return "Does the paper tell the same story as the blocks?" }
  place = Place.all.first_where(place => work.problem.bottom_digit(place) > 0)
    else panic("something is always taken")
  "We need to take away {place.amount(work.problem.bottom_digit(place))}. "
    + "Do we have enough, or should we break a bigger block?"
}

fn about_move(work: Work, move: Move) -> Text {
  swap = "We only swapped, so the mat is still worth {work.mat.remaining.value().with_commas()}."
  match move {
    :split(place) => "{place.amount(1)} is the same as {story.received(move)}. {swap}"
    :join(place) => "{place.amount(10)} are the same as {story.received(move)}. {swap}"
    :remove(place, _) | :put_back(place, _) =>
      "That makes {place.amount(work.mat.removed.at(place))} taken away, "
        + "and {place.amount(work.mat.remaining.at(place))} left on the mat."
  }
}
