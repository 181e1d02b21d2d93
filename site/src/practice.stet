// A teacher's set of sums, as it's typed and as it travels in a link.
import unicode
import ./problem { Problem, Refusal }

pub const most_sums = 12

pub type PracticeSet { pub readonly sums: List<Problem> }
  claim 1 <= @sums.size <= 12
  claim every at, sum in @sums { not @sums[..at].has(sum) }

pub type Fault = not_a_sum | impossible(Refusal) | repeat | one_too_many
pub type SetRefusal = no_sums | bad_line(number: Int, fault: Fault)

pub fn SetRefusal.message(self) -> Text {
  :bad_line(number, fault) = self else return "Type at least one sum, such as 403 - 168."
  why = match fault {
    :not_a_sum => "Write two whole numbers with a minus between them, such as 403 - 168."
    :impossible(refusal) => refusal.message
    :repeat => "That's a repeat of an earlier sum."
    :one_too_many => "A set can have at most {most_sums} sums."
  }

  "Line {number}: {why}"
}

// Blank lines are skipped, but still count toward the line numbers.
pub fn PracticeSet.read(text: Str) -> PracticeSet {
  var sums = List<Problem>()
  for index, line in text.lines() {
    if unicode.trim(line).is_empty() { continue }
    add(edit sums, read_sum(line)) catch Fault(fault) { fail SetRefusal.bad_line(index + 1, fault) }
  }

  if sums.is_empty() { fail SetRefusal.no_sums }
  PracticeSet { sums }
}

fn read_sum(line: Str) -> Problem {
  hyphenated = line.replace("−", "-").replace("–", "-")
  (start, some(away)) = hyphenated.cut('-') else fail Fault.not_a_sum

  // A line that's pasted from a worksheet may have no-break spaces.
  Problem.read(unicode.trim(start), unicode.trim(away)) catch Refusal(why) {
    fail if why == :not_a_number { Fault.not_a_sum } else { Fault.impossible(why) }
  }
}

fn add(edit sums: List<Problem>, sum: Problem) {
  if sums.has(sum) { fail Fault.repeat }
  if sums.size >= most_sums { fail Fault.one_too_many }
  sums.push(sum)
}

// The set's name in a link, such as "58-23_403-168".
pub fn PracticeSet.slug(self) -> Text { @sums.map(sum => sum.slug()).join("_") }

pub fn PracticeSet.from_slug(slug: Str) -> PracticeSet? {
  // A set's link gives back exactly its sums, in order.
  claim every set: PracticeSet {
    if slug == set.slug() { result?.sums == set.sums }
  }

  pieces = slug.split('_').list()
  prove every set: PracticeSet {
    if slug == set.slug() { are_slugs_of(pieces, set.sums) }
  } by {
    if slug == set.slug() { a_link_has_each_slug(set, pieces) }
  }

  var sums = List<Problem>()
  for at, piece in pieces {
    invariant are_slugs_of(pieces[..at], sums)

    add(edit sums, try Problem.from_slug(piece)) catch Fault(_) { return none }
  }

  PracticeSet { sums }
}

spec fn are_slugs_of(pieces: [Str], sums: [Problem]) -> Bool {
  pieces.size == sums.size and every at, sum in sums { Problem.from_slug(pieces[at]) == sum }
}

proof fn a_link_has_each_slug(set: PracticeSet, pieces: [Str]) {
  require pieces == set.slug().parts('_')
  claim are_slugs_of(pieces, set.sums)

  prove every sum in set.sums {
    Problem.from_slug(sum.slug()) == sum and not sum.slug().has('_')
  } by {
    problem.a_slug_reads_back(sum)
  }
}
