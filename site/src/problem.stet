// A subtraction that blocks can show.
import json { Json }
import ./places { Number, Place, digits, left_to_right }

pub data Problem { start: Number, away: Number } where 1 <= away <= start
pub Problem is Json

pub table Refusal | message: Str {
  not_a_number    | "Type two whole numbers, such as 403 and 168."
  too_large       | "The mat stops at thousands, so use numbers up to 9,999."
  nothing_taken   | "Take away at least 1."
  too_few_blocks  | "You can't take away more than you start with. Put the larger number first."
}

pub fn Problem.read(start: Str, away: Str) -> Problem {
  (top, bottom) = (read_number(start), read_number(away))
  if bottom == 0 { fail Refusal.nothing_taken }
  if bottom > top { fail Refusal.too_few_blocks }
  Problem { start: top, away: bottom }
}

fn read_number(text: Str) -> Number {
  typed = text.trim()
  number = typed.replace(",", "").parse_digits(10) else fail Refusal.not_a_number

  // A comma anywhere but between thousands may be a decimal point.
  if typed.contains(",") and typed != number.with_commas() { fail Refusal.not_a_number }
  Number.of(number) else fail Refusal.too_large
}

// The problem's name in a link and in storage, such as "403-168".
pub fn Problem.slug(self) -> Text { "{@start}-{@away}" }

pub fn Problem.from_slug(slug: Str) -> Problem? {
  (start, some(away)) = slug.cut('-') else return none
  Problem.read(start, away) catch Refusal(_) { return none }
}

pub proof fn a_slug_reads_back(problem: Problem) {
  claim Problem.from_slug(problem.slug()) == problem
  claim not problem.slug().has('_')

  // The slug is cut at its hyphen, and each side is read by itself.
  a_number_reads_back(problem.start)
  a_number_reads_back(problem.away)
}

proof fn a_number_reads_back(number: Number) {
  claim read_number("{number}") == number

  prove "{number}".trim() == "{number}"
  prove not "{number}".contains(",")
}

pub fn Problem.title(self) -> Text { "{@start.with_commas()} − {@away.with_commas()}" }

pub fn Problem.answer(self) -> Number { @start - @away }

pub fn Problem.top_digit(self, place: Place) -> Int { digits(@start).at(place) }

pub fn Problem.bottom_digit(self, place: Place) -> Int { digits(@away).at(place) }

pub fn Problem.answer_digit(self, place: Place) -> Int { digits(@answer()).at(place) }

// A zero at the front of the answer may be left out.
pub fn Problem.is_leading_zero(self, place: Place) -> Bool {
  place != :ones and @answer() < place.worth
}

// The columns of the written sum, from left to right.
pub fn Problem.columns(self) -> List<Place> { left_to_right.filter(place => place.worth <= @start) }
