// The four places, and a count of blocks for each.
import json { Json }

pub table Place | worth: Int | one: Str   | title: Str  | initial: Str {
  ones          | 1          | "one"      | "Ones"      | "O"
  tens          | 10         | "ten"      | "Tens"      | "T"
  hundreds      | 100        | "hundred"  | "Hundreds"  | "H"
  thousands     | 1000       | "thousand" | "Thousands" | "Th"
}

pub Place is Json

// `Place.all` runs from the ones up, as a sum is worked. This is the order in which it's read.
pub const left_to_right: List<Place> = [:thousands, :hundreds, :tens, :ones]

pub fn Place.smaller(self) -> Place? {
  match self {
    :ones => none
    :tens => :ones
    :hundreds => :tens
    :thousands => :hundreds
  }
}

pub fn Place.larger(self) -> Place? {
  match self {
    :ones => :tens
    :tens => :hundreds
    :hundreds => :thousands
    :thousands => none
  }
}

// Gives "1 ten" or "3 tens".
pub fn Place.amount(self, count: Int) -> Text { count.with_noun(@one, @name) }

// A number that four places can show.
pub type Number = Int where 0 <= it <= 9999

pub data Counts { thousands: Int = 0, hundreds: Int = 0, tens: Int = 0, ones: Int = 0 }

pub fn Counts.at(self, place: Place) -> Int {
  match place {
    :ones => @ones
    :tens => @tens
    :hundreds => @hundreds
    :thousands => @thousands
  }
}

pub fn Counts.add(edit self, place: Place, count: Int) {
  match place {
    :ones => @ones += count
    :tens => @tens += count
    :hundreds => @hundreds += count
    :thousands => @thousands += count
  }
}

pub fn Counts.value(self) -> Int { @thousands * 1000 + @hundreds * 100 + @tens * 10 + @ones }

// The mat's claims are stated with `value`, so it's checked against the table of places.
pub proof fn each_block_counts_for_its_worth(counts: Counts) {
  require every place: Place { 0 <= counts.at(place) <= 9999 }
  claim counts.value() == Place.all.sum(place => counts.at(place) * place.worth)
}

pub fn digits(number: Number) -> Counts {
  claim result.value() == number
  claim every place: Place { 0 <= result.at(place) <= 9 }

  Counts {
    thousands: number / 1000,
    hundreds: number / 100 % 10,
    tens: number / 10 % 10,
    ones: number % 10,
  }
}

// Whether typing more digits after a number can give `longer`, as with 1 and 12.
pub fn is_start_of(number: Number, longer: Int) -> Bool {
  number > 0 and (longer / 10 == number or longer / 100 == number or longer / 1000 == number)
}

expect digits(4073) == Counts { thousands: 4, tens: 7, ones: 3 }
expect Place.tens.amount(1) == "1 ten" and Place.ones.amount(12) == "12 ones"
