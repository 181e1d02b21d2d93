// The written column sum. Like real paper, it takes any mark, right or wrong.
import json { Json }
import ./places { Number, Place }

// A column's printed digit is at level 0. Crossing out the number at one level makes room for a
// rewrite of that level, which is the number that a crossing at the next level goes through.
pub type Mark =
  | crossing(place: Place, level: Size)
  | rewrite(place: Place, level: Size)
  | payback(place: Place)  // The little 1 by the bottom number, from "borrow and pay back".
  | answer(place: Place)

pub fn Mark.column(self) -> Place {
  match self {
    :crossing(place, _) | :rewrite(place, _) | :payback(place) | :answer(place) => place
  }
}

spec fn Mark.is_built_on(self, base: Mark) -> Bool {
  @column() == base.column() and match (self, base) {
    (:rewrite(_, upper), :crossing(_, lower)) => upper >= lower
    (:crossing(_, upper) | :rewrite(_, upper), :crossing(_, lower) | :rewrite(_, lower)) =>
      upper > lower
    else => false
  }
}

// Something done with the pencil or its eraser.
pub type Stroke =
  | cross_out(place: Place)
  | rewrite(place: Place, level: Size, number: Number)
  | pay_back(place: Place)
  | answer(place: Place, number: Number)
  | erase(mark: Mark)

pub fn Stroke.is_number(self) -> Bool { self is :rewrite(_, _, _) | :answer(_, _) }

pub data Column {
  rewrites: List<Number> = [],
  is_top_crossed: Bool = false,
  is_paid_back: Bool = false,
  answer: Number? = none,
}

pub Column is Json

pub fn Column.crossings(self) -> Int {
  @rewrites.size + if @is_top_crossed { 1 } else { 0 }
}

pub type Paper { columns: [Column; 4] }
pub Paper is Json

pub fn Paper.new() -> Paper {
  Paper { columns: [Column {}, Column {}, Column {}, Column {}] }
}

pub fn Paper.column(self, place: Place) -> read Column { @columns[Int(place)] }

pub fn Paper.apply(edit self, stroke: Stroke) {
  spec before = old self
  spec mark = before.target(stroke)
  claim every place: Place {
    place == mark.column() or @column(place) == before.column(place)
  }

  // In its own column, the only other marks that it touches are those built on its own.
  claim every other: Mark {
    if other != mark and not other.is_built_on(mark) {
      @has(other) == before.has(other) and @number(other) == before.number(other)
    }
  }

  // A stroke makes the mark that was meant, though a new number needs a crossing under it.
  claim match stroke {
    :rewrite(place, level, number) => if before.has(:crossing(place, level)) {
      @number(mark) == number
    } else {
      self == before
    }
    :answer(_, number) => @number(mark) == number
    :cross_out(_) | :pay_back(_) => @has(mark)
    :erase(_) => not @has(mark)
  }

  match stroke {
    :cross_out(place) => @columns[Int(place)].is_top_crossed = true
    :rewrite(place, level, number) => @columns[Int(place)].rewrite(level, number)
    :pay_back(place) => @columns[Int(place)].is_paid_back = true
    :answer(place, number) => @columns[Int(place)].answer = number
    :erase(mark) => @columns[Int(mark.column())].erase(mark)
  }
}

// This is for claims, which can't call `apply`.
pub fn Paper.after(self, stroke: Stroke) -> Paper {
  claim never panics

  var paper = self
  paper.apply(stroke)
  paper
}

// The mark that a stroke would make, change or erase.
pub fn Paper.target(self, stroke: Stroke) -> Mark {
  match stroke {
    :cross_out(place) => :crossing(place, @column(place).rewrites.size)
    :rewrite(place, level, _) => :rewrite(place, level)
    :pay_back(place) => :payback(place)
    :answer(place, _) => :answer(place)
    :erase(mark) => mark
  }
}

fn Column.rewrite(edit self, level: Size, number: Number) {
  if level >= @crossings() { return }
  @cut_back(level, is_crossed: false)
  @rewrites.push(number)
}

fn Column.erase(edit self, mark: Mark) {
  match mark {
    :crossing(_, level) => if level < @crossings() { @cut_back(level, is_crossed: false) }
    :rewrite(_, level) => if level < @crossings() { @cut_back(level, is_crossed: true) }
    :payback(_) => @is_paid_back = false
    :answer(_) => @answer = none
  }
}

// What was written above a mark was built on it, and so goes with it.
fn Column.cut_back(edit self, level: Size, is_crossed: Bool) {
  @rewrites.truncate(level)
  @is_top_crossed = is_crossed
}

pub spec fn Paper.has(self, mark: Mark) -> Bool {
  match mark {
    :crossing(place, level) => level < @column(place).rewrites.size
      or (level == @column(place).rewrites.size and @column(place).is_top_crossed)
    :rewrite(place, level) => level < @column(place).rewrites.size
    :payback(place) => @column(place).is_paid_back
    :answer(place) => @column(place).answer is not none
  }
}

// The number that's written as this mark, if it's that kind of mark.
pub fn Paper.number(self, mark: Mark) -> Number? {
  match mark {
    :rewrite(place, level) => @column(place).rewrites.get(level)
    :answer(place) => @column(place).answer
    else => none
  }
}

// Every mark in a column, in the order in which they're usually made.
pub fn Paper.marks(self, place: Place) -> List<Mark> {
  claim every mark: Mark { result.has(mark) == (mark.column() == place and @has(mark)) }

  column = @column(place)
  var marks = List<Mark>()
  for level in 0..column.crossings() {
    invariant every mark: Mark {
      marks.has(mark)
        == (mark is :crossing(at, lower) | :rewrite(at, lower)
          and at == place
          and lower < level
          and @has(mark))
    }

    marks.push(:crossing(place, level))
    if level < column.rewrites.size { marks.push(:rewrite(place, level)) }
  }

  if column.is_paid_back { marks.push(:payback(place)) }
  if column.answer is not none { marks.push(:answer(place)) }
  marks
}
