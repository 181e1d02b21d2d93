// Matches the numbers written above one column with the trades that changed that column.

// What a column had gained from the column on each side of it, at the start and after each trade.
pub data History { printed: Int, left: List<Int>, right: List<Int> }

// How many trades the paper has got through, on each side of a column. The two sides needn't keep
// pace, since either may be written first. But each keeps its own order, since a join can't come
// before the break that it undoes.
pub data Stage { left: Size, right: Size }

pub fn Stage.leads_to(self, later: Stage) -> Bool { @left <= later.left and @right <= later.right }

// A reading has a stage for each new number. The printed digit, at level 0, comes before any trade.
pub fn stage_at(reading: [Stage], level: Size) -> Stage {
  reading.get(level - 1) else Stage { left: 0, right: 0 }
}

pub fn end(reading: [Stage]) -> Stage { stage_at(reading, reading.size) }

// The number that a crossing at this level goes through.
pub fn number_at(printed: Int, numbers: [Int], level: Int) -> Int {
  if level == 0 { printed } else { numbers[level - 1] }
}

pub spec fn History.holds(self, stage: Stage, number: Int) -> Bool {
  stage.left < @left.size
    and stage.right < @right.size
    and number == @printed + @left[stage.left] + @right[stage.right]
}

// Each of the lowest numbers is new, and is what the column holds at a stage that's further on.
pub spec fn History.is_reading(self, numbers: [Int], reading: [Stage]) -> Bool {
  reading.size <= numbers.size and every level, stage in reading {
    stage_at(reading, level).leads_to(stage)
      and @holds(stage, numbers[level])
      and numbers[level] != (numbers.get(level - 1) else @printed)
  }
}

pub fn History.longest_reading(self, numbers: [Int]) -> List<Stage> {
  claim @is_reading(numbers, result)
  claim every other: List<Stage> {
    if @is_reading(numbers, other) { other.size <= result.size }
  }

  // Ten small trades change a column as much as a large one, so a number may have several stages.
  // Only the numbers above it can tell which was meant.
  var readings: List<List<Stage>> = [[]]
  for level, number in numbers {
    invariant every reading in readings { reading.size == level and @is_reading(numbers, reading) }
    invariant every other: List<Stage> {
      if @is_reading(numbers, other) and other.size >= level {
        can_reach(readings, stage_at(other, level))
      }
    }

    longer = @extended(readings, number)
    if longer.is_empty() or number == number_at(@printed, numbers, level) { break }
    readings = thinned(longer)
  }

  // The one that ends soonest is chosen, so that a later trade doesn't change a mark's partners.
  readings.min_by(reading => max(end(reading).left, end(reading).right))
    else panic("a reading is always kept")
}

// Whether these numbers, and some other after them, all have stages.
pub fn History.can_go_on(self, numbers: [Int]) -> Bool {
  claim result == any reading: List<Stage> {
    any next: Stage { @goes_on(numbers, reading, next) }
  }

  candidates = @possible_numbers()
  for at, number in candidates {
    invariant every reading: List<Stage> {
      every next: Stage {
        if @goes_on(numbers, reading, next) {
          every tried in candidates[..at] { not @holds(next, tried) }
        }
      }
    }

    if @can_go_on_to(numbers, number) { return true }
  }

  false
}

pub fn History.can_go_on_to(self, numbers: [Int], number: Int) -> Bool {
  claim result == any reading: List<Stage> {
    any next: Stage { @goes_on(numbers, reading, next) and @holds(next, number) }
  }

  longer = numbers + [number]
  found = @longest_reading(longer)
  if found.size > numbers.size {
    prove @goes_on(numbers, found[..numbers.size], end(found))
    return true
  }

  prove every reading: List<Stage> {
    every next: Stage {
      if @goes_on(numbers, reading, next) and @holds(next, number) {
        @is_reading(longer, reading + [next])
      }
    }
  }

  false
}

pub fn History.possible_numbers(self) -> List<Int> {
  claim every left in @left {
    every right in @right { result.has(@printed + left + right) }
  }

  (lefts, rights) = (Set.of(@left).keys(), Set.of(@right).keys())
  var numbers = List<Int>()
  for at, left in lefts {
    invariant every done in lefts[..at] {
      every right in rights { numbers.has(@printed + done + right) }
    }

    numbers.append(rights.map(right => @printed + left + right))
  }

  Set.of(numbers).keys()
}

pub spec fn History.goes_on(self, numbers: [Int], reading: [Stage], next: Stage) -> Bool {
  @is_reading(numbers, reading)
    and reading.size == numbers.size
    and end(reading).leads_to(next)
    and next.left < @left.size
    and next.right < @right.size
    and not @holds(next, numbers.last() else @printed)
}

// Adds a stage for one more number, in each way that could matter.
fn History.extended(self, readings: [List<Stage>], number: Int) -> List<List<Stage>> {
  claim every longer in result {
    @holds(end(longer), number) and any reading in readings {
      longer == reading + [end(longer)] and end(reading).leads_to(end(longer))
    }
  }

  claim every stage: Stage {
    if can_reach(readings, stage) and @holds(stage, number) { can_reach(result, stage) }
  }

  readings.flat_map(reading => @first_stages(end(reading), number).map(stage => reading + [stage]))
}

// Leaves out each reading that ends beyond an earlier one, or there could be millions.
fn thinned(readings: [List<Stage>]) -> List<List<Stage>> {
  claim every reading in result { readings.has(reading) }
  claim every reading in readings { can_reach(result, end(reading)) }

  var kept = List<List<Stage>>()
  for reading in readings {
    if not can_reach(kept, end(reading)) { kept.push(reading) }
  }

  kept
}

fn can_reach(readings: [List<Stage>], stage: Stage) -> Bool {
  readings.any(reading => end(reading).leads_to(stage))
}

// The first stage at which the column holds this number, for each gain that its left side comes to.
fn History.first_stages(self, from: Stage, number: Int) -> List<Stage> {
  claim every stage in result { from.leads_to(stage) and @holds(stage, number) }
  claim every other: Stage {
    if from.leads_to(other) and @holds(other, number) {
      any stage in result { stage.leads_to(other) }
    }
  }

  Set.of(@left).keys().filter_map(gain => @first_stage(from, gain, number - @printed - gain))
}

// The first stage, from this one on, at which the two sides have brought just these gains.
pub fn History.first_stage(self, from: Stage, left_gain: Int, right_gain: Int) -> Stage? {
  Stage {
    left: try find_from(@left, from.left, left_gain),
    right: try find_from(@right, from.right, right_gain),
  }
}

fn find_from(gains: [Int], from: Size, gain: Int) -> Size? {
  claim if result is some(at) { from <= at < gains.size and gains[at] == gain }
  claim every at in from..gains.size {
    if gains[at] == gain { result is some(first) and first <= at }
  }

  for at in from..gains.size {
    if gains[at] == gain { return at }
  }

  none
}
