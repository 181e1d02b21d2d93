// Matches the numbers written above one column with the trades that changed that column.
part proofs/matching

// What one trade did to the column. `trade` is its position among all the trades.
pub data Change { trade: Int, gain: Gain }

pub type Gain = Int where -10 <= it <= 10

pub fn total(changes: [Change]) -> Int { changes.sum(change => change.gain) }

// Which explanation of a number is chosen, if it has both.
pub type Preference = one_trade | next_few

// Moves out of `free` the changes that explain a jump of `gain` from one number to the next. One
// trade will do wherever it comes, since the paper needn't follow the mat's order. So will the next
// few together, as when a 0 is rewritten straight away as 9.
pub fn take_partners(edit free: List<Change>, gain: Int, prefer: Preference) -> List<Change> {
  claim is_permutation(result + free, old free)
  claim total(result) + total(free) == total(old free)
  claim if are_in_turn(old free) {
    are_in_turn(free) and every change in result { not free.has(change) }
  }

  claim result.is_empty() or total(result) == gain
  claim if gain != 0
      and (total(old free) == gain or (old free).any(change => change.gain == gain)) {
    not result.is_empty()
  }

  claim if prefer == :one_trade and gain != 0 and (old free).any(change => change.gain == gain) {
    every other: Int {
      times_gained(free, other) == times_gained(old free, other) - if other == gain { 1 } else { 0 }
    }
  }

  claim if prefer == :next_few and gain != 0 { took_shortest_run(old free, free, gain) }

  if gain == 0 { return [] }
  single = free.find_where(change => change.gain == gain)
  if prefer == :one_trade and single is some(at) { return [free.remove(at)] }
  for count in 1..=free.size {
    if total(free[..count]) == gain {
      partners: List<Change> = free[..count]
      free.remove_range(0, count)
      return partners
    }
  }

  if single is some(at) { [free.remove(at)] } else { [] }
}

// `partners` has an entry for each number up to the first that no trade explains.
pub data Matches { partners: List<List<Change>>, free: List<Change> }

pub fn match_numbers(printed: Int, numbers: [Int], changes: [Change]) -> Matches {
  // No trade is used twice, lost or made up.
  claim is_permutation(result.partners.flat_map(group => group) + result.free, changes)
  claim every group in result.partners {
    every change in group { changes.has(change) }
  }

  claim every change in result.free { changes.has(change) }
  claim if are_in_turn(changes) { are_disjoint(result.partners) }

  // A number's partners changed the column by just as much as the number did.
  claim result.partners.size <= numbers.size
  claim every level, group in result.partners {
    not group.is_empty() and total(group) == numbers[level] - number_at(printed, numbers, level)
  }

  // The trades that are left over lead from the last matched number to what the column holds.
  claim number_at(printed, numbers, result.partners.size) + total(result.free)
    == printed + total(changes)

  // A number isn't left without a partner if it's what the column now holds, or if an unused trade
  // explains it.
  claim if numbers.get(result.partners.size) is some(stray) {
    jump = stray - number_at(printed, numbers, result.partners.size)
    jump == 0
      or (stray != printed + total(changes) and every change in result.free { change.gain != jump })
  }

  // The lowest numbers have partners if each is one trade, in any order, or if each was true once.
  claim every count in 0..=numbers.size {
    if are_single_trades(printed, numbers, changes, count) { result.partners.size >= count }
  }

  claim every moments: List<Size> {
    if were_held(printed, numbers, changes, moments) { result.partners.size >= moments.size }
  }

  singly = match_each(printed, numbers, changes, :one_trade)
  if singly.partners.size == numbers.size { return singly }

  // A trade that's taken out of turn may be the wrong one. Breaking a hundred and nine tens looks
  // like a ten that was joined later, and leaves those ten trades in the way of the next number.
  in_turn = match_each(printed, numbers, changes, :next_few)
  if in_turn.partners.size > singly.partners.size { in_turn } else { singly }
}

fn match_each(printed: Int, numbers: [Int], changes: [Change], prefer: Preference) -> Matches {
  claim every count in 0..=numbers.size {
    if prefer == :one_trade and are_single_trades(printed, numbers, changes, count) {
      result.partners.size >= count
    }
  }

  claim every moments: List<Size> {
    if prefer == :next_few and were_held(printed, numbers, changes, moments) {
      result.partners.size >= moments.size
    }
  }

  var partners = List<List<Change>>(), free: List<Change> = changes
  for level, number in numbers {
    invariant partners.size == level
    invariant number_at(printed, numbers, level) + total(free) == printed + total(changes)
    invariant if are_in_turn(changes) {
      are_in_turn(free) and are_disjoint(partners) and every taken in partners {
        every change in taken { not free.has(change) }
      }
    }

    invariant if prefer == :one_trade and are_single_trades(printed, numbers, changes, level) {
      every gain: Int {
        times_gained(free, gain)
          == times_gained(changes, gain) - times_written(printed, numbers, level, gain)
      }
    }

    invariant every moments: List<Size> {
      if prefer == :next_few
          and level <= moments.size
          and were_held(printed, numbers, changes, moments) {
        is_used_up_to(changes, free, moments.get(level - 1) else 0)
      }
    }

    spec before = free
    group = take_partners(edit free, number - number_at(printed, numbers, level), prefer)
    prove every moments: List<Size> {
      if prefer == :next_few
          and level < moments.size
          and were_held(printed, numbers, changes, moments) {
        not group.is_empty() and is_used_up_to(changes, free, moments[level])
      }
    } by {
      a_run_ends_in_time(changes, before, free, moments[level], jump_at(printed, numbers, level))
    }

    if group.is_empty() { break }
    partners.push(group)
  }

  Matches { partners, free }
}

// The number that a crossing at this level goes through.
pub fn number_at(printed: Int, numbers: [Int], level: Int) -> Int {
  if level == 0 { printed } else { numbers[level - 1] }
}

// The trades are in the order in which they were made, and so none comes twice.
pub spec fn are_in_turn(changes: [Change]) -> Bool {
  every later in 0..changes.size {
    every earlier in 0..later { changes[earlier].trade < changes[later].trade }
  }
}

pub spec fn are_disjoint(groups: [List<Change>]) -> Bool {
  every upper in 0..groups.size {
    every lower in 0..upper {
      every change in groups[lower] { not groups[upper].has(change) }
    }
  }
}

pub spec fn jump_at(printed: Int, numbers: [Int], level: Int) -> Int {
  (numbers.get(level) else printed) - (numbers.get(level - 1) else printed)
}

pub spec fn times_gained(changes: [Change], gain: Int) -> Int {
  changes.count(change => change.gain == gain)
}

pub spec fn times_written(printed: Int, numbers: [Int], count: Int, gain: Int) -> Int {
  range_list(0, count).count(level => jump_at(printed, numbers, level) == gain)
}

// Each of the first `count` numbers jumps by as much as one trade, and there are enough to go
// round.
pub spec fn are_single_trades(printed: Int, numbers: [Int], changes: [Change], count: Int) -> Bool {
  every level in 0..count {
    jump = jump_at(printed, numbers, level)
    jump != 0 and times_written(printed, numbers, level, jump) < times_gained(changes, jump)
  }
}

// Each of the first numbers is new, and is what the column held after that many changes.
pub spec fn were_held(printed: Int, numbers: [Int], changes: [Change], moments: [Size]) -> Bool {
  moments.size <= numbers.size and every level, moment in moments {
    (moments.get(level - 1) else 0) <= moment <= changes.size
      and numbers[level] == printed + total(changes[..moment])
      and jump_at(printed, numbers, level) != 0
  }
}

// If some of the first changes add up to `gain`, the fewest that do have gone.
spec fn took_shortest_run(free: [Change], left: [Change], gain: Int) -> Bool {
  taken = free.size - left.size
  every count in 0..=free.size {
    if total(free[..count]) == gain { 1 <= taken <= count and left == free[taken..] }
  }
}
