// What only the proofs of matching.stet need.
part of matching

// The changes that have been used are the first ones, and none was made after this moment.
spec fn is_used_up_to(changes: [Change], free: [Change], moment: Int) -> Bool {
  used = changes.size - free.size
  0 <= used <= moment and free == changes[used..]
}

// The changes up to a number's moment explain it, so the shortest run that does goes no further.
proof fn a_run_ends_in_time(
  changes: [Change],
  free: [Change],
  left: [Change],
  moment: Int,
  gain: Int,
) {
  require moment <= changes.size and is_used_up_to(changes, free, moment)
  require total(changes[..moment]) - gain + total(free) == total(changes)
  require took_shortest_run(free, left, gain)
  claim left.size < free.size and is_used_up_to(changes, left, moment)

  used = changes.size - free.size
  prove changes[..moment] == changes[..used] + free[..moment - used]
}
