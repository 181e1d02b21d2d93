// The address says which sum or set is open, so that a teacher can link to one.
part of session

live linked = Problem.from_slug(router.query("sum") else "")
pub live set = PracticeSet.from_slug(router.query("set") else "")

live problem = if @set is some(set) {
  open_sum(set)
} else {
  @linked else Lesson.one_trade.example()
}

pub live is_link_damaged = (router.query("sum") is not none and @linked is none)
  or (router.query("set") is not none and @set is none)

fn open_sum(set: PracticeSet) -> Problem {
  if @linked is some(sum) and set.sums.has(sum) { return sum }
  kept = set.sums.map(sum => @saved.value.attempt_at(sum))
  set.sums[progress.next_unfinished(kept, 0) else 0]
}

// Otherwise the page would move on as soon as the sum was done.
task put_sum_in_address {
  restart on @set, @linked

  if @set is some(set) and @linked != @problem { router.replace(address_in(set, @problem)) }
}

task protect_set {
  restart on @set

  opened = copy @set else return
  @saved.change(it => it.open_set(opened))
}

task follow_address {
  restart on @problem

  tell_typing(:leave_sum)
  take_up(@saved.value.attempt_at(@problem))
  @wants_hints = false
}

// Opens a sum by itself, outside any set.
pub fn go_to(next: Problem) { router.push("?sum={next.slug()}") }

// Opens another sum of the set.
pub fn pick(sum: Problem) {
  if @set is some(set) and sum != @problem { router.push(address_in(set, sum)) }
}

fn address_in(set: PracticeSet, sum: Problem) -> Href { "?set={set.slug()}&sum={sum.slug()}" }

pub fn link() -> Text { "{page_address()}?sum={@problem.slug()}" }

pub fn set_link(set: PracticeSet) -> Text { "{page_address()}?set={set.slug()}" }

fn page_address() -> Text { "{window.location.origin}{window.location.pathname}" }
