// The sum that's on the page.
import ./problem { Problem }
import ./work { Act, Work }

pub var work = Work(Problem { start: 342, away: 127 })

// What has just been done, for the page to animate and talk about.
pub var latest: Act? = none

pub fn perform(act: Act) {
  before = copy @work
  @work.apply(act)
  if @work != before { @latest = act }
}
