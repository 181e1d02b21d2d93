// The work on one sum, and the trouble that it has given.
import json { Json }
import ./slips { Slip }
import ./work { Work }

// This is kept apart from the work, since erasing and Undo don't take it back.
pub data Trouble { show_me_steps: Size = 0, slips: List<Slip> = [] }
pub Trouble is Json

pub fn Trouble.plus(self, more: Trouble) -> Trouble {
  claim result.show_me_steps == @show_me_steps + more.show_me_steps
  claim every slip: Slip {
    result.slips.has(slip) == (@slips.has(slip) or more.slips.has(slip))
  }

  Trouble {
    show_me_steps: @show_me_steps + more.show_me_steps,
    slips: Slip.all.filter(slip => @slips.has(slip) or more.slips.has(slip)),
  }
}

pub data Attempt { work: Work, trouble: Trouble = Trouble {} }

pub fn Attempt.is_started(self) -> Bool { not @work.is_fresh() or @trouble != Trouble {} }
