// Adds up a target's minutes over the whole flight, to show what each limit costs it. None of these
// is unbroken time.
import ./causes { Cause, Causes }
import ./minute { Minute }
import ./sphere { Direction }

// The minutes that break a limit, and those of them that break no other.
pub data Blocked { in_all: Size, alone: Size }

// `blocked` is in the order of `Cause.all`.
pub type Totals { pub readonly usable: Size, blocked: List<Blocked> }

pub fn Totals.new(minutes: [Minute], target: Direction) -> Totals {
  claim result.usable == minutes.count(minute => minute.is_usable(target))
  claim every cause: Cause {
    result.blocked_by(cause).in_all == minutes.count(minute => minute.causes(target).has(cause))
  }

  claim every cause: Cause {
    result.blocked_by(cause).alone
      == minutes.count(minute => minute.causes(target) == Causes.only(cause))
  }

  judged = minutes.map(minute => minute.causes(target))
  Totals {
    usable: judged.count(causes => causes.is_empty()),
    blocked: Cause.all.map(cause => Blocked {
      in_all: judged.count(causes => causes.has(cause)),
      alone: judged.count(causes => causes == Causes.only(cause)),
    }),
  }
}

pub fn Totals.blocked_by(self, cause: Cause) -> Blocked { @blocked[Int(cause)] }
