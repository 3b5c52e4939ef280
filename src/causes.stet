// Why a target can't be seen: a cause for each limit, and sets of them.

// Each limit, with what a minute that breaks it is called.
pub table Cause  | label: Str {
  too_low        | "too low"
  behind_balloon | "behind balloon"
  near_sun       | "near Sun"
  daylight       | "daylight"
  below_float    | "below float"
  unshaded       | "unshaded"
  near_moon      | "near Moon"
}

// The limits that a target breaks in one minute.
pub data Causes {
  too_low: Bool = false,
  behind_balloon: Bool = false,
  near_sun: Bool = false,
  daylight: Bool = false,
  below_float: Bool = false,
  unshaded: Bool = false,
  near_moon: Bool = false,
}

pub fn Causes.only(cause: Cause) -> Causes {
  match cause {
    :too_low => Causes { too_low: true }
    :behind_balloon => Causes { behind_balloon: true }
    :near_sun => Causes { near_sun: true }
    :daylight => Causes { daylight: true }
    :below_float => Causes { below_float: true }
    :unshaded => Causes { unshaded: true }
    :near_moon => Causes { near_moon: true }
  }
}

pub fn Causes.has(self, cause: Cause) -> Bool {
  match cause {
    :too_low => @too_low
    :behind_balloon => @behind_balloon
    :near_sun => @near_sun
    :daylight => @daylight
    :below_float => @below_float
    :unshaded => @unshaded
    :near_moon => @near_moon
  }
}

pub fn Causes.is_empty(self) -> Bool {
  not (@too_low
    or @behind_balloon
    or @near_sun
    or @daylight
    or @below_float
    or @unshaded
    or @near_moon)
}

pub fn Causes.union(self, other: Causes) -> Causes {
  Causes {
    too_low: @too_low or other.too_low,
    behind_balloon: @behind_balloon or other.behind_balloon,
    near_sun: @near_sun or other.near_sun,
    daylight: @daylight or other.daylight,
    below_float: @below_float or other.below_float,
    unshaded: @unshaded or other.unshaded,
    near_moon: @near_moon or other.near_moon,
  }
}
