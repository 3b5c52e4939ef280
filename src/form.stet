// The filters as the user has typed them.
import time
import ./search { Filter }

pub data Form { name: Text = "", kind: Text? = none, faintest: Text = "", unbroken: Text = "" }

pub table Mistake | message: Str {
  faintest        | "Type a magnitude, such as 6.5, or leave that field empty."
  unbroken        | "Type a time, such as 90, 45m, 2h30 or 1d12h, or leave that field empty."
}

pub fn Form.filter(self) -> Filter {
  // Each field goes to its own filter, and one that's filled in is never ignored.
  claim if succeeds {
    result.words == search.name_words(@name) and result.kind == @kind
  }

  claim if succeeds {
    identical(
      result.faintest,
      if @faintest.is_blank() { none } else { @faintest.trim().to_float() },
    ) and (@faintest.is_blank() or result.faintest is not none)
  }

  claim if succeeds {
    if @unbroken.is_blank() {
      result.unbroken_minutes == 1
    } else {
      parse_minutes(@unbroken.trim()) == result.unbroken_minutes
    }
  }

  // It's refused only for a field that can't be read.
  claim if fails :faintest {
    not @faintest.is_blank() and @faintest.trim().to_float() is none
  }

  claim if fails :unbroken {
    not @unbroken.is_blank() and parse_minutes(@unbroken.trim()) is none
  }

  var filter = Filter { words: search.name_words(@name), kind: @kind }
  if not @faintest.is_blank() {
    filter.faintest = @faintest.trim().to_float() else fail Mistake.faintest
  }

  if not @unbroken.is_blank() {
    filter.unbroken_minutes = parse_minutes(@unbroken.trim()) else fail Mistake.unbroken
  }

  filter
}

// A part of a minute is rounded up, so that nobody is shown less time than they asked for.
fn parse_minutes(text: Str) -> Size? {
  var typed = text.lower_ascii()

  // A last number with no unit is minutes if it's alone or follows hours. In 1d12, it's unclear.
  is_bare = (try typed.bytes.last()).is_digit()
  if is_bare and (typed.has('h') or not typed.bytes.any(byte => byte.is_letter())) {
    typed.push('m')
  }

  duration = try time.parse_duration(typed)
  if duration < 0s { return none }
  Size.of(duration.micros().ceil_div(60_000_000))
}

// Moves through `kinds` and "any", in a ring.
pub fn Form.step_kind(edit self, kinds: [Text], step: Int) {
  current = kinds.find_where(kind => @kind == kind) else kinds.size
  @kind = kinds.get((current + step).floor_mod(kinds.size + 1))
}
