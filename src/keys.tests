// The keys that the tests press, as a terminal sends them.

pub const up = "\x1b[A"
pub const down = "\x1b[B"
pub const right = "\x1b[C"
pub const left = "\x1b[D"
pub const home = "\x1b[H"
pub const page_up = "\x1b[5~"
pub const page_down = "\x1b[6~"
pub const tab = "\t"
pub const shift_tab = "\x1b[Z"
pub const backspace = "\x7f"
pub const escape = "\x1b"
pub const ctrl_o = "\x0f"
pub const ctrl_q = "\x11"
pub const ctrl_t = "\x14"

// The list's filters, in Tab's order. They're written out again here, so that the tests check the
// program's order.
pub table Filter | title: Str {
  name           | "Name"
  kind           | "Kind"
  faintest       | "Faintest mag"
  unbroken       | "Unbroken time"
  start          | "Period start"
  end            | "Period end"
}

// After the last filter, Tab goes round to the first.
pub fn tab_to(filter: Filter, from: Filter = :name) -> Text {
  tab.repeat((Int(filter) - Int(from)).floor_mod(Filter.all.size))
}

pub fn shift_tab_to(filter: Filter, from: Filter) -> Text {
  shift_tab.repeat((Int(from) - Int(filter)).floor_mod(Filter.all.size))
}

// Returns the keys that type in these filters. They start in Name, and end in the last that's
// given.
pub fn typing(
  name: Str = "",
  kind: Str? = none,
  faintest: Str? = none,
  unbroken: Str? = none,
  start: Str? = none,
  end: Str? = none,
) -> Text {
  var keys = "{name}", focus = Filter.name
  for (filter, typed) in [
    (Filter.kind, kind),
    (Filter.faintest, faintest),
    (Filter.unbroken, unbroken),
    (Filter.start, start),
    (Filter.end, end),
  ] {
    if typed is some(text) {
      keys.add(tab_to(filter, focus) + text)
      focus = filter
    }
  }

  keys
}

// Returns the keys that open the first target with this name, even if it's never visible.
pub fn opening(name: Str) -> Text { typing(name, unbroken: "0") + "\r" }

// Returns the keys that replace the text of a filter. They start and end in Name.
pub fn retyped(filter: Filter, text: Str) -> Text {
  tab_to(filter) + backspace.repeat(12) + text + tab_to(:name, from: filter)
}
