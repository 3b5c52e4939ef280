// Narrows a survey to the targets that the user asked for.
import unicode
import ./period_search { PeriodSearch }
import ./survey { Entry, Survey }
import ./windows

pub data Filter {
  // Each of these has to be somewhere in the name. `name_words` makes them.
  words: List<Text> = [],
  kind: Text? = none,
  faintest: F64? = none,
  // With 0, even a target that can't be seen in the period passes.
  unbroken_minutes: Size = 1,
}

pub fn name_words(typed: Str) -> List<Text> {
  unicode.words(typed).map(word => survey.search_key(word))
}

pub type Order = longest | brightest | name

// Returns whether the target passes every filter but the one on time.
pub fn Filter.describes(self, entry: Entry) -> Bool {
  claim result
    == (@words.all(word => entry.search_key.contains(word))
      and (@kind is none or @kind == entry.target.kind)
      and if @faintest is some(limit) { entry.target.magnitude is some(value) and value <= limit })

  if @kind is some(kind) and kind != entry.target.kind { return false }
  if @faintest is some(limit) {
    magnitude = entry.target.magnitude else return false
    if not (magnitude <= limit) { return false }
  }

  @words.all(word => entry.search_key.contains(word))
}

// Returns the positions in the survey of the targets that pass the filter in the period that was
// searched.
pub fn matches(survey: Survey, searched: PeriodSearch, filter: Filter, order: Order) -> List<Size> {
  proved require searched.is_right_for(survey)

  // Each target that's listed fits the description, and has one window in the period that's long
  // enough.
  claim every at in result {
    at < survey.entries.size
      and filter.describes(survey.entries[at])
      and has_window_of(survey, searched, at, filter.unbroken_minutes)
  }

  // A target that fits is left out only if every one of its windows in the period is too short.
  claim every at, entry in survey.entries {
    if filter.describes(entry) and not result.has(at) {
      windows.has_no_longer_window(
        survey.flight.minutes,
        entry.direction,
        searched.period.start,
        searched.period.end,
        filter.unbroken_minutes - 1,
      )
    }
  }

  // No target is listed twice.
  claim result.all_distinct(at => at)

  entries = survey.entries
  var found = List<Size>()
  for at, entry in entries {
    invariant found.all_distinct(listed => listed) and every listed in found { listed < at }

    if searched.longest[at].length() >= filter.unbroken_minutes and filter.describes(entry) {
      found.push(at)
    }
  }

  match order {
    :longest => found.sort_by_int(at => -searched.longest[at].length())
    :brightest => found.sort_by(at => entries[at].target.magnitude else F64.infinity())
    :name => found.sort_by(at => entries[at].search_key[..])
  }

  found
}

spec fn has_window_of(survey: Survey, searched: PeriodSearch, at: Int, minutes: Int) -> Bool {
  window = searched.longest[at]
  window.length() >= minutes
    and searched.period.start <= window.start
    and window.end <= searched.period.end
    and windows.is_unbroken(
      survey.flight.minutes,
      survey.entries[at].direction,
      window.start,
      window.end,
    )
}
