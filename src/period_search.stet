// Finds each target's longest window in a period. That can take as long as loading, so it's done in
// steps, and keys are answered between them.
import parallel
import ./survey { Survey }
import ./windows { Span }

pub data PeriodSearch {
  period: Span,
  // How many pairs of a target and a minute each step judges.
  step_work: Size,
  // The longest window of each target that's been searched so far, in the survey's order. For one
  // that can't be seen in the period, it's empty, and lies at the period's start.
  longest: List<Span>,
}

pub fn PeriodSearch.is_finished(self, survey: Survey) -> Bool {
  @longest.size == survey.entries.size
}

pub spec fn PeriodSearch.is_right_so_far(self, survey: Survey) -> Bool {
  @period.end <= survey.flight.minutes.size
    and @longest.size <= survey.entries.size
    and every at, window in @longest {
      windows.is_longest_in(survey.flight.minutes, survey.entries[at].direction, @period, window)
    }
}

pub spec fn PeriodSearch.is_right_for(self, survey: Survey) -> Bool {
  @is_finished(survey) and @is_right_so_far(survey)
}

// Each target has the very window that was found for it as the files were loaded.
pub spec fn PeriodSearch.is_whole_flight_of(self, survey: Survey) -> Bool {
  @period.start == 0
    and @period.end == survey.flight.minutes.size
    and @longest.size == survey.entries.size
    and every at, entry in survey.entries {
      @longest[at].length() == entry.longest.length()
        and (entry.longest.length() == 0 or @longest[at] == entry.longest)
    }
}

// Ten million take 10 to 30 ms on four cores. Each step also copies the windows found so far, so it
// grows with the catalog.
fn usual_step_work(survey: Survey) -> Size { 10_000_000 + 10 * survey.entries.size }

// Takes the first three steps at once, which finishes a quick search, such as four hours of 120,000
// targets.
pub fn PeriodSearch.new(survey: Survey, period: Span, step_work: Size? = none) -> PeriodSearch {
  require period.end <= survey.flight.minutes.size

  claim result.period == period and result.is_right_so_far(survey)
  claim if period.start == 0 and period.end == survey.flight.minutes.size {
    result.is_whole_flight_of(survey)
  }

  var search = PeriodSearch {
    period,
    step_work: step_work else usual_step_work(survey),
    longest: [],
  }

  search.advance(survey, steps: 3)
  search
}

// Searches the next targets on all cores, until it has done over this many steps' work.
pub fn PeriodSearch.advance(edit self, survey: Survey, steps: Size = 1) {
  proved require @is_right_so_far(survey)

  claim @period == old @period and @is_right_so_far(survey)

  // Every step gets further, so a search comes to an end.
  claim @is_finished(survey) or @longest.size > old @longest.size

  var end: Size = @longest.size, work = 0
  while end < survey.entries.size and work <= steps * @step_work {
    // The whole flight takes no work, so one step finishes it.
    invariant if @period.start == 0 and @period.end == survey.flight.minutes.size { work == 0 }

    work += survey.entries[end].work_for(@period)
    end += 1
  }

  entries = survey.entries[@longest.size..end]
  found = parallel.map(entries, entry => entry.longest_in(survey.flight.minutes, @period))
  @longest += found
}
