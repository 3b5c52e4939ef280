// The part of the flight that the list answers for.
import parallel
import ./survey { Survey }
import ./windows { Span }

// How many pairs of a target and a minute to judge while keys wait. Ten million take 10 to 30 ms
// on four cores. Each step also copies the windows found so far, so it grows with the catalog.
pub fn usual_step_work(survey: Survey) -> Size { 10_000_000 + 10 * survey.entries.size }

// `longest` has each target's longest window in the span, in the survey's order. For one that
// can't be seen then, it's empty, and lies at the span's start. It's filled in by steps, so that
// keys can be answered between them.
pub data Period { span: Span, longest: List<Span> }

pub fn Period.is_finished(self, survey: Survey) -> Bool { @longest.size == survey.entries.size }

pub spec fn Period.is_right_so_far(self, survey: Survey) -> Bool {
  @span.end <= survey.flight.minutes.size
    and @longest.size <= survey.entries.size
    and every at, window in @longest {
      windows.is_longest_in(survey.flight.minutes, survey.entries[at].direction, @span, window)
    }
}

pub spec fn Period.is_right_for(self, survey: Survey) -> Bool {
  @is_finished(survey) and @is_right_so_far(survey)
}

// Each target has the very window that was found for it as the files were loaded.
pub spec fn Period.is_whole_flight_of(self, survey: Survey) -> Bool {
  @span.start == 0
    and @span.end == survey.flight.minutes.size
    and @longest.size == survey.entries.size
    and every at, entry in survey.entries {
      @longest[at].length() == entry.longest.length()
        and (entry.longest.length() == 0 or @longest[at] == entry.longest)
    }
}

// Takes the search's first three steps at once, which finishes a quick one, such as four hours of
// 120,000 targets.
pub fn Period.new(survey: Survey, span: Span, step_work: Size) -> Period {
  require span.end <= survey.flight.minutes.size

  claim result.span == span and result.is_right_so_far(survey)
  claim if span.start == 0 and span.end == survey.flight.minutes.size {
    result.is_whole_flight_of(survey)
  }

  var period = Period { span, longest: [] }
  period.search_more(survey, 3 * step_work)
  period
}

// Searches the next targets on all cores, until over `step_work` minutes have been judged in all.
pub fn Period.search_more(edit self, survey: Survey, step_work: Size) {
  proved require @is_right_so_far(survey)

  claim @span == old @span and @is_right_so_far(survey)

  // Every step gets further, so a search comes to an end.
  claim @is_finished(survey) or @longest.size > old @longest.size

  var end: Size = @longest.size, work = 0
  while end < survey.entries.size and work <= step_work {
    // The whole flight takes no work, so one step finishes it.
    invariant if @span.start == 0 and @span.end == survey.flight.minutes.size { work == 0 }

    work += survey.entries[end].work_for(@span)
    end += 1
  }

  entries = survey.entries[@longest.size..end]
  found = parallel.map(entries, entry => entry.longest_in(survey.flight.minutes, @span))
  @longest += found
}
