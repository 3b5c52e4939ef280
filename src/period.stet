// The part of the flight that the list answers for.
import parallel
import ./survey { Survey }
import ./windows { Span }

// `longest` has each target's longest window in the span, in the survey's order. For one that
// can't be seen then, it's empty, and lies at the span's start.
pub data Period { span: Span, longest: List<Span> }

pub spec fn Period.is_right_for(self, survey: Survey) -> Bool {
  @span.end <= survey.flight.minutes.size
    and @longest.size == survey.entries.size
    and every at, entry in survey.entries {
      windows.is_longest_in(survey.flight.minutes, entry.direction, @span, @longest[at])
    }
}

// Each target has the very window that was found for it as the files were loaded.
pub spec fn Period.is_whole_flight_of(self, survey: Survey) -> Bool {
  @span.start == 0
    and @span.end == survey.flight.minutes.size
    and @longest.size == survey.entries.size
    and every at, entry in survey.entries {
      @longest[at].length() == entry.longest.length()
        and (entry.longest.length() == 0 or @longest[at] == entry.longest)
    }
}

// This may judge every target in every minute of the span, so it's done on all cores.
pub fn Period.new(survey: Survey, span: Span) -> Period {
  require span.end <= survey.flight.minutes.size

  claim result.span == span and result.is_right_for(survey)
  claim if span.start == 0 and span.end == survey.flight.minutes.size {
    result.is_whole_flight_of(survey)
  }

  longest = parallel.map(survey.entries, entry => entry.longest_in(survey.flight.minutes, span))
  Period { span, longest }
}
