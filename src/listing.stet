// What the list has to show for the filters that are typed: its targets, or why it has none yet.
import ./form { Form, Mistake }
import ./period_search { PeriodSearch }
import ./search { Order }
import ./survey { Survey }

pub type Listing =
  | found(Found)
  // The first filter that can't be read.
  | mistaken(Mistake)
  // The period hasn't been searched for every target yet. That goes on even if another filter can't
  // be read.
  | searching(Mistake?)

pub data Found {
  // Positions in the survey.
  listed: Frozen<List<Size>>,
  // How many more targets would be listed if no time were asked for.
  short_of_time: Int,
}

pub fn Listing.new(survey: Survey, searched: PeriodSearch, form: Form, order: Order) -> Listing {
  proved require searched.is_right_so_far(survey)

  spec is_period_read = form.period(survey.flight) returns _

  // A search goes on for as long as its period can be read, until it's finished.
  claim (result is :searching(_)) == (is_period_read and not searched.is_finished(survey))

  // All that `search.matches` claims is true of the list.
  claim if form.filter() returns filter and is_period_read {
    result.mistake() is none
      and if searched.is_finished(survey) {
        result.listed() == search.matches(survey, searched, filter, order)
      }
  }

  // A filter that can't be read lists nothing, and says so.
  claim if form.filter() fails mistake {
    result.mistake() == mistake and result.listed().is_empty()
  }

  claim if form.filter() returns _ and form.period(survey.flight) fails mistake {
    result.mistake() == mistake and result.listed().is_empty()
  }

  // The period's fields come last in Tab's order, so a mistake in another filter comes first.
  _ = form.period(survey.flight) catch mistake {
    return :mistaken(filter_mistake(form) else mistake)
  }

  if not searched.is_finished(survey) { return :searching(filter_mistake(form)) }
  filter = form.filter() catch mistake { return :mistaken(mistake) }

  listed = search.matches(survey, searched, filter, order)
  short_of_time = survey.entries.count(entry => filter.describes(entry)) - listed.size
  :found(Found { listed: Frozen.of(listed), short_of_time })
}

fn filter_mistake(form: Form) -> Mistake? {
  _ = form.filter() catch mistake { return mistake }
  none
}

// Returns the targets' positions in the survey.
pub fn Listing.listed(self) -> [Size] {
  if self is :found(found) { found.listed.value } else { [] }
}

pub fn Listing.short_of_time(self) -> Int {
  if self is :found(found) { found.short_of_time } else { 0 }
}

pub fn Listing.mistake(self) -> Mistake? {
  match self {
    :found(_) => none
    :mistaken(mistake) => mistake
    :searching(mistake) => mistake
  }
}
