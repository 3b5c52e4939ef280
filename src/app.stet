// The state of the interface, and what the user can do to it. Nothing here draws or reads keys.
import ./detail { Detail }
import ./flight { Flight }
import ./form { Form }
import ./listing { Listing }
import ./period_search { PeriodSearch }
import ./search { Order }
import ./survey { Survey }
import ./windows { Span }

// The state is copied for every key, so what's large in it is Frozen.
pub type App {
  pub readonly survey: Frozen<Survey>,
  pub readonly kinds: Frozen<List<Text>>,
  pub readonly form: Form,
  pub readonly order: Order,
  // The search of the last period that could be read. It's kept, so that the other filters needn't
  // judge any minute again.
  pub readonly period_search: Frozen<PeriodSearch>,
  pub readonly listing: Listing,
  // A row of the list.
  pub selected: Size = 0,
  pub opened: Detail? = none,
  // The filter that had the focus when a target was last opened.
  pub opened_from: Text? = none,
  pub shows_limits: Bool = false,
}
  // 1. The search is of the period that's typed now. Its period is never an empty one.
  claim if typed_period(@form, @survey.flight) is some(period) { @period_search.period == period }
  claim if @survey.flight.minutes.size > 0 { @period_search.period.length() > 0 }

  // 2. Each window that the search has found is its target's longest in that period.
  claim @period_search.value.is_right_so_far(@survey.value)

  // 3. A search of the whole flight is finished, and has the windows that loading found.
  claim if @period_search.period == Span { start: 0, end: @survey.flight.minutes.size } {
    @period_search.value.is_whole_flight_of(@survey.value)
  }

  // 4. The list is made from that search, for the filters and the order that are set now.
  claim @listing == Listing(@survey.value, @period_search.value, @form, @order)

  // It follows from 1 and 3 that with no period, the windows are the whole flight's.
  claim if not @form.has_period() and @survey.flight.minutes.size > 0 {
    @period_search.value.is_whole_flight_of(@survey.value)
  }

  // It follows from 1, 2 and 4 that no target is listed from an earlier or unfinished search.
  claim if not @listing.listed().is_empty() {
    typed_period(@form, @survey.flight) == @period_search.period
      and @period_search.value.is_right_for(@survey.value)
  }

// A test can give a small `step_work`, to make a search take many steps.
pub fn App.new(take survey: Survey, step_work: Size? = none) -> App {
  claim identical(result.survey.value, survey)

  kinds = Set.of(survey.entries.map(entry => entry.target.kind)).keys().sorted()
  (form, order) = (Form {}, Order.longest)
  searched = PeriodSearch(survey, Span { start: 0, end: survey.flight.minutes.size }, step_work)
  listing = Listing(survey, searched, form, order)
  App {
    survey: Frozen.of(survey),
    kinds: Frozen.of(kinds),
    form,
    order,
    period_search: Frozen.of(searched),
    listing,
  }
}

pub fn App.set_form(edit self, take form: Form) {
  claim @form == form and @order == old @order

  // An opened target's windows, gaps and totals come from the survey alone.
  claim identical(@survey, old @survey) and identical(@opened, old @opened)

  if form == @form { return }
  @form = form
  if typed_period(@form, @survey.flight) is some(period) and period != @period_search.period {
    @period_search = Frozen.of(PeriodSearch(@survey.value, period, @period_search.step_work))
  }

  (@listing, @selected) = (Listing(@survey.value, @period_search.value, @form, @order), 0)
}

pub fn App.continue_search(edit self) {
  claim @form == old @form and @order == old @order

  @period_search.edit_value(searched => searched.advance(@survey.value))
  @listing = Listing(@survey.value, @period_search.value, @form, @order)
}

pub fn App.next_order(edit self) {
  claim @form == old @form

  @order = Order.all[(Int(@order) + 1) % Order.all.size]
  (@listing, @selected) = (Listing(@survey.value, @period_search.value, @form, @order), 0)
}

pub fn App.open_selected(edit self) {
  // The target that's opened is the one in the selected row.
  claim if (old @listing).listed().get(old @selected) is some(at) {
    @opened is some(detail) and detail.target == at and identical(detail.survey, @survey)
  }

  // It opens at the window that's listed, or else where the period starts.
  claim if (old @listing).listed().get(old @selected) is some(at) {
    @opened is some(detail) and detail.is_at(@period_search.longest[at])
  }

  // Its calibration stars are for the list's period, and each that it opens with can be used then.
  claim if (old @listing).listed().get(old @selected) is not none {
    @opened is some(detail)
      and detail.period == @period_search.period
      and every star in detail.calibrators.value {
        @period_search.period.start <= star.shared.start
          and star.shared.end <= @period_search.period.end
      }
  }

  at = @listing.listed().get(@selected) else return
  @opened = Detail(@survey, at, @period_search.period, @period_search.longest[at])
}

fn typed_period(form: Form, flight: Flight) -> Span? {
  form.period(flight) catch _ { none }
}
