// The state of the interface, and what the user can do to it. Nothing here draws or reads keys.
import ./detail { Detail }
import ./form { Form, Mistake }
import ./search { Order }
import ./survey { Survey }

// What a search found.
pub data Listing {
  // Positions in the survey. Nothing is listed while the form has a mistake.
  listed: Frozen<List<Size>> = Frozen.of([]),
  // How many more targets would be listed if no time were asked for.
  short_of_time: Int = 0,
  mistake: Mistake? = none,
}

// The state is copied for every key, so what's large in it is Frozen.
pub type App {
  pub readonly survey: Frozen<Survey>,
  pub readonly kinds: Frozen<List<Text>>,
  pub readonly form: Form,
  pub readonly order: Order,
  pub readonly listing: Listing,
  // A row of the list.
  pub selected: Size = 0,
  pub opened: Detail? = none,
  // The filter that had the focus when a target was last opened.
  pub opened_from: Text? = none,
  pub shows_limits: Bool = false,
}
  // The list is the search for what's typed now, in the order that's chosen now.
  claim @listing == listing_for(@survey.value, @form, @order)

pub fn App.new(take survey: Survey) -> App {
  claim identical(result.survey.value, survey)

  kinds = Set.of(survey.entries.map(entry => entry.target.kind)).keys().sorted()
  (form, order) = (Form {}, Order.longest)
  listing = listing_for(survey, form, order)
  App { survey: Frozen.of(survey), kinds: Frozen.of(kinds), form, order, listing }
}

pub fn App.set_form(edit self, take form: Form) {
  claim @form == form and @order == old @order

  if form == @form { return }
  @form = form
  (@listing, @selected) = (listing_for(@survey.value, @form, @order), 0)
}

pub fn App.next_order(edit self) {
  claim @form == old @form

  @order = Order.all[(Int(@order) + 1) % Order.all.size]
  (@listing, @selected) = (listing_for(@survey.value, @form, @order), 0)
}

pub fn App.open_selected(edit self) {
  // The target that's opened is the one in the selected row.
  claim if (old @listing.listed.value).get(old @selected) is some(at) {
    @opened is some(detail) and detail.target == at and identical(detail.survey, @survey)
  }

  at = @listing.listed.value.get(@selected) else return
  @opened = Detail(@survey, at)
}

fn listing_for(survey: Survey, form: Form, order: Order) -> Listing {
  // All that `search.matches` claims is true of the list.
  claim if form.filter() returns filter {
    result.mistake is none and result.listed.value == search.matches(survey, filter, order)
  }

  // A filter that can't be read lists nothing, and says so.
  claim if form.filter() fails mistake {
    result.mistake == mistake and result.listed.value.is_empty()
  }

  filter = form.filter() catch mistake { return Listing { mistake } }
  listed = search.matches(survey, filter, order)
  short_of_time = survey.entries.count(entry => filter.describes(entry)) - listed.size
  Listing { listed: Frozen.of(listed), short_of_time }
}
