// The state of the interface, and what the user can do to it. Nothing here draws or reads keys.
import ./detail { Detail }
import ./form { Form, Mistake }
import ./search { Order }
import ./survey { Survey }

// The state is copied for every key, so what's large in it is Frozen.
pub type App {
  pub readonly survey: Frozen<Survey>,
  pub readonly kinds: Frozen<List<Text>>,
  pub readonly form: Form = Form {},
  pub readonly order: Order = :longest,
  pub readonly mistake: Mistake? = none,
  // Positions in the survey. Nothing is listed while the form has a mistake.
  pub readonly listed: Frozen<List<Size>> = Frozen.of([]),
  // How many more targets would be listed if no time were asked for.
  pub readonly short_of_time: Int = 0,
  // A row of `listed`.
  pub selected: Size = 0,
  pub opened: Detail? = none,
}

pub fn App.new(take survey: Survey) -> App {
  kinds = Set.of(survey.entries.map(entry => entry.target.kind)).keys().sorted()
  var app = App { survey: Frozen.of(survey), kinds: Frozen.of(kinds) }
  app.search_again()
  app
}

pub fn App.set_form(edit self, take form: Form) {
  if form == @form { return }
  @form = form
  @search_again()
}

pub fn App.next_order(edit self) {
  @order = Order.all[(Int(@order) + 1) % Order.all.size]
  @search_again()
}

pub fn App.open_selected(edit self) {
  at = @listed.value.get(@selected) else return
  @opened = Detail(@survey, at)
}

fn App.search_again(edit self) {
  @selected = 0
  filter = @form.filter() catch mistake {
    (@mistake, @listed, @short_of_time) = (mistake, Frozen.of([]), 0)
    return
  }

  @mistake = none
  @listed = Frozen.of(search.matches(@survey.value, filter, @order))
  @short_of_time = @survey.entries.count(entry => filter.describes(entry)) - @listed.value.size
}
