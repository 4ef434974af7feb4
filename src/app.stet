// The state of the editor, and what a clerk can do to it.
import ./listing { Listing, Record, Tab }
import ./store { Store }

pub data Search { typed: Text = "", selected_before: Record? }

pub data App {
  store: Store,
  tab: Tab = :segments,
  // There's one for each tab.
  listings: List<Listing>,
  search: Search? = none,
}

pub fn App.new(take store: Store) -> App {
  listings = Tab.all.map(tab => Listing.new(store.roads, tab))
  App { store, listings }
}

pub fn App.listing(self) -> edit Listing { @listings[Int(@tab)] }

pub fn App.selected(self) -> Record? { @listing().current() }

pub fn App.start_search(edit self) { @search = Search { selected_before: @selected() } }

pub fn App.search_for(edit self, typed: Str) {
  edit search = @search else return
  if typed == search.typed { return }
  search.typed = typed
  @listing().search(typed)
}

// Shows the whole list again, at the match that was chosen or else where it was before.
pub fn App.end_search(edit self, chosen: Record?) {
  search = @search.take() else return
  @listing().show(chosen else search.selected_before)
}
