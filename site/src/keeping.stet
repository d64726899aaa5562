// This tab's keeper, and the news of what other tabs have stored.
import storage
import ./keeper { Keeper }
import ./shelf { Shelf }

var kept = Keeper()

pub var may_have_changed = true
live other_tabs = storage.watch(keeper.prefix, on.outside_change: @may_have_changed = true)

pub live is_refused = @kept.is_refused()

// Returns the shelf, unless it's as this page left it.
pub fn load() -> Shelf? {
  @may_have_changed = false
  @kept.load()
}

pub fn save(shelf: Shelf) {
  @kept.save(shelf)
  if @kept.can_list_more() { @may_have_changed = true }
}
