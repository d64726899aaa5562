// The one store that this tab has, and when the tab has to look in it again.
import storage
import ./shelf { Shelf }
import ./shelf_store { ShelfStore }

var store = ShelfStore()

// Whether this tab has looked since it opened, and since it last heard that another had written.
var has_looked = false
live other_tabs = storage.watch(shelf_store.prefix, on.outside_change: @has_looked = false)

pub live should_load = not @has_looked or @store.can_list_more()
pub live is_refused = @store.is_refused()

// Returns the shelf, unless it's as this tab left it.
pub fn load() -> Shelf? {
  @has_looked = true
  @store.load()
}

pub fn save(shelf: Shelf) { @store.save(shelf) }
