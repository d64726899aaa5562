// Keeps the shelf in the browser, which other tabs share.
//
// Each drawing has a key of its own, so that damage to one can't spread. One that goes is blanked.
// The highest blank is left there, since it says which numbers have been used.
import page { StorageArea }
import ./drawing_text
import ./shelf { Drawing, Shelf, most_drawings }

// This area is the one that outlasts a crash of the browser.
const area = StorageArea.unsent
pub const prefix = "drawing/"

// A text that the browser hasn't taken yet, and the one that it's to replace.
data Write { over: Text?, text: Text }

// What one tab knows of the drawings, by their numbers. `stored` has the browser's texts as this
// tab last read or wrote them. `saved` says when each drawing among those had been changed, and
// `listed` says the same of those on the shelf. The two differ while the browser refuses a write.
pub type ShelfStore {
  stored: Map<Int, Text> = Map(),
  unwritten: Map<Int, Write> = Map(),
  saved: Map<Int, Int> = Map(),
  listed: Map<Int, Int> = Map(),
}

pub fn ShelfStore.new() -> ShelfStore { ShelfStore {} }

// A blank that replaces nothing only marks a number as used, so no drawing is at stake.
pub fn ShelfStore.is_refused(self) -> Bool {
  @unwritten.any((_, write) => write.text != "" or write.over is not none)
}

// The saved drawings that have been pushed off the shelf, with the oldest first.
fn ShelfStore.pushed_out(self) -> List<Int> {
  @saved.keys()
    .filter(number => not @listed.has(number) and not @unwritten.has(number))
    .sorted_by(number => @saved[number])
}

pub fn ShelfStore.can_list_more(self) -> Bool {
  @listed.size < most_drawings and not @pushed_out().is_empty()
}

// Returns the shelf, unless it's as this tab left it.
pub fn ShelfStore.load(edit self) -> Shelf? {
  var texts = Map<Int, Text>()
  for key in Storage.keys(area) {
    number = number_in(key) else continue
    texts[number] = Storage.get(area, key) else continue
  }

  if texts == @stored and not @can_list_more() { return none }
  @stored = texts
  @drop_overtaken_blanks()

  var drawings = texts.keys().filter_map(number => drawing_text.read(number, texts[number]))
  drawings.retain(drawing => not drawing.block.is_empty())
  @saved = changes_of(drawings)
  drawings.retain(drawing => not @unwritten.has(drawing.number))
  for number, write in @unwritten {
    if drawing_text.read(number, write.text) is some(drawing) { drawings.push(drawing) }
  }

  shelf = Shelf.of(drawings, last_number: (texts.keys() + @unwritten.keys()).max() else 0)
  @listed = changes_of(shelf.drawings)
  shelf
}

fn changes_of(drawings: [Drawing]) -> Map<Int, Int> {
  Map.of(drawings, drawing => (drawing.number, drawing.changed))
}

fn key_of(number: Int) -> Text { "{prefix}{number}" }

fn number_in(key: Str) -> Int? {
  number = try u32.of(try key.strip_prefix(prefix)?.to_int())
  if key == key_of(number) { Int(number) } else { none }
}

// Writes whatever has changed, and tries again with whatever has been refused.
pub fn ShelfStore.save(edit self, shelf: Shelf) {
  for drawing in shelf.drawings {
    if @listed.get(drawing.number) != drawing.changed {
      @plan(drawing.number, drawing_text.write(drawing))
    }
  }

  for number in @listed.keys() {
    if shelf.erased.has(number) { @plan(number, "") }
  }

  // What was pushed out before it could be written never will be.
  @listed = changes_of(shelf.drawings)
  @unwritten.retain((number, write) => write.text == "" or shelf.numbers().has(number))
  @drop_overtaken_blanks()

  // Whatever frees room comes before whatever needs it.
  for number in @unwritten.keys() {
    if @unwritten[number].text == "" { @try_erase(number) }
  }

  @clear_out()
  for number in shelf.numbers() {
    if not @unwritten.has(number) { continue }
    if @try_write(number) or @try_in_place_of_blank(number) { @clear_out() }
  }
}

fn ShelfStore.plan(edit self, number: Int, take text: Text) {
  over = if @unwritten.get(number) is some(earlier) { earlier.over } else { @stored.get(number) }
  @unwritten[number] = Write { over, text }
}

// What another tab has stored under a number isn't the drawing that was erased here.
fn ShelfStore.drop_overtaken_blanks(edit self) {
  @unwritten.retain((number, write) => write.text != "" or write.over == @stored.get(number))
}

// While a write waited, another tab may have taken its number. Then it's never made.
fn ShelfStore.try_write(edit self, number: Int) -> Bool {
  Write { over, text } = @unwritten[number]
  if not @replace(number, over, text) { return false }
  @unwritten.swap_remove(number)
  true
}

// A drawing with a higher number makes a blank needless, so it may have that room too. The blank is
// first written again, to be sure that it can be put back.
fn ShelfStore.try_in_place_of_blank(edit self, number: Int) -> Bool {
  blank =
    @stored.keys().first_where(other => other < number and @stored[other] == "") else return false
  if not (@replace(blank, "", "") and @remove(blank)) { return false }
  if @try_write(number) { return true }
  _ = @replace(blank, none, "")
  false
}

fn ShelfStore.replace(edit self, number: Int, over: Text?, text: Str) -> Bool {
  if not Storage.set_if_unchanged(area, key_of(number), over, text) { return false }
  @stored[number] = text
  if text == "" { @saved.swap_remove(number) } else { @saved[number] = @listed[number] }
  true
}

// A browser that won't even take a blank may still let the key go.
fn ShelfStore.try_erase(edit self, number: Int) {
  if @try_write(number) or Storage.get(area, key_of(number)) != @unwritten[number].over { return }
  if @remove(number) { @unwritten[number].over = none }
}

fn ShelfStore.remove(edit self, number: Int) -> Bool {
  if not Storage.set(area, key_of(number), none) { return false }
  @stored.swap_remove(number)
  @saved.swap_remove(number)
  true
}

// A drawing that has been pushed out only goes once ten others are really saved.
fn ShelfStore.clear_out(edit self) {
  pushed_out = @pushed_out()
  count = pushed_out.size + @listed.count((number, _) => @saved.has(number))
  for number in pushed_out[..max(count - most_drawings, 0)] {
    _ = @replace(number, @stored[number], "")
  }

  for number, text in copy @stored {
    if text == "" and @stored.any((other, _) => other > number) { _ = @remove(number) }
  }
}
