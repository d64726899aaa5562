// Keeps the shelf in the browser, which other tabs share.
//
// Each drawing has a key of its own, so that damage to one can't spread. One that leaves the shelf
// is blanked. The highest key is never removed, since it says which numbers have been used.
import page { StorageArea }
import ./drawing_text
import ./shelf { Shelf }

// This area is the one that outlasts a crash of the browser.
const area = StorageArea.unsent
pub const prefix = "drawing/"

// A text that the browser hasn't taken yet, and the one that it's to replace.
data Write { over: Text?, text: Text }

// What one tab knows of the drawings, by their numbers. `stored` has the browser's texts as this
// tab last read or wrote them, and `changes` says when each drawing had been changed, as of the
// last load or save.
pub type Keeper {
  stored: Map<Int, Text> = Map(),
  unwritten: Map<Int, Write> = Map(),
  changes: Map<Int, Int> = Map(),
}

pub fn Keeper.new() -> Keeper { Keeper {} }

pub fn Keeper.is_refused(self) -> Bool { not @unwritten.is_empty() }

// Returns the shelf, unless it's as this page left it.
pub fn Keeper.load(edit self) -> Shelf? {
  var texts = Map<Int, Text>()
  for key in Storage.keys(area) {
    number = number_in(key) else continue
    texts[number] = Storage.get(area, key) else continue
  }

  if texts == @stored { return none }
  @stored = texts
  for number, write in @unwritten { texts[number] = write.text }

  drawings = texts.keys().filter_map(number => drawing_text.read(number, texts[number]))
  @changes = Map.of(drawings, drawing => (drawing.number, drawing.changed))
  Shelf.of(drawings, last_number: texts.keys().max() else 0)
}

fn key_of(number: Int) -> Text { "{prefix}{number}" }

fn number_in(key: Str) -> Int? {
  number = try u32.of(try key.strip_prefix(prefix)?.to_int())
  if key == key_of(number) { Int(number) } else { none }
}

// Writes whatever has changed, and tries again with whatever has been refused.
pub fn Keeper.save(edit self, shelf: Shelf) {
  for drawing in shelf.drawings {
    if @changes.get(drawing.number) != drawing.changed {
      @plan(drawing.number, drawing_text.write(drawing))
    }
  }

  for number in @changes.keys() {
    if not shelf.numbers().has(number) { @plan(number, "") }
  }

  @changes = Map.of(shelf.drawings, drawing => (drawing.number, drawing.changed))

  // An old drawing doesn't make way for one that the browser has refused.
  for number in shelf.numbers() { @try_write(number) }
  if shelf.numbers().any(number => @unwritten.has(number)) { return }
  for number in @unwritten.keys() { @try_write(number) }
  @remove_blanks()
}

fn Keeper.plan(edit self, number: Int, take text: Text) {
  over = if @unwritten.get(number) is some(earlier) { earlier.over } else { @stored.get(number) }
  @unwritten[number] = Write { over, text }
}

// While a write waited, another tab may have taken its number. Then it's never made.
fn Keeper.try_write(edit self, number: Int) {
  Write { over, text } = @unwritten.get(number) else return
  if Storage.set_if_unchanged(area, key_of(number), over, text) {
    @stored[number] = text
    @unwritten.swap_remove(number)
  }
}

fn Keeper.remove_blanks(edit self) {
  for number, text in copy @stored {
    is_spent = text == "" and @stored.any((other, _) => other > number)
    if is_spent and Storage.set(area, key_of(number), none) { @stored.swap_remove(number) }
  }
}
