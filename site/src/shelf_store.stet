// Keeps the shelf in the browser, which other tabs share.
//
// Each drawing has a key of its own, so that damage to one can't spread. One that goes is blanked.
// The highest blank is left there, since it says which numbers have been used.
import page { StorageArea }
import ./drawing_text
import ./shelf { Drawing, Shelf, most_drawings }

// This area is the one that outlasts a crash of the browser.
const area = StorageArea.unsent
pub const prefix = "drawing/"

fn key_of(number: Int) -> Text { "{prefix}{number}" }

fn number_in(key: Str) -> Int? {
  number = try u32.of(try key.strip_prefix(prefix)?.to_int())
  if key == key_of(number) { Int(number) } else { none }
}

// What's under one drawing's key. `changed` is that of the drawing in the text.
type Content = nothing | blank | drawing(text: Text, changed: Int) | damaged(text: Text)

const blank_text = ""

fn Content.text(self) -> Str? {
  match self {
    :nothing => none
    :blank => blank_text
    :drawing(text, _) | :damaged(text) => text
  }
}

// What a stored text is, along with the drawing in it, if it has one.
fn Content.read(number: Int, text: Str) -> (Content, Drawing?) {
  if text == blank_text { return (:blank, none) }
  if drawing_text.read(number, text) is some(drawing) and not drawing.block.is_empty() {
    return (:drawing(text, drawing.changed), drawing)
  }

  (:damaged(text), none)
}

// A drawing or a blank that the browser hasn't taken yet, and what it's to replace. One that began
// to wait later has a greater `turn`.
data Write { content: Content, over: Content, turn: Int }

// All that a tab knows of the drawing with one number.
data Slot {
  // What the browser had when this tab last read or wrote it.
  stored: Content = :nothing,
  waiting: Write? = none,
  // If it's on the shelf, this is when it had been changed there.
  listed: Int? = none,
}

// When the drawing that's really saved had been changed, if there is one.
fn Slot.saved(self) -> Int? {
  if @stored is :drawing(_, changed) { changed } else { none }
}

fn Slot.is_being_erased(self) -> Bool { @waiting?.content is some(:blank) }

// It's still saved, but newer drawings have taken its place on the shelf.
fn Slot.is_pushed_out(self) -> Bool {
  @saved() is not none and @listed is none and @waiting is none
}

// A blank that replaces nothing only marks a number as used, so no drawing is at stake.
fn Slot.is_refused(self) -> Bool {
  @waiting is some(write) and (write.content != :blank or write.over != :nothing)
}

fn Slot.plan(edit self, take content: Content, turn: Int) {
  @waiting = Write { content, over: @waiting?.over else @stored, turn: @waiting?.turn else turn }
}

// What another tab has stored under a number isn't the drawing that was erased here.
fn Slot.drop_overtaken_erasure(edit self) {
  if @is_being_erased() and @waiting?.over != @stored { @waiting = none }
}

// What one tab knows of the drawings, by their numbers. Each save is a turn.
pub type ShelfStore { slots: Map<Int, Slot> = Map(), turn: Int = 0 }

pub fn ShelfStore.new() -> ShelfStore { ShelfStore {} }

pub fn ShelfStore.is_refused(self) -> Bool { @slots.any((_, slot) => slot.is_refused()) }

// Whether a place on the shelf has come free for a drawing that was pushed out.
pub fn ShelfStore.can_list_more(self) -> Bool {
  @slots.count((_, slot) => slot.listed is not none) < most_drawings
    and @slots.any((_, slot) => slot.is_pushed_out())
}

fn ShelfStore.numbers_where(self, is_wanted: fn(Slot) -> Bool) -> List<Int> {
  @slots.keys().filter(number => is_wanted(@slots[number]))
}

// Returns the shelf, unless it's as this tab left it.
pub fn ShelfStore.load(edit self) -> Shelf? {
  texts = stored_texts()
  if @knows(texts) and not @can_list_more() { return none }

  // A write that's waiting here stands in for whatever the browser has.
  var drawings = @take_in(texts)
  drawings.retain(drawing => @slots[drawing.number].waiting is none)
  for number, slot in @slots {
    if slot.waiting?.content is some(:drawing(text, _)) {
      drawings.push(drawing_text.read(number, text) else panic("a drawing doesn't read back"))
    }
  }

  used = @numbers_where(slot => slot.stored != :nothing or slot.waiting is not none)
  shelf = Shelf.of(drawings, last_number: used.max() else 0)
  for drawing in shelf.drawings { @slots[drawing.number].listed = drawing.changed }
  shelf
}

fn stored_texts() -> Map<Int, Text> {
  var texts = Map<Int, Text>()
  for key in Storage.keys(area) {
    number = number_in(key) else continue
    texts[number] = Storage.get(area, key) else continue
  }

  texts
}

fn ShelfStore.knows(self, texts: Map<Int, Text>) -> Bool {
  texts.all((number, _) => @slots.has(number))
    and @slots.all((number, slot) => slot.stored.text() == texts.get(number))
}

// Starts over from these texts and the writes that are waiting. Returns the drawings in the texts.
fn ShelfStore.take_in(edit self, texts: Map<Int, Text>) -> List<Drawing> {
  before = replace(edit @slots, Map())
  var drawings = List<Drawing>()
  for number, text in texts {
    (stored, found) = Content.read(number, text)
    @slots[number] = Slot { stored }
    if found is some(drawing) { drawings.push(drawing) }
  }

  for number, earlier in before {
    write = earlier.waiting else continue
    edit slot = @slots.get_or_insert(number, Slot {})
    slot.waiting = write
    slot.drop_overtaken_erasure()
  }

  drawings
}

// Writes whatever has changed, and tries again with whatever has been refused.
pub fn ShelfStore.save(edit self, shelf: Shelf) {
  @turn += 1
  @plan_drawings(shelf)
  @plan_departures(shelf)

  // Whatever frees room comes before whatever needs it.
  @write_erasures()
  @clear_out()
  @write_drawings(shelf)
}

fn ShelfStore.plan_drawings(edit self, shelf: Shelf) {
  for drawing in shelf.drawings {
    edit slot = @slots.get_or_insert(drawing.number, Slot {})
    if slot.listed == drawing.changed { continue }
    slot.plan(:drawing(drawing_text.write(drawing), drawing.changed), @turn)
    slot.listed = drawing.changed
  }
}

// A drawing that was erased is to be blanked. One that was pushed out before it could be written
// never will be.
fn ShelfStore.plan_departures(edit self, shelf: Shelf) {
  on_shelf = shelf.numbers()
  for number, edit slot in @slots {
    if on_shelf.has(number) { continue }
    if slot.listed.take() is not none and shelf.erased.has(number) { slot.plan(:blank, @turn) }
    if slot.is_being_erased() { slot.drop_overtaken_erasure() } else { slot.waiting = none }
  }
}

fn ShelfStore.write_of(self, number: Int) -> Write {
  @slots[number].waiting else panic("no write is waiting")
}

fn ShelfStore.write_erasures(edit self) {
  erased = @numbers_where(slot => slot.is_being_erased())
  for number in erased.sorted_by(number => @write_of(number).turn) {
    if @try_write(number) { continue }

    // A browser that won't even take a blank may still let the key go.
    write = @write_of(number)
    if Storage.get(area, key_of(number)) == write.over.text() and @remove(number) {
      @slots[number].waiting = Write { ..write, over: :nothing }
    }
  }
}

fn ShelfStore.write_drawings(edit self, shelf: Shelf) {
  for number in shelf.numbers() {
    if @slots[number].waiting is none { continue }
    if @try_write(number) or @try_in_place_of_blank(number) { @clear_out() }
  }
}

// While a write waited, another tab may have taken its number. Then it's never made.
fn ShelfStore.try_write(edit self, number: Int) -> Bool {
  Write { content, over, .. } = @write_of(number)
  if not @replace(number, over, content) { return false }
  @slots[number].waiting = none
  true
}

// A drawing with a higher number makes a blank needless, so it may have that room too. The blank is
// first written again, to be sure that it can be put back.
fn ShelfStore.try_in_place_of_blank(edit self, number: Int) -> Bool {
  blank = @blanks_below(number).first() else return false
  if not (@replace(blank, :blank, :blank) and @remove(blank)) { return false }
  if @try_write(number) { return true }
  _ = @replace(blank, :nothing, :blank)
  false
}

fn ShelfStore.blanks_below(self, number: Int) -> List<Int> {
  @numbers_where(slot => slot.stored == :blank).filter(other => other < number)
}

// A drawing that has been pushed out only goes once ten others are really saved, with the oldest
// first. Then every blank goes that a higher key makes needless.
fn ShelfStore.clear_out(edit self) {
  pushed_out = @numbers_where(slot => slot.is_pushed_out())
    .sorted_by(number => @slots[number].saved() else panic("it isn't saved"))
  saved_and_listed = @slots.count((_, slot) => slot.saved() is not none and slot.listed is not none)
  for number in pushed_out[..max(pushed_out.size + saved_and_listed - most_drawings, 0)] {
    _ = @replace(number, @slots[number].stored, :blank)
  }

  highest = @numbers_where(slot => slot.stored != :nothing).max() else return
  for number in @blanks_below(highest) { _ = @remove(number) }
}

// These two are all that change the browser's storage. Each returns false if that's refused.
fn ShelfStore.replace(edit self, number: Int, over: Content, content: Content) -> Bool {
  text = content.text() else panic("there's nothing to write")
  if not Storage.set_if_unchanged(area, key_of(number), over.text(), text) { return false }
  @slots[number].stored = content
  true
}

fn ShelfStore.remove(edit self, number: Int) -> Bool {
  if not Storage.set(area, key_of(number), none) { return false }
  @slots[number].stored = :nothing
  true
}
