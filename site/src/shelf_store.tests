import page { Storage }
import ./block { Block }
import ./sketch { cell, sandstone }

// Storage with a quota, as a browser has. A write that needs no more room always succeeds,
// unless it `is_blocked`.
shared type Quota {
  texts: Map<Text, Text> = Map(),
  limit: Int = 1_000_000,
  is_blocked: Bool = false,
}

fn size_of(texts: Map<Text, Text>) -> Int { texts.map((key, text) => key.size + text.size).sum() }

fn put(edit texts: Map<Text, Text>, limit: Int, key: Str, text: Str) -> Bool {
  growth = text.size - (texts.get(key)?.size else -key.size)
  if growth > 0 and size_of(texts) + growth > limit { return false }
  texts[key] = text
  true
}

Quota is Storage {
  fn get(self, _area: StorageArea, key: Str) -> Text? { @texts.get(key) }

  fn set(edit self, _area: StorageArea, key: Str, value: Str?) -> Bool {
    if @is_blocked { return false }
    if value is some(text) { return put(edit @texts, @limit, key, text) }
    @texts.swap_remove(key)
    true
  }

  fn set_if_unchanged(edit self, _area: StorageArea, key: Str, was: Str?, value: Str) -> Bool {
    not @is_blocked and @texts.get(key) == was and put(edit @texts, @limit, key, value)
  }

  fn keys(self, _area: StorageArea) -> List<Text> { @texts.keys().sorted() }

  fn get_file(self, _key: Str) -> Storage.get_file { panic("drawings aren't files") }

  fn set_file(self, _key: Str, _file: File?) -> Bool { panic("drawings aren't files") }

  fn files(self, _prefix: Str) -> List<(Text, File)>? { panic("drawings aren't files") }
}

with Storage = Quota {}

// This is a little more than any drawing takes.
const drawing_size = 43_800

// What a stroke made of a drawing. Each is a pebble in a place of its own.
data Version { number: Int, block: Block, text: Text }

// `seen` has every version that the tab has listed.
data Tab { store: ShelfStore = ShelfStore(), shelf: Shelf = Shelf(), seen: Set<Int> = Set() }

fn Tab.look(edit self) {
  if @store.load() is some(shelf) { @shelf = shelf }
  for version in @listed() { @seen.add(version) }
}

fn Tab.listed(self) -> List<Int> {
  @shelf.drawings.map(
    drawing => (drawing.block.grains.find(16) else panic("no pebble")) - cell(1, 0)
  )
}

fn Tab.draw(edit self, number: Int?, edit versions: List<Version>) {
  block = sandstone([cell(1 + versions.size, 0)])
  kept = @shelf.keep(number, block) else panic("it isn't kept")
  versions.push(Version { number: kept, block, text: drawing_text.write(@shelf.drawings[0]) })
  @store.save(@shelf)
}

fn Tab.erase(edit self, number: Int) {
  _ = @shelf.keep(number, Block {})
  @store.save(@shelf)
}

fn saved(versions: [Version]) -> List<Int> {
  Storage.texts.values().filter_map(text => versions.find_where(version => version.text == text))
}

type Place = Int where 0 <= it <= 9
type Spare = Int where -1 <= it <= 2
type Deed = begin | change(Place) | erase(Place) | leave_room(drawings: Spare) | reload

test "a saved drawing goes only if it's erased or ten newer are saved, and then for good" (
  deeds: List<(Deed, Bool)>,
  has_ten: Bool,
  has_two_tabs: Bool,
) {
  set_time_limit(10m)
  var tabs = [Tab {}, Tab {}], versions = List<Version>(), erased = Set<Int>()
  for _ in 0..(if has_ten { 10 } else { 2 }) { tabs[0].draw(none, edit versions) }
  Storage.limit = size_of(Storage.texts) + 100

  for (deed, is_second) in [(Deed.begin, false)] + deeds.first_items(10) {
    before = saved(versions)
    edit tab = tabs[Int(has_two_tabs and is_second)]
    tab.look()
    numbers = tab.shelf.numbers()
    match deed {
      :begin => tab.draw(none, edit versions)
      :change(place) => tab.draw(numbers.get(place), edit versions)
      :erase(place) => {
        if numbers.is_empty() { continue }
        number = numbers[place % numbers.size]
        for version in tab.seen {
          if versions[version].number == number { erased.add(version) }
        }

        tab.erase(number)
      }
      :leave_room(drawings) => Storage.limit = size_of(Storage.texts) + drawings * drawing_size
      :reload => tab = Tab {}
    }

    tab.look()
    (now, listed) = (saved(versions), tab.listed())
    expect now.size <= 10 and not (now + listed).any(version => erased.has(version))
    for was in before {
      is_kept =
        now.any(version => version >= was and versions[version].number == versions[was].number)
      expect is_kept or erased.has(was) or now.count(version => version > was) == 10
    }

    // A saved drawing is only missing from a list that's full.
    expect listed.size == 10
      or now.all(version => tab.shelf.numbers().has(versions[version].number))

    unsaved = listed.filter(version => not now.has(version))
    expect tab.store.is_refused() == not unsaved.is_empty()
    if deed is :begin | :change(_) | :erase(_) and not has_two_tabs {
      expect unsaved.is_empty() or Storage.limit - size_of(Storage.texts) < drawing_size
    }
  }
}

test "a refused drawing that another tab's have pushed out is given up, and costs none of them" {
  var one = Tab {}, other = Tab {}, versions = List<Version>()
  Storage.limit = 0
  one.draw(none, edit versions)
  Storage.limit = 20 * drawing_size
  for _ in 0..11 { other.draw(none, edit versions) }

  one.look()
  one.draw(2, edit versions)
  expect not one.store.is_refused() and one.shelf.numbers() == [2, 11, 10, 9, 8, 7, 6, 5, 4, 3]
  expect saved(versions).sorted() == one.listed().sorted()
}

test "an erased drawing frees all of its room, and its number stays used if that isn't enough" {
  var tab = Tab {}, versions = List<Version>()
  tab.draw(none, edit versions)
  Storage.limit = 0
  tab.draw(none, edit versions)

  fits = each(true, false)
  Storage.limit = key_of(2).size + versions[1].text.size - Int(not fits)
  tab.erase(1)
  expect tab.store.is_refused() == not fits

  var reloaded = Tab {}
  reloaded.look()
  expect (reloaded.shelf.numbers().size, reloaded.shelf.last_number) == (Int(fits), 1 + Int(fits))
}

test "an erasure that had to wait comes before a later one, which may need its room" {
  var tab = Tab {}, versions = List<Version>()
  tab.draw(none, edit versions)
  (Storage.limit, Storage.is_blocked) = (size_of(Storage.texts), true)
  tab.erase(1)
  tab.draw(none, edit versions)
  Storage.is_blocked = false
  tab.erase(2)

  var reloaded = Tab {}
  reloaded.look()
  expect reloaded.shelf.numbers() == [] and reloaded.shelf.last_number == 2
}
