fn entry(key: Str, ms: Int) -> Entry {
  at = Moment.checked_from_ms(ms) else panic("that's no time")
  Entry { key, record: Catch { kind: :angel, units: 200, altitude: 80, at } }
}

fn entries(count: Size) -> List<Entry> { List.filled_by(count, i => entry("{i}", i)) }

const damaged = Entry { key: "torn", record: none }

test "a sprite with 179 units is too faint, and one with 180 is caught" {
  expect refusal("new", 179, []) == :too_faint
  expect refusal("new", 180, []) is none
}

test "the first reason that applies is the one that's given" {
  expect refusal("3", 0, entries(12)) == :already_caught
  expect refusal("new", 0, entries(12)) == :too_faint
  expect refusal("new", 360, entries(12)) == :full
  expect refusal("new", 360, entries(11)) is none
}

test "a damaged catch takes no room and marks no kind, but isn't written over" {
  expect refusal("new", 360, entries(11) + [damaged]) is none
  expect refusal("torn", 360, [damaged]) == :already_caught
  expect Species.all.filter(species => has_kind([damaged, entry("a", 0)], species)) == [:angel]
}

test "the newest comes first, even if its date is far off, and a tie loses neither" {
  mixed = [entry("a", 5), damaged, entry("b", 99_999_999_999_999), entry("c", 5), entry("d", -1)]
  expect newest_first(mixed).map(entry => entry.key) == ["b", "c", "a", "d", "torn"]
}
