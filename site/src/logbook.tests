fn label(key: Str) -> Label { Label { key, size: 0, written: 0.0 } }

fn entry(key: Str, ms: Int) -> Entry<Text> {
  at = Moment.checked_from_ms(ms) else panic("that's no time")
  record = Catch { species: :angel, units: 200, altitude: 80, at }
  Entry { label: label(key), contents: :whole(record, "picture") }
}

fn sprite(stroke: Int) -> SpriteId { SpriteId { visit: "today", stroke } }

const uncaught = sprite(99)

fn entries(count: Size) -> List<Entry<Text>> {
  List.filled_by(count, i => entry(sprite(i).new_key("random"), i))
}

const damaged: Entry<Text> = Entry { label: label(sprite(50).new_key("torn")), contents: :damaged }

test "a sprite with 179 units is too faint, and one with 180 is caught" {
  expect refusal(uncaught, 179, entries(0)) == :too_faint
  expect refusal(uncaught, 180, entries(0)) is none
}

test "the first reason that applies is the one that's given" {
  expect refusal(sprite(3), 0, entries(12)) == :already_caught
  expect refusal(uncaught, 0, entries(12)) == :too_faint
  expect refusal(uncaught, 360, entries(12)) == :full
  expect refusal(uncaught, 360, entries(11)) is none
}

test "a damaged catch takes no room and marks no kind, but isn't written over" {
  expect refusal(uncaught, 360, entries(11) + [damaged]) is none
  expect refusal(sprite(50), 360, [damaged]) == :already_caught
  expect Species.all.filter(species => has_species([damaged, entry("a", 0)], species)) == [:angel]
}

test "the newest comes first, even if its date is far off, and a tie loses neither" {
  mixed = [entry("a", 5), damaged, entry("b", 99_999_999_999_999), entry("c", 5), entry("d", -1)]
  expect newest_first(mixed).map(entry => entry.key()) == ["b", "c", "a", "d", damaged.key()]
}
