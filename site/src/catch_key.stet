// A catch's key, which is the name of its file in the browser. It says which sprite was caught, and
// ends with a random part, as in "catch/VISIT-STROKE-RANDOM".

pub const folder = "catch/"

// The strokes of every visit are numbered from 1, so it takes both to tell one sprite from another.
pub data SpriteId { visit: Text, stroke: Int }

// The random part has to be new each time, so that a deletion that comes late can't take a later
// catch of the same sprite.
pub fn SpriteId.new_key(self, random_part: Str) -> Text {
  claim @has_key(result)

  "{@prefix()}{random_part}"
}

// Whether this key is for a catch of this sprite.
pub fn SpriteId.has_key(self, key: Str) -> Bool { key.starts_with(@prefix()) }

// Without the last dash, the tenth sprite's key would pass for the first's.
fn SpriteId.prefix(self) -> Text { "{folder}{@visit}-{@stroke}-" }

pub proof fn no_key_is_for_two_strokes(visit: Text, stroke: Size, other: Size, random_part: Str) {
  require stroke != other

  spec key = SpriteId { visit, stroke }.new_key(random_part)
  claim not SpriteId { visit, stroke: other }.has_key(key)
}
