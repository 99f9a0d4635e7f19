const first = SpriteId { visit: "today", stroke: 1 }

test "a key has the form of those that are already saved" {
  expect first.new_key("random") == "catch/today-1-random"
}

test "a key is for its own sprite and no other, even if their numbers begin alike" {
  sprites = [1, 2, 10, 11, 100].map(stroke => SpriteId { ..first, stroke })
    + [SpriteId { ..first, visit: "tomorrow" }]
  owner = each(0..6)
  key = sprites[owner].new_key(each("0", "1-", "random"))
  expect sprites.filter(sprite => sprite.has_key(key)) == [sprites[owner]]
}
