// Where each visit's globe gets its shape. It's a port so that a test can know what's painted.

pub port Chance {
  seed() -> Int
}

pub data FreshChance {}

pub FreshChance is Chance {
  fn seed(self) -> Int { Random.below(1_000_000) }
}
