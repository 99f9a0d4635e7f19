import test_tabs { wait }
import ./helpers { open_at_ten_frames, press_at }

data FakeAudio {}

FakeAudio is Audio {
  fn play(self, _thinness: F64, _gathered: F64, _is_crackling: Bool) {}
}

with test_tabs, Audio = FakeAudio {}

// How many frames start a hum in the next second, and how many start a crackle.
fn listen() -> (Int, Int) {
  earlier = Audio.play.calls.size
  wait(1s)
  heard = Audio.play.calls[earlier..].list()
  (heard.size, heard.count(call => call.args.is_crackling))
}

// A second has ten frames, and the test's browser adds a few to each wait.
fn is_sounding() -> Bool {
  (hums, crackles) = listen()
  hums >= 10 and crackles > 0
}

test "the globe hums and crackles only while the sound is on and time is passing" {
  set_time_limit(120s)
  tab = open_at_ten_frames()
  expect listen() == (0, 0)
  tab.click("Sound")
  press_at(tab, 0.6, 0.4)
  expect is_sounding()
  tab.pointer_up()
  tab.click("Sound")
  expect listen() == (0, 0)

  tab.click("Sound")
  tab.click("Still")
  expect listen() == (0, 0)
  tab.click("Live")
  expect is_sounding()
}
