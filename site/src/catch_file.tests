import time

const noon = time.parse("2027-03-01T12:00:00Z") else panic("that's a time")
const carrot = Catch { species: :carrot, units: 301, altitude: 72, at: noon }

test "a catch reads back as it was written" (png: List<u8>, ms: u32, units: u8) {
  record = Catch { ..carrot, units, at: noon + Duration.from_ms(ms) }
  bytes = write(record, png)
  expect read(bytes) is some((found, picture)) and found == record and picture == png
}

test "a file that's cut short, or has any byte changed, is damaged" {
  bytes = write(carrot, "a\npicture")
  for i in 0..bytes.size {
    var changed = copy bytes
    changed[i] ^= 1
    expect read(changed) is none and read(bytes[..i]) is none
  }
}

test "a sound file with a record that makes no sense is damaged too" {
  sound = `{"kind":"angel","units":200,"altitude":80,"at":"2027-03-01T12:00:00Z"}`
  (right, wrong) = each(("angel", "elf"), ("200", "361"), ("80", "91"), ("2027", "soon"), ("}", ""))
  for (line, is_readable) in [(sound[..], true), (sound.replace(right, wrong)[..], false)] {
    body = "{line}\npicture"
    bytes = concat([crc.crc32(0, body).be_bytes(), body])
    expect (read(bytes) is not none) == is_readable
  }
}

test "a file that an earlier version saved still reads, and is written just the same" {
  line = `{"kind":"blue_jet","units":301,"altitude":72,"at":"2027-03-01T12:00:00.000Z"}`
  saved = concat(["sL!h", line, "\npicture"])
  record = Catch { ..carrot, species: :blue_jet }
  expect read(saved) is some((found, picture)) and found == record and picture == "picture".bytes
  expect write(record, "picture") == saved
}
