// A catch is kept in one file, so that it's saved whole or not at all. That has a checksum of the
// rest, a line of JSON, and then the picture.
import crc
import json
import ./logbook { Catch }

pub fn write(record: Catch, png: [u8]) -> List<u8> {
  body = concat([json.encode(record), "\n", png])
  var bytes = List<u8>()
  bytes.put_be32(crc.crc32(0, body))
  bytes.extend(body)
  bytes
}

// Gives the record and the picture, or none if the file is damaged.
pub fn read(bytes: [u8]) -> (Catch, [u8])? {
  claim never panics

  checksum = try bytes.be32(0)
  body = bytes[4..]
  if crc.crc32(0, body) != checksum { return none }
  (line, png) = body.cut('\n')
  (try json.try_decode<Catch>(try line.utf8()), try png)
}
