// The bytes of a save: the progress, and then its checksum.
import bytes
import crc
import ./app { App, Progress }

const checksum_size = 4

pub fn encode(progress: Progress) -> List<u8> {
  var contents = bytes.encode(progress)
  contents.put_be32(crc.crc32(0, contents))
  contents
}

// The sitting that was saved, or none if the save is damaged.
pub fn decode(contents: [u8]) -> App? {
  body = try contents.slice(0, contents.size - checksum_size)
  if contents.be32(body.size) != crc.crc32(0, body) { return none }
  App.restored(try bytes.try_decode<Progress>(body))
}
