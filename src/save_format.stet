// The bytes of a save: the progress, and then its checksum.
import bytes
import crc
import ./app { App, Progress }

const checksum_size = 4

pub fn encode(progress: Progress) -> List<u8> {
  claim checked_body(result) is some(body) and bytes.spells(body, progress)

  var contents = bytes.encode(progress)
  contents.put_be32(crc.crc32(0, contents))
  contents
}

// What comes before the checksum, if that's right.
fn checked_body(contents: [u8]) -> [u8]? {
  body = try contents.slice(0, contents.size - checksum_size)
  if contents.be32(body.size) == crc.crc32(0, body) { body } else { none }
}

// The state that was saved, or none if the save is damaged.
pub fn decode(contents: [u8]) -> App? {
  claim if result is some(state) { app.beats_no_par(state.fewest_steps) }
  claim every saved: Progress {
    every before: App {
      if checked_body(contents) is some(body)
          and bytes.spells(body, saved)
          and saved.is_of(before)
          and app.beats_no_par(before.fewest_steps) {
        result is some(after) and after.carries_on(before)
      }
    }
  }

  App.restored(try bytes.try_decode<Progress>(try checked_body(contents)))
}

// The bytes that a state is saved as give back its open chamber, its marks and each of its tries.
pub fn reads_back(before: App) -> ProofOnly<Bool> {
  proved require app.beats_no_par(before.fewest_steps)

  claim result

  loaded = decode(encode(before.progress()))
  proof_only(loaded is some(after) and after.carries_on(before))
}
