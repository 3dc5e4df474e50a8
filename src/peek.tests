// Looking at what the next mirrors would show.
import random
import ./app { App }
import ./geometry { Direction }
import ./sitting { after_keys, solution_keys }

test "a peek is only offered in a chamber with a rim, until the dust is out" {
  expect after_keys(9, "").text().contains("Space")
    and not after_keys(1, "").text().contains("Space")
  escaped = after_keys(9, solution_keys(9)).text()
  expect not escaped.contains("Space") and after_keys(9, solution_keys(9) + " ").text() == escaped
}

test "Space shows the next mirrors, and any key goes back without moving" {
  expect after_keys(9, "").text().contains("[|] \\")
  expect after_keys(9, " ").text().contains("| [\\]")
  expect after_keys(9, each("  ", " d", " q")).text() == after_keys(9, "").text()
  expect after_keys(1, " ").text() == after_keys(1, "").text()
}

test "a peek foretells each step onto the rim, refused or not" (
  number: app.ChamberNumber,
  seed: u64,
) {
  var state = App.new(number), rng = random.new(seed)
  for _ in 0..200 {
    if state.has_escaped() { return }
    state.peek()
    (foreseen, warnings) = state.sight()
    state.resume()
    state.step(Direction.all[rng.below(4)])
    (seen, highlights) = state.sight()
    match state.play.outcome {
      some(:made(:turn)) => expect warnings.is_empty()
        and seen.shards == foreseen.shards
        and seen.notch == foreseen.notch
      some(:refused(:turn, _)) => expect highlights == warnings
      else => {}
    }
  }
}
