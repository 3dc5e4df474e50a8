// Watching the stored solution, and playing on from it.
import extra/term_ui as ui
import ./chambers
import ./sitting { Sitting, after_keys, solution_pace, words_of }

test "the stored solution plays to the exit, and leaves the player's try and marks alone" {
  number = each(1..=chambers.all.size)
  var sitting = Sitting.new(number)
  _ = sitting.press("av")
  for _ in sitting.state.chamber().solution_steps() {
    expect sitting.state.is_replay_running()
    sitting.session.advance(solution_pace)
    _ = sitting.render()
  }

  expect sitting.state.mode is :watching(replay) and replay.now.board.has_escaped()
  expect sitting.press("x").text() == after_keys(number, "a").text()
}

test "Enter stops the solution, whose steps can be taken back, and count toward an escape" {
  var sitting = Sitting.new(1)
  sunk = sitting.play_on_at(4).text()
  expect sunk.contains("4 (par 17)")
    and sunk.contains("░▗▖░")
    and sunk == after_keys(1, "dwww").text()
  sitting.session.advance(1s)
  expect sitting.render().text() == sunk

  standing = sitting.press("u").text()
  expect standing.contains("3 (par 17)") and standing == after_keys(1, "dww").text()
  escaped = sitting.press("wwwaaaasssssss").text()
  expect escaped.contains("17 (par") and escaped.contains("Out, without") and escaped.contains("★·")
}

test "playing on counts the solution's steps, and not those of the player's own try" {
  var sitting = Sitting.new(1)
  _ = sitting.press("ww")
  expect sitting.play_on_at(6).text().contains("6 (par 17)")
    and sitting.state.fewest_steps.size == 0
  escaped = sitting.press("aaaasssssss").text()
  expect escaped.contains("17 (par") and escaped.contains("Out, without")
}

test "playing on keeps the solution's mirrors, until its step onto the rim is taken back" {
  var sitting = Sitting.new(9)
  turned = sitting.play_on_at(2).text()
  expect turned.contains("2 (par") and turned.contains("| [\\]")
  expect sitting.press("w").text().contains("walk into a wall")

  back = sitting.press("u")
  expect back.text().contains("1 (par") and back.text().contains("[|] \\")
  expect ui.highlighted_text(back).is_blank()
}

test "Enter only goes back from a finished solution or the help, as Space does from any" {
  var sitting = Sitting.new(1)
  own_try = sitting.press("dw").text()
  before = copy sitting.state
  expect sitting.play_on_at(17).text() == own_try and sitting.state == before
  _ = sitting.watch(5)
  expect sitting.press(" ").text() == own_try and sitting.state == before
  expect sitting.press("?\r").text() == own_try and sitting.state == before
}

test "no other key plays on, and Enter doesn't from a peek" {
  var sitting = Sitting.new(9)
  _ = sitting.press("d")
  before = copy sitting.state
  _ = sitting.watch(5)
  _ = sitting.press(each("w", "u", "r", "n", "v", "q", "\t", "\x1b", "\x1b[B", "x \r"))
  expect sitting.state == before and not sitting.session.has_quit()
}

test "playing on after an escape stays in the chamber, and only a new escape betters its mark" {
  var sitting = Sitting.new(1)
  expect sitting.press("dadwwwwwaaaasssssss").text().contains("19 (par 17)")
  game = sitting.play_on_at(10).text()
  expect game.contains("1. First Light") and game.contains("10 (par") and not game.contains("Out")
  expect words_of(sitting.press("m")).contains("◆ First Light 19/17")
  expect sitting.press("\r").text() == game

  escaped = sitting.press("sssssss").text()
  expect escaped.contains("17 (par") and escaped.contains("★·")
  expect sitting.state.fewest_steps.get(1) == 17
}

test "once the solution's steps are taken back, so can the player's own be" {
  var sitting = Sitting.new(1)
  _ = sitting.press("ww")
  steps = each(0, 3)
  _ = sitting.play_on_at(steps)
  expect sitting.press("u".repeat(steps)).text() == after_keys(1, "").text()
  for keys in ["ww", "w", "", ""] {
    expect sitting.press("u").text() == after_keys(1, keys).text()
  }
}

test "keys that arrive together with Enter act on the new try" {
  var sitting = Sitting.new(1)
  _ = sitting.watch(4)
  expect sitting.press("\r\ruuw").text() == after_keys(1, "dww").text()
}

test "the panel lists Enter until the solution has finished, with nothing cut off" {
  var sitting = Sitting.new(14)
  sitting.is_saving = false
  sitting.session.resize(each((54, 13), (80, 24)))
  _ = sitting.press("v")
  for _ in 0..54 {
    running = sitting.render().text()
    for words in ["Not saving", "Enter   play on from here", "Other keys go back"] {
      expect running.contains(words)
    }

    expect not running.contains("Any key") and not running.contains("…")
    sitting.session.advance(solution_pace)
  }

  finished = sitting.render().text()
  expect finished.contains("Any key back to your game")
  expect not finished.contains("Enter") and not finished.contains("Other keys")
}
