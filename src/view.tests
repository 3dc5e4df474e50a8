import random
import ./chambers
import ./sitting { Sitting, after_keys, solution_keys }

test "the arrows, WASD and hjkl all move" {
  by_arrows = after_keys(1, "\x1b[C\x1b[A\x1b[D\x1b[B").text()
  expect by_arrows.contains("4 (par 17)")
  expect after_keys(1, each("dwas", "DWAS", "lkhj")).text() == by_arrows
}

test "a far-off scratch is highlighted and named, until the next move" {
  var sitting = Sitting.new(4)
  refused = sitting.press("dds")
  expect ui.highlighted_text(refused).words().list() == ["///", "///"]
  expect refused.text().contains("hit a scratch") and refused.text().contains("2 (par")

  // Pushing the reflection on the other side is the same push.
  expect ui.highlighted_text(sitting.press("w")) == ui.highlighted_text(refused)
  expect ui.highlighted_text(sitting.press("a")).is_blank()
}

test "walking off the rim, where no wall is drawn, highlights the dust" {
  var sitting = Sitting.new(9)
  refused = sitting.press("dww")
  expect refused.text().contains("walk into a wall")
  expect ui.highlighted_text(refused).words().list() == ["`▄▄'", ",▀▀."]
}

test "a true piece that's in the way isn't drawn as a reversed block, which is blank" {
  var sitting = Sitting.new(2)
  sitting.session.resize((54, 13))
  lit = ui.highlighted_text(sitting.press("ds"))
  expect lit.words().count() == 2 and not lit.contains("██")
}

test "when glass would hit the dust, the dust is highlighted" {
  var sitting = Sitting.new(6)
  refused = sitting.press("dassdwdwwsaaawdwdssss")
  expect refused.text().contains("hit you")
  expect ui.highlighted_text(refused).contains("`▄▄'")
}

test "a scratch or a pit that's to blame shows from under the dust or glass" {
  (number, keys, sentence, large, small) = each(
    (7, "ssdsa", "hit a scratch", "`▄▄'\n/// ", "@/"),
    (11, "swwwadwwwwwwdwa", "land on a scratch", "`▄▄'\n/// ", "@/"),
    (5, "dssaa", "walk into an open", "■▛▜■\n╰──╯", "▐)"),
    (14, "aww ", "land on a scratch", "▟▛▜▙\n/// ", "▐/"),
  )

  (size, look) = each(((80, 24), large), ((54, 13), small))
  var sitting = Sitting.new(number, each(ColorSupport.true_color, :ansi16, :no_color))
  sitting.session.resize(size)
  refused = sitting.press(keys)
  expect ui.highlighted_text(refused).trim() == look.trim()
  expect refused.text().contains(sentence)
}

test "a sunk true piece keeps its dot when another shard is reflected into its pit" {
  var sitting = Sitting.new(11)
  screen = sitting.press("sdwwddswawassaswsdddaaa").text()
  expect sitting.state.sight().0.shards.count(glass => glass.is_sunk) == 2
  expect screen.count("░▗▖░") == 2
}

test "undo and restart go back" {
  expect after_keys(1, each("dwuu", "dwz\x7f", "dwr")).text() == after_keys(1, "").text()
}

test "n and p go round the chambers, and Enter waits for an escape" {
  expect after_keys(1, "n").text().contains("2. Narrow Ways")
  expect after_keys(1, "p").text().contains("14. The Eyepiece")
  expect after_keys(1, each("pn", "\r")).text() == after_keys(1, "").text()
}

test "the best escape is the one that's marked" {
  var sitting = Sitting.new(1)
  expect sitting.press("da" + solution_keys(1)).text().contains("◆···")
  expect sitting.press("r" + solution_keys(1)).text().contains("★···")
  expect sitting.press("rda" + solution_keys(1)).text().contains("★···")
}

test "each chamber keeps its own mark, and the last alone doesn't end the game" {
  var sitting = Sitting.new(14)
  expect sitting.press(solution_keys(14)).text().contains("Out, without")
  expect sitting.press("\rnad" + solution_keys(2)).text().contains("Out! Enter")
  for _ in chambers.all { expect sitting.press("n").text().contains("·◆···········★") }
}

test "each chamber keeps its own try, and undo acts only on the open one" {
  var sitting = Sitting.new(1)
  sunk = sitting.press("dwww").text()
  expect sunk.contains("4 (par 17)") and sunk.contains("░▗▖░")
  expect sitting.press("nas").text().contains("2 (par 20)")
  expect sitting.press("p").text() == sunk

  standing = sitting.press("u").text()
  expect standing.contains("3 (par 17)") and standing == after_keys(1, "dww").text()
  expect sitting.press("n").text() == after_keys(2, "as").text()
  expect sitting.press("uuu").text() == after_keys(2, "").text()
  expect sitting.press("p").text() == standing
}

test "a try keeps its mirrors and its restart, but not its refusal" {
  var sitting = Sitting.new(9)
  expect not ui.highlighted_text(sitting.press("dww")).is_blank()

  back = sitting.press("np")
  expect back.text().contains("2 (par") and back.text().contains("| [\\]")
  expect ui.highlighted_text(back).is_blank() and back.text().contains("Step on the rim")
  expect sitting.press("rnp").text() == after_keys(9, "").text()
  expect sitting.press("u").runs() == back.runs()
}

test "a chamber that was left by Enter is still escaped, until r starts it again" {
  var sitting = Sitting.new(1)
  escaped = sitting.press("dwwwwwaaaasssssss").text()
  expect escaped.contains("17 (par") and escaped.contains("Out, without") and escaped.contains("★·")
  expect sitting.press("\rp").text() == escaped

  restarted = sitting.press("r").text()
  expect restarted.contains("0 (par 17)") and restarted.contains("★·")
}

test "a peek is only offered in a chamber with a rim, until the dust is out" {
  expect after_keys(9, "").text().contains("Space")
    and not after_keys(1, "").text().contains("Space")
  escaped = after_keys(9, solution_keys(9)).text()
  expect not escaped.contains("Space") and after_keys(9, solution_keys(9) + " ").text() == escaped
}

test "the whole game can be played on 80 by 24, with nothing cut off" {
  var sitting = Sitting.new(1)
  for number in 1..=chambers.all.size {
    opening = sitting.press("\r").text()
    expect opening.contains("EXIT") and opening.contains("quit") and not opening.contains("…")
    ending = sitting.press(solution_keys(number)).text()
    expect ending.contains(if number == chambers.all.size { "Daylight!" } else { "Out, without" })
  }
}

test "Space shows the next mirrors, and any key goes back without moving" {
  expect after_keys(9, "").text().contains("[|] \\")
  expect after_keys(9, " ").text().contains("| [\\]")
  expect after_keys(9, each("  ", " d", " q")).text() == after_keys(9, "").text()
  expect after_keys(1, " ").text() == after_keys(1, "").text()
}

test "a peek foretells each step onto the rim, refused or not" (
  number: app.ChamberNumber,
  seed: u64,
) {
  var state = App.new(number), rng = random.new(seed)
  for _ in 0..200 {
    if state.has_escaped() { return }
    state.peek()
    (foreseen, warnings) = state.sight()
    state.resume()
    state.step(Direction.all[rng.below(4)])
    (seen, highlights) = state.sight()
    match state.play.outcome {
      some(:made(:turn)) => expect warnings.is_empty()
        and seen.shards == foreseen.shards
        and seen.notch == foreseen.notch
      some(:refused(:turn, _)) => expect highlights == warnings
      else => {}
    }
  }
}

test "Not saving shows just when it's so, even in a window that's too small" {
  var sitting = Sitting.new(each(1, 14))
  sitting.is_saving = each(true, false)
  _ = sitting.press(each("", " ", "v"))
  for columns in [10, 30, 49, 50, 53, 54, 72, 80] {
    for rows in 2..=27 {
      sitting.session.resize((columns, rows))
      expect sitting.render().text().contains("Not saving") != sitting.is_saving
    }
  }
}

test "Not saving hides nothing but the title of a short window" {
  (number, keys) = each((7, "ssdsa"), (13, "wdsass"), (14, ""))
  var saving = Sitting.new(number), unsaved = Sitting.new(number)
  unsaved.is_saving = false
  size = (each(54, 80), each(13..=27))
  saving.session.resize(size)
  unsaved.session.resize(size)
  replaced = if size.1 < panel.height { "Inside the Kaleidoscope" } else { "" }
  expect unsaved.press(keys).text().replace("Not saving", replaced).words().list()
    == saving.press(keys).text().words().list()
}

test "the notice of a damaged save is whole, and stays until any key, which does its usual job" {
  var sitting = Sitting { state: App.after_damage(), palette: :true_color }
  for size in [(54, 13), (40, 10), (80, 24)] {
    sitting.session.resize(size)
    sitting.session.advance(1m)
    screen = sitting.render().text()
    expect screen.contains("save was damaged") and screen.contains("kept.")
  }

  key = each("d", "a", "x", "n", "m", "\t", "\x01")
  expect sitting.press(key).text() == after_keys(1, key).text()
}

test "the key that leaves a page, a peek or a solution doesn't also change the try" {
  keys = "a" + each("?", "m", " ", "v") + each("a", "u", "r")
  expect after_keys(14, keys).text() == after_keys(14, "a").text()
}

test "q quits just when the screen says that it does" {
  var sitting = Sitting.new(9)
  sitting.session.resize((each(30, 49, 54, 80), each(5, 10, 13, 24)))
  screen = sitting.press(each("", " ", "v", "m", "?", solution_keys(9))).text()
  _ = sitting.press("q")
  expect sitting.session.has_quit() == screen.contains("quit")
}

test "any keys can be pressed on a screen of any size" (
  number: app.ChamberNumber,
  columns: u8,
  rows: u8,
  choices: List<u8>,
) {
  var sitting = Sitting.new(number)
  sitting.session.resize((Int(columns), Int(rows)))
  _ = sitting.render()
  for choice in choices {
    events = sitting.session.active_events()
    sitting.session.send_event(events[choice % events.size])
    _ = sitting.render()
  }
}
