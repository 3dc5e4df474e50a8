import random
import ./chambers
import ./sitting { Sitting, after_keys, solution_keys, words_of }

test "the arrows, WASD and hjkl all move" {
  by_arrows = after_keys(1, "\x1b[C\x1b[A\x1b[D\x1b[B").text()
  expect by_arrows.contains("4 (par 17)")
  expect after_keys(1, each("dwas", "DWAS", "lkhj")).text() == by_arrows
}

test "a far-off scratch is highlighted and named, until the next move" {
  var sitting = Sitting.new(4)
  refused = sitting.press("dds")
  expect ui.highlighted_text(refused).words().list() == ["///", "///"]
  expect refused.text().contains("hit a scratch") and refused.text().contains("2 (par")

  // Pushing the reflection on the other side is the same push.
  expect ui.highlighted_text(sitting.press("w")) == ui.highlighted_text(refused)
  expect ui.highlighted_text(sitting.press("a")).is_blank()
}

test "walking off the rim, where no wall is drawn, highlights the dust" {
  var sitting = Sitting.new(9)
  refused = sitting.press("dww")
  expect refused.text().contains("walk into a wall")
  expect ui.highlighted_text(refused).words().list() == ["`▄▄'", ",▀▀."]
}

test "a true piece that's in the way isn't drawn as a reversed block, which is blank" {
  var sitting = Sitting.new(2)
  sitting.session.resize((54, 13))
  lit = ui.highlighted_text(sitting.press("ds"))
  expect lit.words().count() == 2 and not lit.contains("██")
}

test "when glass would hit the dust, the dust is highlighted" {
  var sitting = Sitting.new(6)
  refused = sitting.press("dassdwdwwsaaawdwdssss")
  expect refused.text().contains("hit you")
  expect ui.highlighted_text(refused).contains("`▄▄'")
}

test "a scratch or a pit that's to blame shows from under the dust or glass" {
  (number, keys, sentence, large, small) = each(
    (7, "ssdsa", "hit a scratch", "`▄▄'\n/// ", "@/"),
    (11, "swwwadwwwwwwdwa", "land on a scratch", "`▄▄'\n/// ", "@/"),
    (5, "dssaa", "walk into an open", "■▛▜■\n╰──╯", "▐)"),
    (14, "aww ", "land on a scratch", "▟▛▜▙\n/// ", "▐/"),
  )

  (size, look) = each(((80, 24), large), ((54, 13), small))
  var sitting = Sitting.new(number, each(ColorSupport.true_color, :ansi16, :no_color))
  sitting.session.resize(size)
  refused = sitting.press(keys)
  expect ui.highlighted_text(refused).trim() == look.trim()
  expect refused.text().contains(sentence)
}

test "a sunk true piece keeps its dot when another shard is reflected into its pit" {
  var sitting = Sitting.new(11)
  screen = sitting.press("sdwwddswawassaswsdddaaa").text()
  expect sitting.state.sight().0.shards.count(glass => glass.is_sunk) == 2
  expect screen.count("░▗▖░") == 2
}

test "undo and restart go back" {
  expect after_keys(1, each("dwuu", "dwz\x7f", "dwr")).text() == after_keys(1, "").text()
}

test "n and p go round the chambers, and Enter waits for an escape" {
  expect after_keys(1, "n").text().contains("2. Narrow Ways")
  expect after_keys(1, "p").text().contains("14. The Eyepiece")
  expect after_keys(1, each("pn", "\r")).text() == after_keys(1, "").text()
}

test "the best escape is the one that's marked" {
  var sitting = Sitting.new(1)
  expect sitting.press("da" + solution_keys(1)).text().contains("◆···")
  expect sitting.press("r" + solution_keys(1)).text().contains("★···")
  expect sitting.press("rda" + solution_keys(1)).text().contains("★···")
}

test "each chamber keeps its own mark, and the last alone doesn't end the game" {
  var sitting = Sitting.new(14)
  expect sitting.press(solution_keys(14)).text().contains("Out, without")
  expect sitting.press("\rnad" + solution_keys(2)).text().contains("Out! Enter")
  for _ in chambers.all { expect sitting.press("n").text().contains("·◆···········★") }
}

test "each chamber keeps its own try, and undo acts only on the open one" {
  var sitting = Sitting.new(1)
  sunk = sitting.press("dwww").text()
  expect sunk.contains("4 (par 17)") and sunk.contains("░▗▖░")
  expect sitting.press("nas").text().contains("2 (par 20)")
  expect sitting.press("p").text() == sunk

  standing = sitting.press("u").text()
  expect standing.contains("3 (par 17)") and standing == after_keys(1, "dww").text()
  expect sitting.press("n").text() == after_keys(2, "as").text()
  expect sitting.press("uuu").text() == after_keys(2, "").text()
  expect sitting.press("p").text() == standing
}

test "a try keeps its mirrors and its restart, but not its refusal" {
  var sitting = Sitting.new(9)
  expect not ui.highlighted_text(sitting.press("dww")).is_blank()

  back = sitting.press("np")
  expect back.text().contains("2 (par") and back.text().contains("| [\\]")
  expect ui.highlighted_text(back).is_blank() and back.text().contains("Step on the rim")
  expect sitting.press("rnp").text() == after_keys(9, "").text()
  expect sitting.press("u").runs() == back.runs()
}

test "a chamber that was left by Enter is still escaped, until r starts it again" {
  var sitting = Sitting.new(1)
  escaped = sitting.press("dwwwwwaaaasssssss").text()
  expect escaped.contains("17 (par") and escaped.contains("Out, without") and escaped.contains("★·")
  expect sitting.press("\rp").text() == escaped

  restarted = sitting.press("r").text()
  expect restarted.contains("0 (par 17)") and restarted.contains("★·")
}

test "a peek is only offered in a chamber with a rim, until the dust is out" {
  expect after_keys(9, "").text().contains("Space")
    and not after_keys(1, "").text().contains("Space")
  escaped = after_keys(9, solution_keys(9)).text()
  expect not escaped.contains("Space") and after_keys(9, solution_keys(9) + " ").text() == escaped
}

test "the whole game can be played on 80 by 24, with nothing cut off" {
  var sitting = Sitting.new(1)
  for number in 1..=chambers.all.size {
    opening = sitting.press("\r").text()
    expect opening.contains("EXIT") and opening.contains("quit") and not opening.contains("…")
    ending = sitting.press(solution_keys(number)).text()
    expect ending.contains(if number == chambers.all.size { "Daylight!" } else { "Out, without" })
  }
}

test "Space shows the next mirrors, and any key goes back without moving" {
  expect after_keys(9, "").text().contains("[|] \\")
  expect after_keys(9, " ").text().contains("| [\\]")
  expect after_keys(9, each("  ", " d", " q")).text() == after_keys(9, "").text()
  expect after_keys(1, " ").text() == after_keys(1, "").text()
}

test "a peek foretells each step onto the rim, refused or not" (
  number: app.ChamberNumber,
  seed: u64,
) {
  var state = App.new(number), rng = random.new(seed)
  for _ in 0..200 {
    if state.has_escaped() { return }
    state.peek()
    (foreseen, warnings) = state.sight()
    state.resume()
    state.step(Direction.all[rng.below(4)])
    (seen, highlights) = state.sight()
    match state.play.outcome {
      some(:made(:turn)) => expect warnings.is_empty()
        and seen.shards == foreseen.shards
        and seen.notch == foreseen.notch
      some(:refused(:turn, _)) => expect highlights == warnings
      else => {}
    }
  }
}

test "the stored solution plays to the exit, and leaves the player's try and marks alone" {
  number = each(1..=chambers.all.size)
  var sitting = Sitting.new(number)
  _ = sitting.press("av")
  for _ in sitting.state.chamber().solution_steps() {
    expect sitting.state.is_replay_running()
    sitting.session.advance(replay_pace)
    _ = sitting.render()
  }

  expect sitting.state.mode is :watching(replay) and replay.now.board.has_escaped()
  expect sitting.press("x").text() == after_keys(number, "a").text()
}

test "Enter stops the solution, whose steps can be taken back, and count toward an escape" {
  var sitting = Sitting.new(1)
  sunk = sitting.play_on_at(4).text()
  expect sunk.contains("4 (par 17)")
    and sunk.contains("░▗▖░")
    and sunk == after_keys(1, "dwww").text()
  sitting.session.advance(1s)
  expect sitting.render().text() == sunk

  standing = sitting.press("u").text()
  expect standing.contains("3 (par 17)") and standing == after_keys(1, "dww").text()
  escaped = sitting.press("wwwaaaasssssss").text()
  expect escaped.contains("17 (par") and escaped.contains("Out, without") and escaped.contains("★·")
}

test "playing on counts the solution's steps, and not those of the player's own try" {
  var sitting = Sitting.new(1)
  _ = sitting.press("ww")
  expect sitting.play_on_at(6).text().contains("6 (par 17)")
    and sitting.state.fewest_steps.size == 0
  escaped = sitting.press("aaaasssssss").text()
  expect escaped.contains("17 (par") and escaped.contains("Out, without")
}

test "playing on keeps the solution's mirrors, until its step onto the rim is taken back" {
  var sitting = Sitting.new(9)
  turned = sitting.play_on_at(2).text()
  expect turned.contains("2 (par") and turned.contains("| [\\]")
  expect sitting.press("w").text().contains("walk into a wall")

  back = sitting.press("u")
  expect back.text().contains("1 (par") and back.text().contains("[|] \\")
  expect ui.highlighted_text(back).is_blank()
}

test "Enter only goes back from a finished solution or the help, as Space does from any" {
  var sitting = Sitting.new(1)
  own_try = sitting.press("dw").text()
  before = copy sitting.state
  expect sitting.play_on_at(17).text() == own_try and sitting.state == before
  _ = sitting.watch(5)
  expect sitting.press(" ").text() == own_try and sitting.state == before
  expect sitting.press("?\r").text() == own_try and sitting.state == before
}

test "no other key plays on, and Enter doesn't from a peek" {
  var sitting = Sitting.new(9)
  _ = sitting.press("d")
  before = copy sitting.state
  _ = sitting.watch(5)
  _ = sitting.press(each("w", "u", "r", "n", "v", "q", "\t", "\x1b", "\x1b[B", "x \r"))
  expect sitting.state == before and not sitting.session.has_quit()
}

test "playing on after an escape stays in the chamber, and only a new escape betters its mark" {
  var sitting = Sitting.new(1)
  expect sitting.press("dadwwwwwaaaasssssss").text().contains("19 (par 17)")
  game = sitting.play_on_at(10).text()
  expect game.contains("1. First Light") and game.contains("10 (par") and not game.contains("Out")
  expect words_of(sitting.press("m")).contains("◆ First Light 19/17")
  expect sitting.press("\r").text() == game

  escaped = sitting.press("sssssss").text()
  expect escaped.contains("17 (par") and escaped.contains("★·")
  expect sitting.state.fewest_steps.get(1) == 17
}

test "once the solution's steps are taken back, so can the player's own be" {
  var sitting = Sitting.new(1)
  _ = sitting.press("ww")
  steps = each(0, 3)
  _ = sitting.play_on_at(steps)
  expect sitting.press("u".repeat(steps)).text() == after_keys(1, "").text()
  for keys in ["ww", "w", "", ""] {
    expect sitting.press("u").text() == after_keys(1, keys).text()
  }
}

test "while the window is too small, Enter only goes back from the solution" {
  var sitting = Sitting.new(14)
  _ = sitting.press("a")
  before = copy sitting.state
  _ = sitting.watch(4)
  sitting.session.resize(each((53, 13), (54, 12), (1, 1), (0, 0)))

  // The key may come before the notice has been drawn.
  if each(true, false) { _ = sitting.render() }
  _ = sitting.press("\r")
  expect sitting.state == before
}

test "keys that arrive together with Enter act on the new try" {
  var sitting = Sitting.new(1)
  _ = sitting.watch(4)
  expect sitting.press("\r\ruuw").text() == after_keys(1, "dww").text()
}

test "the panel lists Enter until the solution has finished, with nothing cut off" {
  var sitting = Sitting.new(14)
  sitting.is_saving = false
  sitting.session.resize(each((54, 13), (80, 24)))
  _ = sitting.press("v")
  for _ in 0..54 {
    running = sitting.render().text()
    for words in ["Not saving", "Enter   play on from here", "Other keys go back"] {
      expect running.contains(words)
    }

    expect not running.contains("Any key") and not running.contains("…")
    sitting.session.advance(replay_pace)
  }

  finished = sitting.render().text()
  expect finished.contains("Any key back to your game")
  expect not finished.contains("Enter") and not finished.contains("Other keys")
}

test "? shows the whole legend, until a key is pressed" {
  var sitting = Sitting.new(1)
  sitting.session.resize(each((80, 24), (60, 16)))
  game = sitting.render().text()
  page = sitting.press("?").text()
  expect page.contains("A scratch.") and page.contains("Press any key")
  expect sitting.press("\r").text() == game
}

test "the legend has each shape beside its meaning" {
  var sitting = Sitting.new(1)
  sitting.session.resize((60, 16))
  page = sitting.press("?").text()
  for entry in [
    "@   You", ">>  The way out", "██  A true", "▐▌  A reflection", "()  A pit", "░▪  Sunk",
    "//  A scratch", "⢾⡷  The active", "╬╬  The rim",
  ] {
    expect page.contains(entry)
  }
}

test "in the help's large pictures, a blank line parts the true shard from its reflection" {
  (palette, rows) = (each(ColorSupport.true_color, :no_color), each(24..=27))
  for columns in 54..=81 {
    var sitting = Sitting.new(1, palette)
    sitting.session.resize((columns, rows))
    lines = sitting.press("?").text().lines()
    at = lines.find_where(line => line.contains("A true shard")) else panic("no true shard")
    expect lines[at + 1].contains("▜██▛") and lines[at + 2].is_blank()
    expect lines[at + 3].contains("A reflection") and lines[at + 4].contains("▜▙▟▛")
  }
}

test "without color, the legend has the lettered glass" {
  var sitting = Sitting.new(1, :no_color)
  sitting.session.resize((54, 13))
  page = sitting.press("?").text()
  expect page.contains("█R  A true") and page.contains("▐r  A reflection")
}

test "the help explains the letters just when there's no color, and loses no words to them" {
  (palette, rows) = (each(ColorSupport.no_color, :plain, :ansi16), each(13..=27))
  for columns in 54..=81 {
    var sitting = Sitting.new(1, palette)
    sitting.session.resize((columns, rows))
    page = words_of(sitting.press("?"))
    for words in ["R ruby, E emerald, S sapphire, A amethyst.", "Lowercase is a reflection."] {
      expect page.contains(words) == (palette is not :ansi16)
    }

    for words in ["change the mirrors.", "WASD or hjkl.", "for a ★.", "any key to go back."] {
      expect page.contains(words)
    }

    expect not page.contains("…")
  }
}

test "the smallest window says how to quit, and how to leave the help" {
  var sitting = Sitting.new(14)
  sitting.session.resize((54, 13))
  (key, words) = each(("", "quit"), ("?", "Press any key"))
  expect sitting.press(key).text().contains(words)
}

test "from 54 by 13 up, no words are cut off, and every action is listed" {
  (number, rows) = (each(1, 9, 14), each(13..=27))
  for columns in 54..=81 {
    var sitting = Sitting.new(number)
    sitting.session.resize((columns, rows))
    game = sitting.render().text()
    for words in ["move", "undo", "restart", "previous", "solution", "my progress", "?", "quit"] {
      expect game.contains(words)
    }

    expect game.contains("Space") == (number != 1)
    for key in "?xvx xmx".chars { expect not sitting.press("{key}").text().contains("…") }
  }
}

test "Not saving shows just when it's so, even in a window that's too small" {
  var sitting = Sitting.new(each(1, 14))
  sitting.is_saving = each(true, false)
  _ = sitting.press(each("", " ", "v"))
  for columns in [10, 30, 49, 50, 53, 54, 72, 80] {
    for rows in 2..=27 {
      sitting.session.resize((columns, rows))
      expect sitting.render().text().contains("Not saving") != sitting.is_saving
    }
  }
}

test "Not saving hides nothing but the title of a short window" {
  (number, keys) = each((7, "ssdsa"), (13, "wdsass"), (14, ""))
  var saving = Sitting.new(number), unsaved = Sitting.new(number)
  unsaved.is_saving = false
  size = (each(54, 80), each(13..=27))
  saving.session.resize(size)
  unsaved.session.resize(size)
  replaced = if size.1 < panel.height { "Inside the Kaleidoscope" } else { "" }
  expect unsaved.press(keys).text().replace("Not saving", replaced).words().list()
    == saving.press(keys).text().words().list()
}

test "the notice of a damaged save is whole, and stays until any key, which does its usual job" {
  var sitting = Sitting { state: App.after_damage(), palette: :true_color }
  for size in [(54, 13), (40, 10), (80, 24)] {
    sitting.session.resize(size)
    sitting.session.advance(1m)
    screen = sitting.render().text()
    expect screen.contains("save was damaged") and screen.contains("kept.")
  }

  key = each("d", "a", "x", "n", "m", "\t", "\x01")
  expect sitting.press(key).text() == after_keys(1, key).text()
}

test "a window that's too small says so" {
  var sitting = Sitting.new(1)
  sitting.session.resize((40, 10))
  expect sitting.render().text().contains("too small")
}

test "while the window is too small, nothing moves, then or later" {
  var sitting = Sitting.new(1)
  before = sitting.press("dww")
  expect before.text().contains("3 (par")

  sitting.session.resize((30, 5))
  _ = sitting.press(each("wuur", "\x1b[A", "K", "z", "\x7f", "R"))
  sitting.session.resize((80, 24))
  expect sitting.render().runs() == before.runs()
  expect sitting.press("u").text() == after_keys(1, "dw").text()
}

test "a chamber that doesn't fit can be left for one that does" {
  var sitting = Sitting.new(2)
  sitting.session.resize((50, 13))
  before = sitting.press("as").text()
  expect before.contains("2 (par 20)")

  // Keys that arrive together are each judged by the chamber that's open by then.
  if each(true, false) {
    expect sitting.press("n").text().contains("too small")
    expect sitting.press("wp").text() == before
  } else {
    expect sitting.press("nwpu").text().contains("1 (par 20)")
  }

  sitting.session.resize((80, 24))
  expect sitting.press("n").text() == after_keys(3, "").text()
}

test "the keys that don't change the try still work in a window that's too small" {
  (keys, key) =
    each(("", "n"), ("", "p"), ("", " "), ("", "v"), ("", "m"), ("", "?"), (solution_keys(9), "\r"))
  var sitting = Sitting.new(9)
  _ = sitting.press(keys)
  sitting.session.resize((30, 5))
  _ = sitting.press(key)
  sitting.session.resize((80, 24))
  expect sitting.render().text() == after_keys(9, keys + key).text()
}

test "the key that leaves a page, a peek or a solution doesn't also change the try" {
  keys = "a" + each("?", "m", " ", "v") + each("a", "u", "r")
  expect after_keys(14, keys).text() == after_keys(14, "a").text()
}

type KeyChoices = List<u8> where it.size <= 30

test "a key changes the try as usual, unless the notice is showing" (
  number: app.ChamberNumber,
  choices: KeyChoices,
  seed: u64,
) {
  keys = ["w", "a", "s", "d", "u", "r", "n", "p", " ", "v", "m", "?", "\r"]
  var sitting = Sitting.new(number), roomy = Sitting.new(number), rng = random.new(seed)
  for choice in choices {
    // These sizes are on each side of what each chamber needs.
    sitting.session.resize((48 + rng.below(8), 10 + rng.below(5)))
    is_blind = sitting.render().text().contains("too small")
    key = keys[choice % keys.size]
    match sitting.state.mode {
      :playing if is_blind and "wasdur".contains(key) => {}
      :watching(_) if is_blind and key == "\r" => _ = roomy.press("x")  // It only goes back.
      else => _ = roomy.press(key)
    }

    _ = sitting.press(key)
    expect sitting.state == roomy.state
  }
}

test "a window that shrinks during a solution doesn't say that q quits" {
  var sitting = Sitting.new(1)
  _ = sitting.press("v")
  sitting.session.resize((40, 10))
  notice = sitting.render().text()
  expect notice.contains("too small") and not notice.contains("quit")
}

test "q quits just when the screen says that it does" {
  var sitting = Sitting.new(9)
  sitting.session.resize((each(30, 49, 54, 80), each(5, 10, 13, 24)))
  screen = sitting.press(each("", " ", "v", "m", "?", solution_keys(9))).text()
  _ = sitting.press("q")
  expect sitting.session.has_quit() == screen.contains("quit")
}

test "any keys can be pressed on a screen of any size" (
  number: app.ChamberNumber,
  columns: u8,
  rows: u8,
  choices: List<u8>,
) {
  var sitting = Sitting.new(number)
  sitting.session.resize((Int(columns), Int(rows)))
  _ = sitting.render()
  for choice in choices {
    events = sitting.session.active_events()
    sitting.session.send_event(events[choice % events.size])
    _ = sitting.render()
  }
}
