// Windows that are small, or too small for the picture.
import random
import ./app
import ./sitting { Sitting, after_keys, solution_keys }

test "the smallest window says how to quit, and how to leave the help" {
  var sitting = Sitting.new(14)
  sitting.session.resize((54, 13))
  (key, words) = each(("", "quit"), ("?", "Press any key"))
  expect sitting.press(key).text().contains(words)
}

test "from 54 by 13 up, no words are cut off, and every action is listed" {
  (number, rows) = (each(1, 9, 14), each(13..=27))
  for columns in 54..=81 {
    var sitting = Sitting.new(number)
    sitting.session.resize((columns, rows))
    game = sitting.render().text()
    for words in ["move", "undo", "restart", "previous", "solution", "my progress", "?", "quit"] {
      expect game.contains(words)
    }

    expect game.contains("Space") == (number != 1)
    for key in "?xvx xmx".chars { expect not sitting.press("{key}").text().contains("…") }
  }
}

test "a window that's too small says so" {
  var sitting = Sitting.new(1)
  sitting.session.resize((40, 10))
  expect sitting.render().text().contains("too small")
}

test "while the window is too small, nothing moves, then or later" {
  var sitting = Sitting.new(1)
  before = sitting.press("dww")
  expect before.text().contains("3 (par")

  sitting.session.resize((30, 5))
  _ = sitting.press(each("wuur", "\x1b[A", "K", "z", "\x7f", "R"))
  sitting.session.resize((80, 24))
  expect sitting.render().runs() == before.runs()
  expect sitting.press("u").text() == after_keys(1, "dw").text()
}

test "while the window is too small, Enter only goes back from the solution" {
  var sitting = Sitting.new(14)
  _ = sitting.press("a")
  before = copy sitting.state
  _ = sitting.watch(4)
  sitting.session.resize(each((53, 13), (54, 12), (1, 1), (0, 0)))

  // The key may come before the notice has been drawn.
  if each(true, false) { _ = sitting.render() }
  _ = sitting.press("\r")
  expect sitting.state == before
}

test "a chamber that doesn't fit can be left for one that does" {
  var sitting = Sitting.new(2)
  sitting.session.resize((50, 13))
  before = sitting.press("as").text()
  expect before.contains("2 (par 20)")

  // Keys that arrive together are each judged by the chamber that's open by then.
  if each(true, false) {
    expect sitting.press("n").text().contains("too small")
    expect sitting.press("wp").text() == before
  } else {
    expect sitting.press("nwpu").text().contains("1 (par 20)")
  }

  sitting.session.resize((80, 24))
  expect sitting.press("n").text() == after_keys(3, "").text()
}

test "the keys that don't change the try still work in a window that's too small" {
  (keys, key) =
    each(("", "n"), ("", "p"), ("", " "), ("", "v"), ("", "m"), ("", "?"), (solution_keys(9), "\r"))
  var sitting = Sitting.new(9)
  _ = sitting.press(keys)
  sitting.session.resize((30, 5))
  _ = sitting.press(key)
  sitting.session.resize((80, 24))
  expect sitting.render().text() == after_keys(9, keys + key).text()
}

type KeyChoices = List<u8> where it.size <= 30

test "a key changes the try as usual, unless the notice is showing" (
  number: app.ChamberNumber,
  choices: KeyChoices,
  seed: u64,
) {
  keys = ["w", "a", "s", "d", "u", "r", "n", "p", " ", "v", "m", "?", "\r"]
  var sitting = Sitting.new(number), roomy = Sitting.new(number), rng = random.new(seed)
  for choice in choices {
    // These sizes are on each side of what each chamber needs.
    sitting.session.resize((48 + rng.below(8), 10 + rng.below(5)))
    is_blind = sitting.render().text().contains("too small")
    key = keys[choice % keys.size]
    match sitting.state.mode {
      :playing if is_blind and "wasdur".contains(key) => {}
      :watching(_) if is_blind and key == "\r" => _ = roomy.press("x")  // It only goes back.
      else => _ = roomy.press(key)
    }

    _ = sitting.press(key)
    expect sitting.state == roomy.state
  }
}

test "a window that shrinks during a solution doesn't say that q quits" {
  var sitting = Sitting.new(1)
  _ = sitting.press("v")
  sitting.session.resize((40, 10))
  notice = sitting.render().text()
  expect notice.contains("too small") and not notice.contains("quit")
}
