// What the keys do in general. The pages, peeks, solutions and small windows have their own tests.
import ./chambers
import ./sitting { Sitting, after_keys, solution_keys }

test "the arrows, WASD and hjkl all move" {
  by_arrows = after_keys(1, "\x1b[C\x1b[A\x1b[D\x1b[B").text()
  expect by_arrows.contains("4 (par 17)")
  expect after_keys(1, each("dwas", "DWAS", "lkhj")).text() == by_arrows
}

test "undo and restart go back" {
  expect after_keys(1, each("dwuu", "dwz\x7f", "dwr")).text() == after_keys(1, "").text()
}

test "n and p go round the chambers, and Enter waits for an escape" {
  expect after_keys(1, "n").text().contains("2. Narrow Ways")
  expect after_keys(1, "p").text().contains("14. The Eyepiece")
  expect after_keys(1, each("pn", "\r")).text() == after_keys(1, "").text()
}

test "the whole game can be played on 80 by 24, with nothing cut off" {
  var sitting = Sitting.new(1)
  for number in 1..=chambers.all.size {
    opening = sitting.press("\r").text()
    expect opening.contains("EXIT") and opening.contains("quit") and not opening.contains("…")
    ending = sitting.press(solution_keys(number)).text()
    expect ending.contains(if number == chambers.all.size { "Daylight!" } else { "Out, without" })
  }
}

test "the key that leaves a page, a peek or a solution doesn't also change the try" {
  keys = "a" + each("?", "m", " ", "v") + each("a", "u", "r")
  expect after_keys(14, keys).text() == after_keys(14, "a").text()
}

test "q quits just when the screen says that it does" {
  var sitting = Sitting.new(9)
  sitting.session.resize((each(30, 49, 54, 80), each(5, 10, 13, 24)))
  screen = sitting.press(each("", " ", "v", "m", "?", solution_keys(9))).text()
  _ = sitting.press("q")
  expect sitting.session.has_quit() == screen.contains("quit")
}

test "any keys can be pressed on a screen of any size" (
  number: app.ChamberNumber,
  columns: u8,
  rows: u8,
  choices: List<u8>,
) {
  var sitting = Sitting.new(number)
  sitting.session.resize((Int(columns), Int(rows)))
  _ = sitting.render()
  for choice in choices {
    events = sitting.session.active_events()
    sitting.session.send_event(events[choice % events.size])
    _ = sitting.render()
  }
}

test "the letters work with Caps Lock" {
  var sitting = Sitting.new(1)
  for (keys, steps) in [("DW", 2), ("U", 1), ("Z", 0), ("DWR", 0), ("U", 2)] {
    expect sitting.press(keys).text().contains("Steps   {steps} (")
  }

  expect sitting.press("N").text() == after_keys(2, "").text()
  expect sitting.press("P").text() == after_keys(1, "dw").text()
  expect sitting.press("V").text().contains("play on from here")
  expect sitting.press("X").text() == after_keys(1, "dw").text()
}
