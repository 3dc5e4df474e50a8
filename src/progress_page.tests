import extra/tui { Key }
import ./sitting { Sitting, after_keys, solution_keys, words_of }

test "the page has each chamber's number, name, mark, fewest steps and par, at each size" {
  var sitting = Sitting.new(14, each(ColorSupport.true_color, :no_color))
  _ = sitting.press("{solution_keys(14)}nda{solution_keys(1)}rnm")
  rows = each(13..=27)
  for columns in 54..=81 {
    sitting.session.resize((columns, rows))
    page = words_of(sitting.render())
    expect page.contains(" 1 ◆ First Light 19/17") and page.contains(" 14 ★ The Eyepiece 54/54")
    for number in 2..=13 {
      puzzle = chambers.all[number - 1]
      expect page.contains("{number} · {puzzle.name} -/{puzzle.solution.size}")
    }

    expect page.contains("2 of 14") and page.contains("Press any key") and not page.contains("…")
  }
}

test "the open chamber alone is pointed out, even without color" {
  number = each(1..=chambers.all.size)
  var sitting = Sitting.new(number, :no_color)
  page = sitting.press(each("m", "M")).text().replace(" ", "")
  expect page.contains(">{number}·") and page.count(">") == 1
}

test "any key only closes the page" {
  var sitting = Sitting.new(1)
  game = sitting.press("dw")
  expect sitting.press("m" + each("r", "q", "m", "n", "w", "\r")).runs() == game.runs()
  expect not sitting.session.has_quit()
}

test "a very long escape fits in the smallest window" {
  var sitting = Sitting.new(1)
  for _ in 0..5000 {
    sitting.state.step(:right)
    sitting.state.step(:left)
  }

  sitting.session.resize((54, 13))
  page = words_of(sitting.press(solution_keys(1) + "m"))
  expect page.contains("First Light 10017/17 8 · Logjam -/43") and not page.contains("…")
}

// Escapes from every chamber but the first, which is left open.
fn all_but_first(palette: ColorSupport = :true_color) -> Sitting {
  var sitting = Sitting.new(chambers.all.size, palette)
  for number in reverse 2..=chambers.all.size {
    expect not words_of(sitting.press(solution_keys(number))).contains("best/par")
    _ = sitting.press("p")
  }

  sitting
}

test "the ending opens by itself on the step that earns the last mark, and never again" {
  var sitting = all_but_first()
  expect not words_of(sitting.press("m")).contains("Daylight!")

  ending = words_of(sitting.press("xda" + solution_keys(1)))
  expect ending.contains("Daylight!") and ending.contains(">1 ◆ First Light 19/17")
  expect words_of(sitting.press("q")).contains("19 (par 17)") and not sitting.session.has_quit()

  // Nor does a key after the escape open it, or a second escape, or a better mark.
  for keys in ["s", "uuss", "r" + solution_keys(1)] {
    expect words_of(sitting.press(keys)).contains("(par 17)")
  }

  expect words_of(sitting.press("rm")).contains("Daylight!")
}

test "the ending is whole at each size, in color or not" {
  var sitting = all_but_first(each(ColorSupport.true_color, :no_color))
  _ = sitting.press(solution_keys(1))
  for rows in 13..=27 {
    for columns in 54..=81 {
      sitting.session.resize((columns, rows))
      page = words_of(sitting.render())
      expect page.contains("Daylight! You drift out of the kaleidoscope, the only one of you.")
      for at, puzzle in chambers.all {
        par = puzzle.solution.size
        expect page.contains("{at + 1} ★ {puzzle.name} {par}/{par}")
      }

      expect page.count("★") == 14
        and page.ends_with("Press Enter to go back.")
        and not page.contains("…")
    }
  }
}

test "the ending has its sunrise from 21 rows up" {
  var sitting = all_but_first()
  _ = sitting.press(solution_keys(1))
  (rows, has_sunrise) = each((21, true), (20, false))
  sitting.session.resize((54, rows))
  expect sitting.render().text().contains("`▄▄'") == has_sunrise
}

test "after the ending, the panel says Daylight in each chamber that stands escaped" {
  var sitting = all_but_first()
  first = words_of(sitting.press(solution_keys(1) + "\r"))
  expect first.contains("1. First Light") and first.contains("Daylight!")

  second = words_of(sitting.press("n"))
  for words in ["2. Narrow Ways", "Steps 20 (", "Daylight!"] { expect second.contains(words) }

  undone = words_of(sitting.press("u"))
  expect undone.contains("Steps 19 (") and undone.contains("Glass blocks corridors.")
  expect not undone.contains("Daylight!")
}

test "a key that's held along the last corridor doesn't close the ending" {
  var sitting = all_but_first()
  game = words_of(sitting.press("dwwwwwaaaa" + "\x1b[B".repeat(6)))
  expect game.contains("16 (par 17)")
  for keys in ["\x1b[B", "\x1b[B".repeat(13), "aHl\x1b[A"] {
    page = words_of(sitting.press(keys))
    expect page.contains("best/par") and page.ends_with("Press Enter to go back.")
  }

  escaped = sitting.press("\r").text()
  expect escaped.contains("1. First Light") and escaped.contains("17 (par 17)")
  expect words_of(sitting.press("ms")).contains("best/par")
  expect sitting.press("q").text() == escaped and not sitting.session.has_quit()
}

test "nor do repeats that arrive together with the last step" {
  var sitting = all_but_first()
  expect words_of(sitting.press("dwwwwwaaaa" + "\x1b[B".repeat(20))).contains("best/par")
}

test "with no marks, a key that moves only closes the page" {
  var sitting = Sitting.new(1)
  expect words_of(sitting.press("md")).contains("0 (par 17)")
}

// Which keys move the dust is found by trying them, in a place where it can go each way.
test "of all plain keys, just those that move the dust leave the ending open" {
  var ending = all_but_first()
  _ = ending.press(solution_keys(1) + each("", "\rrm"))
  size = each((80, 24), (54, 13), (20, 5))
  var keys: List<Key> = [
    :up,
    :down,
    :left,
    :right,
    :enter,
    :tab,
    :backspace,
    :escape,
    :home,
    :end,
    :page_up,
    :page_down,
    :insert,
    :delete,
    :function(1),
  ]

  for byte in u8(' ')..=u8('~') { keys.push(:char(Char(byte))) }
  var moving_keys = 0
  for key in keys {
    moves = state_after_key(after_keys(1, "dwwwww").state, key, (80, 24)).play.now.steps == 7
    if moves { moving_keys += 1 }

    var expected = copy ending.state
    if not moves { expected.resume() }
    expect state_after_key(ending.state, key, size) == expected
  }

  expect moving_keys == 20
}

fn state_after_key(state: App, key: Key, size: (Int, Int)) -> App {
  var sitting = Sitting { state, session: ui.Session.new(size), palette: :true_color }
  sitting.session.send_event(:key(key, :plain))
  _ = sitting.render()
  sitting.state
}
