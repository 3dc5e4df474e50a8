import colors { ColorSupport }
import extra/tui { Frame }
import ./sitting { Sitting, solution_keys }

// The page's words, with one space between them.
fn words_of(page: Frame) -> Text { page.text().words().list().join(" ") }

test "the page has each chamber's number, name, mark, fewest steps and par, at each size" {
  var sitting = Sitting.new(14, each(ColorSupport.true_color, :no_color))
  _ = sitting.press("{solution_keys(14)}nda{solution_keys(1)}rnm")
  rows = each(13..=27)
  for columns in 54..=81 {
    sitting.session.resize((columns, rows))
    page = words_of(sitting.render())
    expect page.contains(" 1 ◆ First Light 19/17") and page.contains(" 14 ★ The Eyepiece 54/54")
    for number in 2..=13 {
      puzzle = chambers.all[number - 1]
      expect page.contains("{number} · {puzzle.name} -/{puzzle.solution.size}")
    }

    expect page.contains("2 of 14") and page.contains("Press any key") and not page.contains("…")
  }
}

test "the open chamber alone is pointed out, even without color" {
  number = each(1..=chambers.all.size)
  var sitting = Sitting.new(number, :no_color)
  page = sitting.press(each("m", "M")).text().replace(" ", "")
  expect page.contains(">{number}·") and page.count(">") == 1
}

test "any key only closes the page" {
  var sitting = Sitting.new(1)
  game = sitting.press("dw")
  expect sitting.press("m" + each("r", "q", "m", "n", "w", "\r")).runs() == game.runs()
  expect not sitting.session.has_quit()
}

test "a very long escape fits in the smallest window" {
  var sitting = Sitting.new(1)
  for _ in 0..5000 {
    sitting.state.step(:right)
    sitting.state.step(:left)
  }

  sitting.session.resize((54, 13))
  page = words_of(sitting.press(solution_keys(1) + "m"))
  expect page.contains("First Light 10017/17 8 · Logjam -/43") and not page.contains("…")
}
