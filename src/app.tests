import extra/term_ui as ui
import ./sitting { Sitting, after_keys, solution_keys }

test "the best escape is the one that's marked" {
  var sitting = Sitting.new(1)
  expect sitting.press("da" + solution_keys(1)).text().contains("◆···")
  expect sitting.press("r" + solution_keys(1)).text().contains("★···")
  expect sitting.press("rda" + solution_keys(1)).text().contains("★···")
}

test "each chamber keeps its own mark, and the last alone doesn't end the game" {
  var sitting = Sitting.new(14)
  expect sitting.press(solution_keys(14)).text().contains("Out, without")
  expect sitting.press("\rnad" + solution_keys(2)).text().contains("Out! Enter")
  for _ in chambers.all { expect sitting.press("n").text().contains("·◆···········★") }
}

test "each chamber keeps its own try, and undo acts only on the open one" {
  var sitting = Sitting.new(1)
  sunk = sitting.press("dwww").text()
  expect sunk.contains("4 (par 17)") and sunk.contains("░▗▖░")
  expect sitting.press("nas").text().contains("2 (par 20)")
  expect sitting.press("p").text() == sunk

  standing = sitting.press("u").text()
  expect standing.contains("3 (par 17)") and standing == after_keys(1, "dww").text()
  expect sitting.press("n").text() == after_keys(2, "as").text()
  expect sitting.press("uuu").text() == after_keys(2, "").text()
  expect sitting.press("p").text() == standing
}

test "a try keeps its mirrors and its restart, but not its refusal" {
  var sitting = Sitting.new(9)
  expect not ui.highlighted_text(sitting.press("dww")).is_blank()

  back = sitting.press("np")
  expect back.text().contains("2 (par") and back.text().contains("| [\\]")
  expect ui.highlighted_text(back).is_blank() and back.text().contains("Step on the rim")
  expect sitting.press("rnp").text() == after_keys(9, "").text()
  expect sitting.press("u").runs() == back.runs()
}

test "a chamber that was left by Enter is still escaped, until r starts it again" {
  var sitting = Sitting.new(1)
  escaped = sitting.press("dwwwwwaaaasssssss").text()
  expect escaped.contains("17 (par") and escaped.contains("Out, without") and escaped.contains("★·")
  expect sitting.press("\rp").text() == escaped

  restarted = sitting.press("r").text()
  expect restarted.contains("0 (par 17)") and restarted.contains("★·")
}
