// What's highlighted and said when a move is refused.
import colors { ColorSupport }
import extra/term_ui as ui
import ./sitting { Sitting }

test "a far-off scratch is highlighted and named, until the next move" {
  var sitting = Sitting.new(4)
  refused = sitting.press("dds")
  expect ui.highlighted_text(refused).words().list() == ["///", "///"]
  expect refused.text().contains("hit a scratch") and refused.text().contains("2 (par")

  // Pushing the reflection on the other side is the same push.
  expect ui.highlighted_text(sitting.press("w")) == ui.highlighted_text(refused)
  expect ui.highlighted_text(sitting.press("a")).is_blank()
}

test "walking off the rim, where no wall is drawn, highlights the dust" {
  var sitting = Sitting.new(9)
  refused = sitting.press("dww")
  expect refused.text().contains("walk into a wall")
  expect ui.highlighted_text(refused).words().list() == ["`▄▄'", ",▀▀."]
}

test "a true piece that's in the way isn't drawn as a reversed block, which is blank" {
  var sitting = Sitting.new(2)
  sitting.session.resize((54, 13))
  lit = ui.highlighted_text(sitting.press("ds"))
  expect lit.words().count() == 2 and not lit.contains("██")
}

test "when glass would hit the dust, the dust is highlighted" {
  var sitting = Sitting.new(6)
  refused = sitting.press("dassdwdwwsaaawdwdssss")
  expect refused.text().contains("hit you")
  expect ui.highlighted_text(refused).contains("`▄▄'")
}

test "a scratch or a pit that's to blame shows from under the dust or glass" {
  (number, keys, sentence, large, small) = each(
    (7, "ssdsa", "hit a scratch", "`▄▄'\n/// ", "@/"),
    (11, "swwwadwwwwwwdwa", "land on a scratch", "`▄▄'\n/// ", "@/"),
    (5, "dssaa", "walk into an open", "■▛▜■\n╰──╯", "▐)"),
    (14, "aww ", "land on a scratch", "▟▛▜▙\n/// ", "▐/"),
  )

  (size, look) = each(((80, 24), large), ((54, 13), small))
  var sitting = Sitting.new(number, each(ColorSupport.true_color, :ansi16, :no_color))
  sitting.session.resize(size)
  refused = sitting.press(keys)
  expect ui.highlighted_text(refused).trim() == look.trim()
  expect refused.text().contains(sentence)
}
