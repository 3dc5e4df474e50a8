import ./sitting { Sitting, words_of }

test "? shows the whole legend, until a key is pressed" {
  var sitting = Sitting.new(1)
  sitting.session.resize(each((80, 24), (60, 16)))
  game = sitting.render().text()
  page = sitting.press("?").text()
  expect page.contains("A scratch.") and page.contains("Press any key")
  expect sitting.press("\r").text() == game
}

test "the legend has each shape beside its meaning" {
  var sitting = Sitting.new(1)
  sitting.session.resize((60, 16))
  page = sitting.press("?").text()
  for entry in [
    "@   You", ">>  The way out", "██  A true", "▐▌  A reflection", "()  A pit", "░▪  Sunk",
    "//  A scratch", "⢾⡷  The active", "╬╬  The rim",
  ] {
    expect page.contains(entry)
  }
}

test "in the help's large pictures, a blank line parts the true shard from its reflection" {
  (palette, rows) = (each(ColorSupport.true_color, :no_color), each(24..=27))
  for columns in 54..=81 {
    var sitting = Sitting.new(1, palette)
    sitting.session.resize((columns, rows))
    lines = sitting.press("?").text().lines()
    at = lines.find_where(line => line.contains("A true shard")) else panic("no true shard")
    expect lines[at + 1].contains("▜██▛") and lines[at + 2].is_blank()
    expect lines[at + 3].contains("A reflection") and lines[at + 4].contains("▜▙▟▛")
  }
}

test "without color, the legend has the lettered glass" {
  var sitting = Sitting.new(1, :no_color)
  sitting.session.resize((54, 13))
  page = sitting.press("?").text()
  expect page.contains("█R  A true") and page.contains("▐r  A reflection")
}

test "the help explains the letters just when there's no color, and loses no words to them" {
  (palette, rows) = (each(ColorSupport.no_color, :plain, :ansi16), each(13..=27))
  for columns in 54..=81 {
    var sitting = Sitting.new(1, palette)
    sitting.session.resize((columns, rows))
    page = words_of(sitting.press("?"))
    for words in ["R ruby, E emerald, S sapphire, A amethyst.", "Lowercase is a reflection."] {
      expect page.contains(words) == (palette is not :ansi16)
    }

    for words in ["change the mirrors.", "WASD or hjkl.", "for a ★.", "any key to go back."] {
      expect page.contains(words)
    }

    expect not page.contains("…")
  }
}

test "the line below the title is blank only where the window can spare it" {
  (size, palette, is_blank) = each(
    ((80, 24), ColorSupport.true_color, true),
    ((54, 25), ColorSupport.true_color, true),
    ((54, 15), ColorSupport.true_color, true),
    ((80, 24), ColorSupport.no_color, false),
    ((54, 24), ColorSupport.true_color, false),
    ((54, 14), ColorSupport.true_color, false),
  )

  var sitting = Sitting.new(1, palette)
  sitting.session.resize(size)
  lines = sitting.press("?").text().lines()
  expect lines[0].trim() == "Inside the Kaleidoscope" and lines[1].is_blank() == is_blank
}

test "the pictures are large from 24 rows up" {
  (rows, entry) = each((24, "EXIT  The way out"), (23, ">>  The way out"))
  var sitting = Sitting.new(1)
  sitting.session.resize((80, rows))
  expect sitting.press("?").text().contains(entry)
}
