import ./sitting { Sitting, after_keys }

test "Not saving shows just when it's so, even in a window that's too small" {
  var sitting = Sitting.new(each(1, 14))
  sitting.is_saving = each(true, false)
  _ = sitting.press(each("", " ", "v"))
  for columns in [10, 30, 49, 50, 53, 54, 72, 80] {
    for rows in 2..=27 {
      sitting.session.resize((columns, rows))
      expect sitting.render().text().contains("Not saving") != sitting.is_saving
    }
  }
}

test "Not saving hides nothing but the title of a short window" {
  (number, keys) = each((7, "ssdsa"), (13, "wdsass"), (14, ""))
  var saving = Sitting.new(number), unsaved = Sitting.new(number)
  unsaved.is_saving = false
  size = (each(54, 80), each(13..=27))
  saving.session.resize(size)
  unsaved.session.resize(size)
  replaced = if size.1 < height { "Inside the Kaleidoscope" } else { "" }
  expect unsaved.press(keys).text().replace("Not saving", replaced).words().list()
    == saving.press(keys).text().words().list()
}

test "the notice of a damaged save is whole, and stays until any key, which does its usual job" {
  var sitting = Sitting { state: App.after_damage(), palette: :true_color }
  for size in [(54, 13), (40, 10), (80, 24)] {
    sitting.session.resize(size)
    sitting.session.advance(1m)
    screen = sitting.render().text()
    expect screen.contains("save was damaged") and screen.contains("kept.")
  }

  key = each("d", "a", "x", "n", "m", "\t", "\x01")
  expect sitting.press(key).text() == after_keys(1, key).text()
}
