// The page that says what everything is.
import colors { ColorSupport }
import extra/term_ui as ui
import ./picture { Scale }
import ./sprites { Joins, Sprite }
import ./theme

const width = 64

// The page at its tallest, with large pictures, every blank line and a footer of three lines.
const full_height = 25

// With large pictures, it can lose one line: the footer's third, or the blank one below the title.
const large_height = full_height - 1

// With small pictures, every blank line and a footer of three lines.
const small_height = 15

table Fit  | scale: Scale | has_gap_below_title: Bool | has_gap_above_footer: Bool {
  large    | :large       | true                      | true
  crowded  | :large       | false                     | true
  small    | :small       | true                      | true
  smallest | :small       | false                     | false
}

data Entry {
  sprite: Sprite,
  meaning: Text,
  stands_apart: Bool = false,  // its large picture needs a blank line above it
}

const ground = sprites.dark_floor

fn legend(palette: ColorSupport) -> List<Entry> {
  [
    Entry { sprite: sprites.dust(ground), meaning: "You, a speck of dust. You have no double." },
    Entry { sprite: sprites.exit, meaning: "The way out." },
    Entry {
      sprite: sprites.standing_glass(:ruby, true, Joins {}, ground, palette),
      meaning: "A true shard. Walk into it to push it.",
    },
    Entry {
      sprite: sprites.standing_glass(:ruby, false, Joins {}, ground, palette),
      meaning: "A reflection. Push one, and all move or none does.",
      stands_apart: true,  // If it touched the true shard, they would read as one piece.
    },
    Entry { sprite: sprites.pit, meaning: "A pit. You can't cross until glass fills it." },
    Entry {
      sprite: sprites.sunk_glass(:ruby, true, palette),
      meaning: "Sunk glass. A dot marks the true piece.",
    },
    Entry { sprite: sprites.scratch(ground), meaning: "A scratch. It stops glass, but not you." },
    Entry {
      sprite: sprites.seam(:cross, ground),
      meaning: "The active mirrors. Anything can cross them.",
    },
    Entry { sprite: sprites.rim, meaning: "The rim. Step onto it to change the mirrors." },
  ]
}

const letters = "R ruby, E emerald, S sapphire, A amethyst. Lowercase is a reflection."
const moving = "Move with the arrows, WASD or hjkl."
const star = "Escape in par for a ★."
const leaving = "Press any key to go back."

// Either way, this takes three lines in the narrowest window.
table footer(palette: ColorSupport) -> Text {
  :plain or :no_color => "{letters} {moving}\n{star} {leaving}"
  else                => "{moving} {star}\n{leaving}"
}

fn fit_for(columns: Size, rows: Size, palette: ColorSupport) -> Fit {
  if rows >= full_height { return :large }
  if rows >= large_height {
    does_footer_wrap = footer(palette).lines().any(line => line.char_count() > min(columns, width))
    return if does_footer_wrap { :crowded } else { :large }
  }

  if rows >= small_height { :small } else { :smallest }
}

fn Entry.show(self, scale: Scale) {
  if @stands_apart and scale is :large { ui.label("") }
  ui.row(gap: 2, () => {
    ui.canvas(width: :fixed(scale.columns), height: :fixed(scale.rows), (edit frame) => {
      picture.put_sprite(edit frame, 0, 0, @sprite, scale)
    })

    ui.text(@meaning, width: :fill)
  })
}

// The page is centered by its full height, so in any shorter window it begins at the top.
pub fn show(columns: Size, rows: Size, palette: ColorSupport) {
  fit = fit_for(columns, rows, palette)
  theme.centered((width, full_height), (columns, rows), () => {
    ui.label(theme.title, style: theme.heading)
    if fit.has_gap_below_title { ui.label("") }
    for entry in legend(palette) { entry.show(fit.scale) }
    if fit.has_gap_above_footer { ui.label("") }
    ui.text(footer(palette))
  })
}
