// The page that says what everything is.
import colors { ColorSupport }
import extra/term_ui as ui
import ./picture { Scale }
import ./sprites { Joins, Sprite }
import ./theme

pub const width = 64
pub const height = 25
const large_height = 24  // the least that has room for large sprites
const small_height = 15  // with small sprites, in the narrowest window

const ground = sprites.dark_floor
const reflection = "A reflection. Push one, and all move or none does."

fn legend(palette: ColorSupport) -> List<(Sprite, Text)> {
  [
    (sprites.dust(ground), "You, a speck of dust. You have no double."),
    (sprites.exit, "The way out."),
    (
      sprites.standing_glass(:ruby, true, Joins {}, ground, palette),
      "A true shard. Walk into it to push it.",
    ),
    (sprites.standing_glass(:ruby, false, Joins {}, ground, palette), reflection),
    (sprites.pit, "A pit. You can't cross until glass fills it."),
    (sprites.sunk_glass(:ruby, true, palette), "Sunk glass. A dot marks the true piece."),
    (sprites.scratch(ground), "A scratch. It stops glass, but not you."),
    (sprites.seam(:cross, ground), "The active mirrors. Anything can cross them."),
    (sprites.rim, "The rim. Step onto it to change the mirrors."),
  ]
}

const letters = "R ruby, E emerald, S sapphire, A amethyst. Lowercase is a reflection."
const moving = "Move with the arrows, WASD or hjkl."
const par = "Escape in par for a ★."
const leaving = "Press any key to go back."

// Either way, this takes three lines in the narrowest window.
table footer(palette: ColorSupport) -> Text {
  :plain or :no_color => "{letters} {moving}\n{par} {leaving}"
  else                => "{moving} {par}\n{leaving}"
}

// In a short window the sprites shrink, and then the blank lines go.
pub fn show(columns: Size, rows: Size, palette: ColorSupport) {
  scale: Scale = if rows >= large_height { :large } else { :small }
  is_spaced = rows >= small_height

  // With no row to spare, a footer that wraps takes the blank line below the title.
  does_footer_wrap = footer(palette).lines().any(line => line.char_count() > min(columns, width))
  is_crowded = rows == large_height and does_footer_wrap
  ui.label(theme.title, style: theme.heading)
  if is_spaced and not is_crowded { ui.label("") }
  for (sprite, meaning) in legend(palette) {
    // If the large shard and its reflection touched, they would read as one piece.
    if scale is :large and meaning == reflection { ui.label("") }
    ui.row(gap: 2, () => {
      ui.canvas(width: :fixed(scale.columns), height: :fixed(scale.rows), (edit frame) => {
        picture.put_sprite(edit frame, 0, 0, sprite, scale)
      })

      ui.text(meaning, width: :fill)
    })
  }

  if is_spaced { ui.label("") }
  ui.text(footer(palette))
}
