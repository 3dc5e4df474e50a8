// How each thing looks. Each kind has its own shape. Shards differ in color, or else by a letter.
import colors { ColorSupport }
import extra/tui { Color, Style }
import ./geometry { Mirrors }
import ./shard { Hue }

// A cell's picture in two sizes: four columns by two rows, and two columns by one.
pub data Shape { top: Text, bottom: Text, small: Text }
pub data Sprite { shape: Shape, style: Style }

fn shape(top: Str, bottom: Str, small: Str) -> Shape { Shape { top, bottom, small } }

fn painted(take outline: Shape, color: Color, background: Color) -> Sprite {
  Sprite { shape: outline, style: Style { color, background } }
}

pub const night = Color.rgb(8, 8, 16)
pub const brass = Color.rgb(235, 180, 70)
pub const alarm = Color.rgb(255, 90, 40)
pub const silver = Color.rgb(150, 205, 235)
pub const white = Color.rgb(255, 255, 255)
pub const dark_floor = Color.rgb(30, 28, 58)
pub const seam_floor = Color.rgb(38, 35, 70)
pub const light_floor = Color.rgb(46, 42, 82)

// In 16 colors the floor is blue, so sapphire is bright cyan.
pub table glass(hue: Hue, palette: ColorSupport) -> Color {
  :ruby     | _       => :rgb(255, 70, 120)
  :emerald  | _       => :rgb(50, 225, 115)
  :sapphire | :ansi16 => :numbered(14)
  :sapphire | _       => :rgb(70, 160, 255)
  :amethyst | _       => :rgb(205, 120, 255)
}

// The nearest of 16 colors to deep emerald is cyan, which would pass for sapphire.
table deep_glass(hue: Hue, palette: ColorSupport) -> Color {
  :ruby     | _       => :rgb(70, 15, 35)
  :emerald  | :ansi16 => :green
  :emerald  | _       => :rgb(10, 60, 38)
  :sapphire | :ansi16 => :cyan
  :sapphire | _       => :rgb(15, 40, 80)
  :amethyst | _       => :rgb(55, 28, 75)
}

// Walls and pits are plain gray. With any tint, 16 colors would make them as blue as the floor.
pub const wall = painted(shape("▓▓▓▓", "▓▓▓▓", "▓▓"), :rgb(122, 122, 122), light_floor)
pub const pit = painted(shape("╭──╮", "╰──╯", "()"), :rgb(140, 140, 140), :rgb(0, 0, 0))
pub const rim = painted(shape("╬╬╬╬", "╬╬╬╬", "╬╬"), brass, :rgb(90, 60, 15))
pub const exit = painted(shape("EXIT", "EXIT", ">>"), night, white)

pub fn floor(ground: Color) -> Sprite { painted(shape("    ", "    ", "  "), white, ground) }
pub fn scratch(ground: Color) -> Sprite { painted(shape(" ///", "/// ", "//"), white, ground) }
pub fn dust(ground: Color) -> Sprite { painted(shape("`▄▄'", ",▀▀.", "@ "), white, ground) }

pub fn sunk_glass(hue: Hue, is_true_piece: Bool, palette: ColorSupport) -> Sprite {
  outline = if is_true_piece { shape("░▗▖░", "░▝▘░", "░▪") } else { shape("░░░░", "░░░░", "░░") }
  painted(outline, glass(hue, palette), deep_glass(hue, palette))
}

// The sides of a cell on which the same shard goes on.
pub data Joins { up: Bool = false, down: Bool = false, left: Bool = false, right: Bool = false }

// The middle two columns of standing glass. A true piece is solid, and a reflection is hollow.
// Without color, each bears the initial of its kind, which for a true piece is a capital.
fn glass_core(hue: Hue, is_true_piece: Bool, palette: ColorSupport) -> Shape {
  initial = hue.name.first_bytes(1)
  match (is_true_piece, palette) {
    (true, :plain | :no_color) =>
      shape("█{initial.upper_ascii()}", "██", "█{initial.upper_ascii()}")
    (false, :plain | :no_color) => shape("▛{initial}", "▙▟", "▐{initial}")
    (true, _) => shape("██", "██", "██")
    (false, _) => shape("▛▜", "▙▟", "▐▌")
  }
}

// Only a shard's outer corners are cut off.
pub fn standing_glass(
  hue: Hue,
  is_true_piece: Bool,
  joins: Joins,
  ground: Color,
  palette: ColorSupport,
) -> Sprite {
  core = glass_core(hue, is_true_piece, palette)
  top = corner("▟", joins.up or joins.left) + core.top + corner("▙", joins.up or joins.right)
  bottom =
    corner("▜", joins.down or joins.left) + core.bottom + corner("▛", joins.down or joins.right)
  painted(shape(top, bottom, core.small), glass(hue, palette), ground)
}

fn corner(cut: Str, is_joined: Bool) -> Text {
  if is_joined { "█" } else { cut }
}

table seam_shape(mirrors: Mirrors) -> Shape {
  :vertical   => shape(" ⢸⡇ ", " ⢸⡇ ", "⢸⡇")
  :horizontal => shape("⣀⣀⣀⣀", "⠉⠉⠉⠉", "⠶⠶")
  :rising     => shape("  ⡠⠊", "⡠⠊  ", "⡠⠊")
  :falling    => shape("⠑⢄  ", "  ⠑⢄", "⠑⢄")
  :cross      => shape("⣀⣸⣇⣀", "⠉⢹⡏⠉", "⢾⡷")
  :diagonals  => shape("⠑⢄⡠⠊", "⡠⠊⠑⢄", "⡱⢎")
  :star       => shape("⣑⣼⣧⣊", "⡩⢻⡟⢍", "⣿⣿")
}

// Floor that these mirrors run through.
pub fn seam(mirrors: Mirrors, ground: Color) -> Sprite {
  painted(seam_shape(mirrors), silver, ground)
}

// Half of this sprite and half of the one under it: the upper half if it's large, or else the left.
pub fn Sprite.uncovering(self, beneath: Sprite) -> Sprite {
  small = "{@shape.small.char_list()[0]}{beneath.shape.small.char_list()[1]}"
  Sprite { ..self, shape: shape(@shape.top, beneath.shape.bottom, small) }
}

// In reverse video, a full block would pass for bare floor, and bare floor for a true piece.
fn fit_to_reverse(row: Str) -> Text {
  if row.is_blank() { "!".repeat(row.size) } else { row.replace("█", "■") }
}

// Reverse video marks it even where there's no color.
pub fn Sprite.highlighted(self) -> Sprite {
  Sprite {
    shape: shape(
      fit_to_reverse(@shape.top),
      fit_to_reverse(@shape.bottom),
      fit_to_reverse(@shape.small),
    ),
    style: Style {
      color: :rgb(255, 235, 0),
      background: :rgb(230, 40, 0),
      bold: true,
      reverse: true,
    },
  }
}
