// Checks a picture cell by cell against how a scene should look. It shares nothing with the code
// that draws, and takes its reflections from the plain model.
import colors { ColorSupport }
import extra/tui { Color, Frame, Style }
import ./geometry { Cell, Mirrors }
import ./model
import ./picture { Scale }
import ./scene { Obstruction, Scene, Tile }
import ./shard { Hue }

// Each look is the two rows of a large cell and then a small cell, with a bar between them.
table tile_look(tile: Tile) -> Str {
  :outside or :floor => "    |    |  "
  :wall              => "▓▓▓▓|▓▓▓▓|▓▓"
  :pit               => "╭──╮|╰──╯|()"
  :scratch           => " ///|/// |//"
  :rim               => "╬╬╬╬|╬╬╬╬|╬╬"
  :exit              => "EXIT|EXIT|>>"
}

table mirror_look(lines: Str) -> Str {
  ""    => "    |    |  "
  "|"   => " ⢸⡇ | ⢸⡇ |⢸⡇"
  "-"   => "⣀⣀⣀⣀|⠉⠉⠉⠉|⠶⠶"
  "/"   => "  ⡠⠊|⡠⠊  |⡠⠊"
  "\\"  => "⠑⢄  |  ⠑⢄|⠑⢄"
  "|-"  => "⣀⣸⣇⣀|⠉⢹⡏⠉|⢾⡷"
  "/\\" => "⠑⢄⡠⠊|⡠⠊⠑⢄|⡱⢎"
  else  => "⣑⣼⣧⣊|⡩⢻⡟⢍|⣿⣿"
}

// A mirror runs through the cells that are their own reflections in it.
fn mirrors_through(cell: Cell, mirrors: Mirrors) -> Text {
  var lines = ""
  for line in model.lines_of(mirrors).chars {
    if model.bounce(cell, line) == cell { lines.push_char(line) }
  }

  lines
}

fn corner(glass: [Cell], cell: Cell, dx: Int, dy: Int, cut: Str) -> Text {
  beside = [Cell { ..cell, x: cell.x + dx }, Cell { ..cell, y: cell.y + dy }]
  if beside.any(other => glass.has(other)) { "█" } else { cut }
}

// The middle of standing glass. It's lettered with its kind, if one is given.
table core_look(is_true: Bool, kind: Hue?) -> (Str, Str, Str) {
  true  | none            => ("██", "██", "██")
  true  | some(:ruby)     => ("█R", "██", "█R")
  true  | some(:emerald)  => ("█E", "██", "█E")
  true  | some(:sapphire) => ("█S", "██", "█S")
  true  | some(:amethyst) => ("█A", "██", "█A")
  false | none            => ("▛▜", "▙▟", "▐▌")
  false | some(:ruby)     => ("▛r", "▙▟", "▐r")
  false | some(:emerald)  => ("▛e", "▙▟", "▐e")
  false | some(:sapphire) => ("▛s", "▙▟", "▐s")
  false | some(:amethyst) => ("▛a", "▙▟", "▐a")
}

fn standing_look(glass: [Cell], cell: Cell, is_true: Bool, kind: Hue?) -> Text {
  (top, bottom, small) = core_look(is_true, kind)
  upper = corner(glass, cell, -1, -1, "▟") + top + corner(glass, cell, 1, -1, "▙")
  lower = corner(glass, cell, -1, 1, "▜") + bottom + corner(glass, cell, 1, 1, "▛")
  "{upper}|{lower}|{small}"
}

// Paints from the bottom up: the tiles, sunk glass, the dust and standing glass.
fn looks_of(shown: Scene, palette: ColorSupport, lit: Set<Cell>) -> Map<Cell, (Text, Hue?)> {
  var looks = Map<Cell, (Text, Hue?)>()
  for cell, tile in shown.layout.tiles {
    lines = mirrors_through(cell, shown.mirrors())
    looks[cell] = (if tile is :floor { mirror_look(lines) } else { tile_look(tile) }, none)
  }

  var dotted = List<Cell>()
  for piece in shown.shards.filter(piece => piece.is_sunk).reversed() {
    dotted.extend(piece.cells)
    for cell in model.seen(shown, piece) {
      looks[cell] = (if dotted.has(cell) { "░▗▖░|░▝▘░|░▪" } else { "░░░░|░░░░|░░" }, piece.hue)
    }
  }

  if shown.tile_at(shown.dust) is not :exit { looks[shown.dust] = ("`▄▄'|,▀▀.|@ ", none) }

  for piece in shown.shards.filter(piece => not piece.is_sunk).reversed() {
    glass = model.seen(shown, piece)
    for cell in glass {
      kind: Hue? = if palette is :no_color and not lit.has(cell) { piece.hue } else { none }
      looks[cell] = (standing_look(glass, cell, piece.cells.has(cell), kind), piece.hue)
    }
  }

  looks
}

// A tile that's to blame has the lower half of a large cell, and the right half of a small one.
fn lit_look(look: Str, tile: Tile, is_tile_blamed: Bool) -> Text {
  if look == tile_look(:floor) { return "!!!!|!!!!|!!" }

  var lit = ""
  for at, symbol in look.char_list() {
    lit.push_char(
      if is_tile_blamed and at is 5..=8 | 11 { tile_look(tile).char_list()[at] } else { symbol }
    )
  }

  lit.replace("█", "■")
}

// What a player would call a color.
fn hue_of(color: Color) -> Hue? {
  :rgb(red, green, blue) = color else return none
  if red > max(green, blue) { return :ruby }
  if green > max(red, blue) { return :emerald }
  if blue > green > red { :sapphire } else if blue > red > green { :amethyst } else { none }
}

// Each character of the frame with its style, by row and then column.
pub fn marks_of(frame: Frame) -> List<List<(Char, Style)>> {
  frame.runs().map(runs => {
    var marks = runs.flat_map(run => run.text.char_list().map(symbol => (symbol, run.style)))
    marks.grow_to(frame.columns, (' ', Style {}))
    marks
  })
}

// Expects `shown` in the middle of the frame's first `columns` columns, with just `lit`
// highlighted, on account of `blamed`.
pub fn expect_picture(
  frame: Frame,
  columns: Int,
  scale: Scale,
  palette: ColorSupport,
  shown: Scene,
  lit: Set<Cell>,
  blamed: [Obstruction],
) {
  (width, height) = if scale is :large { (4, 2) } else { (2, 1) }
  marks = marks_of(frame)
  for cell, (look, hue) in looks_of(shown, palette, lit) {
    tile = shown.tile_at(cell)
    is_tile_blamed = blamed.any(found => found.cell == cell and found.obstacle.name == tile.name)
    expected = if lit.has(cell) { lit_look(look, tile, is_tile_blamed) } else { look }
    parts = expected.split('|').list()
    left = (columns - width) / 2 + cell.x * width
    top = (frame.rows - height) / 2 + cell.y * height

    // Half of a large cell may be cut off, but never all of one.
    expect top + height > 0 and top < frame.rows
    for row in max(top, 0)..min(top + height, frame.rows) {
      var drawn = ""
      for (symbol, style) in marks[row][left..left + width] {
        drawn.push_char(symbol)
        expect (cell, style.reverse) == (cell, lit.has(cell))
        expect symbol == ' ' or style.color != style.background
        if hue is not none and not lit.has(cell) {
          expect (cell, hue_of(style.color)) == (cell, hue)
        }
      }

      expect (cell, drawn[..]) == (cell, parts[if scale is :large { row - top } else { 2 }])
    }
  }
}
