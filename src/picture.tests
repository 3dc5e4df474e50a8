import random
import extra/term_ui as ui
import ./board { Board }
import ./chambers
import ./geometry { Direction, Symmetry }
import ./looks
import ./model
import ./plan
import ./shard { Hue }
import ./sitting { Sitting }

fn whole_picture(shown: Scene, highlights: [Obstruction], scale: Scale) -> Frame {
  side = 2 * shown.layout.radius + 1
  var frame = Frame.new((side * scale.columns, side * scale.rows))
  draw(edit frame, shown, highlights, scale, :true_color)
  frame
}

fn small_picture(shown: Scene, highlights: [Obstruction]) -> Frame {
  whole_picture(shown, highlights, :small)
}

test "each kind of thing has its own shape" {
  shown = plan.parse("# > #\n. @ R\no x o", [:vertical])
  expect small_picture(shown, []).text().lines() == ["▓▓>>▓▓", "▐▌@ ██", "()//()"]
}

test "a long shard is drawn as one piece" {
  var frame = Frame.new((12, 6))
  draw(edit frame, plan.parse(". . R\n. . R\n. @ .", [:vertical]), [], :large, :true_color)
  expect frame.text().lines()[..4]
    == ["▟▛▜▙ ⢸⡇ ▟██▙", "█▙▟█ ⢸⡇ ████", "█▛▜█ ⢸⡇ ████", "▜▙▟▛ ⢸⡇ ▜██▛"]
}

test "only the obstruction is highlighted" {
  shown = plan.parse("# > #\n. @ R\no x o", [:vertical])
  frame = small_picture(shown, [Obstruction { cell: Cell { x: 0, y: 1 }, obstacle: :scratch }])
  expect ui.highlighted_text(frame).trim() == "//"
}

test "the dust doesn't hide a reflection in a peek" {
  shown = plan.parse("# > #\n@ x R\n# # #", [:vertical])
  expect small_picture(shown, []).text().lines()[1] == "▐▌//██"
}

test "an exit that's to blame shows from under glass" {
  var shown = plan.parse("# > #\n. @ .\n# # #", [:vertical])
  shown.shards = [Shard { hue: :ruby, cells: [Cell { x: 0, y: -1 }] }]
  expect ui.highlighted_text(small_picture(shown, shown.obstructions())).trim() == "■>"
}

test "the picture shrinks to fit" {
  expect scale_for(6, 52, 24) == :large
  expect scale_for(6, 51, 24) == :small and scale_for(6, 52, 23) == :small
  expect scale_for(6, 26, 13) == :small
  expect scale_for(6, 25, 13) is none and scale_for(6, 26, 12) is none
}

// The cells of a small picture that show one of these characters.
fn cells_showing(frame: Frame, marks: [Char]) -> Set<Cell> {
  var cells = Set<Cell>()
  for row, line in frame.text().lines() {
    for column, mark in line.char_list() {
      if marks.has(mark) {
        cells.add(Cell { x: column / 2 - frame.rows / 2, y: row - frame.rows / 2 })
      }
    }
  }

  cells
}

test "the glass on the screen is symmetrical all through each solution" {
  puzzle = chambers.all[each(0..chambers.all.size)]
  var played = puzzle.start()
  for direction in puzzle.solution_steps() {
    _ = played.step(direction)
    frame = small_picture(played.scene, [])
    standing = cells_showing(frame, ['█', '▐'])
    sunk = cells_showing(frame, ['░'])
    sunk_or_hidden = cells_showing(frame, ['░', '@'])
    expect standing.size + sunk.size > 0
    for symmetry in Symmetry.all.filter(symmetry => played.scene.mirrors().links(symmetry)) {
      expect standing.all(cell => standing.has(symmetry.reflect(cell)))
      expect sunk.all(cell => sunk_or_hidden.has(symmetry.reflect(cell)))
    }
  }
}

fn expect_drawn(shown: Scene, highlights: [Obstruction], lit: [Cell]) {
  for scale in Scale.all {
    frame = whole_picture(shown, highlights, scale)
    looks.expect_picture(frame, frame.columns, scale, :true_color, shown, Set.of(lit), highlights)
  }
}

test "every cell has the right shape and color, all through each solution" {
  puzzle = chambers.all[each(0..chambers.all.size)]
  var played = puzzle.start()
  for direction in puzzle.solution_steps() {
    _ = played.step(direction)
    expect_drawn(played.scene, [], [])
  }
}

test "each mirror is drawn on the cells that it runs through" {
  bare = ". @ . . .\n" + ". . . . .\n".repeat(4)
  expect_drawn(plan.parse(bare, [each(Mirrors.all)]), [], [])
}

test "every obstruction lights up, whatever it is and whatever is drawn there" {
  shown = plan.parse("# > #\n. @ R\no x o", [:vertical])
  obstacle = each(Obstacle.all)
  cells = shown.layout.tiles.keys()
  for count in 0..=cells.size {
    var lit = copy cells[..count]
    blamed = lit.map(cell => Obstruction { cell, obstacle })
    if obstacle is :dust and count > 0 { lit.push(shown.dust) }
    expect_drawn(shown, blamed, lit)
  }
}

test "neighboring sectors have different shades" {
  (mirrors, cell) = (each(Mirrors.all), each(Symmetry.all).reflect(Cell { x: 2, y: 1 }))
  for line in model.lines_of(mirrors).chars {
    expect ground_at(mirrors, model.bounce(cell, line)) != ground_at(mirrors, cell)
  }
}

// What the eye gets from each character of a row, on a terminal with this palette: its shape, its
// ink and its paper. A full block and a space are both just a patch of one color.
fn as_seen(row: [tui.Run], palette: ColorSupport) -> List<(Char, Text, Text)> {
  var screen = tui.Pane.new(8, 1, 0)
  _ = screen.push(tui.format_runs(row + [tui.Run { text: "|" }], palette))
  screen.frame(0).runs()[0].flat_map(run => {
    var ink = "{run.style.color}".replace("usual", "light")
    var paper = "{run.style.background}".replace("usual", "dark")
    if run.style.reverse { swap(edit ink, edit paper) }
    run.text.char_list().map(symbol => match symbol {
      '█' => (' ', ink, ink)
      ' ' => (' ', paper, paper)
      else => (symbol, ink, paper)
    })
  })
}

fn appearance(sprite: Sprite, scale: Scale, palette: ColorSupport) -> List<(Char, Text, Text)> {
  var frame = Frame.new((scale.columns, scale.rows))
  put_sprite(edit frame, 0, 0, sprite, scale)
  frame.runs().flat_map(row => as_seen(row, palette))
}

fn sprites_along_solutions(palette: ColorSupport) -> List<Sprite> {
  var found = List<Sprite>()
  for puzzle in chambers.all {
    var played = puzzle.start()
    for direction in puzzle.solution_steps() {
      for cell, _ in played.scene.layout.tiles {
        found.push_unique(sprite_at(played.scene, cell, palette))
      }

      _ = played.step(direction)
    }
  }

  found
}

test "on any terminal, a highlighted cell looks like nothing that isn't highlighted" {
  lit = sprites_along_solutions(:true_color).map(sprite => sprite.highlighted())
  for palette in [ColorSupport.no_color, :ansi16, :ansi256, :true_color] {
    drawn = sprites_along_solutions(palette)
    for scale in Scale.all {
      unlit = Set.of(drawn.map(sprite => appearance(sprite, scale, palette)))
      mistaken = lit.filter(sprite => unlit.has(appearance(sprite, scale, palette)))
      expect (palette, scale, Set.of(mistaken.map(sprite => sprite.shape.small)))
        == (palette, scale, Set())
    }
  }
}

// Which of the eight basic colors a 16-color terminal is sent, and whether it's the bright one.
fn basic_color(color: Color) -> (Int, Bool) {
  sent = tui.format_runs([tui.Run { text: "x", style: tui.Style { color } }], :ansi16)
  for code in 30..=97 {
    if sent.contains(";{code}m") { return (code % 10, code >= 90) }
  }

  panic("no color was sent")
}

test "in 16 colors, each kind of glass is bright, and shares its color with no ground but its own" {
  hue = each(Hue.all)
  ink = sprites.standing_glass(hue, true, Joins {}, sprites.night, :ansi16).style.color
  (basic, is_bright) = basic_color(ink)
  expect is_bright
  for floor in [sprites.dark_floor, sprites.seam_floor, sprites.light_floor, sprites.night] {
    expect basic_color(floor).0 != basic
  }

  for other in Hue.all {
    sunk = sprites.sunk_glass(other, true, :ansi16).style
    expect (basic_color(sunk.color).0 == basic) == (other == hue)
    expect (basic_color(sunk.background).0 == basic) == (other == hue)
  }
}

fn style_at(small: Frame, cell: Cell) -> tui.Style {
  radius = small.rows / 2
  looks.marks_of(small)[cell.y + radius][2 * (cell.x + radius)].1
}

fn text_at(whole: Frame, scale: Scale, cell: Cell) -> List<Char> {
  radius = whole.rows / scale.rows / 2
  (left, top) = ((cell.x + radius) * scale.columns, (cell.y + radius) * scale.rows)
  looks.marks_of(whole)[top..top + scale.rows]
    .flat_map(row => row[left..left + scale.columns].map(((symbol, _)) => symbol))
}

test "without color, the last chamber's glass has eight looks, and a letter pairs them" {
  (scale, palette) = (each(Scale.all), each(ColorSupport.no_color, :plain))
  shown = chambers.all[13].start().scene
  var frame = Frame.new((13 * scale.columns, 13 * scale.rows))
  draw(edit frame, shown, [], scale, palette)

  var letters = Set<Char>(), kinds = Set<(Hue, Char)>()
  for piece in shown.shards {
    for cell in model.seen(shown, piece) {
      drawn = text_at(frame, scale, cell)
      [letter] = drawn.filter(mark => mark is 'a'..='z' | 'A'..='Z') else panic("not one letter")
      expect (letter is 'A'..='Z') == piece.cells.has(cell)
      letters.add(letter)
      kinds.add((piece.hue, letter.lower_ascii()))
    }
  }

  expect letters.size == 8 and kinds.size == 4
}

fn is_there(now: Scene, obstacle: Obstacle, cell: Cell) -> Bool {
  match obstacle {
    :wall => now.tile_at(cell) is :wall
    :pit => model.is_hole(now, cell)
    :scratch => now.tile_at(cell) is :scratch
    :rim => now.tile_at(cell) is :rim
    :exit => now.tile_at(cell) is :exit
    :shard => now.shards.any(piece => not piece.is_sunk and model.seen(now, piece).has(cell))
    :dust => cell == now.dust
  }
}

// Draws boards until a step is refused for this obstacle. Random play seldom comes upon some.
fn random_refusal(edit rng: random.Rng, obstacle: Obstacle) -> (Scene, List<Obstruction>) {
  loop {
    start = model.random_board(edit rng)
    for direction in Direction.all {
      var played = copy start
      if played.step(direction) is :refused(_, blamed)
          and blamed.any(found => found.obstacle == obstacle) {
        return (start.scene, blamed)
      }
    }
  }
}

test "whatever a refusal blames is highlighted where it is now" (seed: u64, obstacle: Obstacle) {
  var rng = random.new(seed)
  (now, blamed) = random_refusal(edit rng, obstacle)
  frame = small_picture(now, blamed)
  lit = now.layout.tiles.keys().filter(cell => style_at(frame, cell).reverse)
  for found in blamed {
    if now.tile_at(found.cell) is :outside {
      expect lit.has(now.dust)
    } else {
      expect lit.any(cell => is_there(now, found.obstacle, cell))
    }
  }
}

// What each refused step would show, and the peek, with the dust anywhere that it can stand.
fn refusals_around(start: Scene) -> List<(Scene, List<Obstruction>)> {
  var found = List<(Scene, List<Obstruction>)>()
  for dust, tile in start.layout.tiles {
    if tile is :exit { continue }
    placed = Board.new(Scene { ..start, dust }) catch _ { continue }
    for direction in Direction.all {
      var played = copy placed
      if played.step(direction) is :refused(_, blamed) { found.push((placed.scene, blamed)) }
    }

    turned = Scene { ..placed.scene, notch: start.next_notch() }
    found.push((turned, turned.obstructions().filter(hit => hit.obstacle is not :dust)))
  }

  found
}

// The characters by which a player knows a thing, at either size.
table telltales(obstacle: Obstacle) -> Str {
  :wall    => "▓"
  :pit     => "╭╮╰╯()"
  :scratch => "/"
  :rim     => "╬"
  :exit    => "EXIT>"
  :shard   => "■▛▜▙▟▐▌"
  :dust    => "▄▀@"
}

// Draws boards until this obstacle is blamed while it lies under `cover`.
fn random_covered_refusal(
  edit rng: random.Rng,
  obstacle: Obstacle,
  cover: Obstacle,
) -> (Scene, List<Obstruction>) {
  loop {
    for (shown, blamed) in refusals_around(model.random_board(edit rng).scene) {
      if blamed.any(found => found.obstacle == obstacle and is_there(shown, cover, found.cell)) {
        return (shown, blamed)
      }
    }
  }
}

test "a lit cell shows what's blamed there, and what's on top of it" (seed: u64) {
  set_time_limit(120s)  // It draws many boards to find each of these.
  (obstacle, cover) = each(
    (Obstacle.scratch, Obstacle.dust),
    (:scratch, :shard),
    (:pit, :shard),
    (:rim, :dust),
    (:exit, :shard),
  )

  var rng = random.new(seed)
  (shown, blamed) = random_covered_refusal(edit rng, obstacle, cover)
  for scale in Scale.all {
    frame = whole_picture(shown, blamed, scale)
    for found in blamed {
      if shown.tile_at(found.cell) is :outside { continue }
      drawn = text_at(frame, scale, found.cell)
      on_top = [Obstacle.shard, :dust].first_where(thing => is_there(shown, thing, found.cell))
      for thing in Obstacle.all {
        is_due = thing == on_top or (thing == found.obstacle and is_there(shown, thing, found.cell))
        expect not is_due or telltales(thing).char_list().any(mark => drawn.has(mark))
      }
    }
  }
}

test "however sunk shards overlap, the dots are their true pieces, and the colors are symmetrical" {
  mirrors = each(Mirrors.all)
  var shown = plan.parse("o o o\no @ o\no o o", [mirrors])
  pits = shown.layout.tiles.keys().filter(cell => cell != shown.dust)
  for first in pits {
    for second in pits {
      shown.shards = [
        Shard { hue: :ruby, cells: [first], is_sunk: true },
        Shard { hue: :emerald, cells: [second], is_sunk: true },
      ]
      frame = small_picture(shown, [])
      expect cells_showing(frame, ['▪']) == Set.of([first, second])
      for line in model.lines_of(mirrors).chars {
        expect pits.all(cell => style_at(frame, cell) == style_at(frame, model.bounce(cell, line)))
      }
    }
  }
}

test "a sunk true piece keeps its dot when another shard is reflected into its pit" {
  var sitting = Sitting.new(11)
  screen = sitting.press("sdwwddswawassaswsdddaaa").text()
  expect sitting.state.sight().0.shards.count(glass => glass.is_sunk) == 2
  expect screen.count("░▗▖░") == 2
}
