// Draws a scene, at one of two sizes.
import colors { ColorSupport }
import extra/tui { Color, Frame }
import ./geometry { Cell, Mirrors }
import ./scene { Obstacle, Obstruction, Scene, Tile }
import ./shard { Shard }
import ./sprites { Joins, Sprite }

pub table Scale | columns: Int | rows: Int {
  large         | 4            | 2
  small         | 2            | 1
}

// The largest scale at which a chamber fits. A large picture can spare the outer half of its top
// and bottom walls, which is what lets every chamber fit in 24 rows.
pub fn scale_for(radius: Size, columns: Int, rows: Int) -> Scale? {
  side = 2 * radius + 1
  Scale.all.first_where(
    scale => side * scale.columns <= columns and (side - 2) * scale.rows + 2 <= rows
  )
}

// Each active mirror, with a number that's 0 on it, and has a different sign on each side of it.
fn sides(mirrors: Mirrors, cell: Cell) -> List<(Mirrors, Int)> {
  var found = List<(Mirrors, Int)>()
  if mirrors.links(:flip_vertical) { found.push((:vertical, cell.x)) }
  if mirrors.links(:flip_horizontal) { found.push((:horizontal, cell.y)) }
  if mirrors.links(:flip_rising) { found.push((:rising, cell.x + cell.y)) }
  if mirrors.links(:flip_falling) { found.push((:falling, cell.x - cell.y)) }
  found
}

// Neighboring sectors have different shades.
fn ground_at(mirrors: Mirrors, cell: Cell) -> Color {
  signs = sides(mirrors, cell).map(((_, side)) => side.sign())
  if signs.has(0) { return sprites.seam_floor }
  if signs.count(sign => sign < 0) % 2 == 0 { sprites.light_floor } else { sprites.dark_floor }
}

fn floor_at(mirrors: Mirrors, cell: Cell) -> Sprite {
  ground = ground_at(mirrors, cell)
  match sides(mirrors, cell).filter(((_, side)) => side == 0) {
    [] => sprites.floor(ground)
    [(mirror, _)] => sprites.seam(mirror, ground)
    else => sprites.seam(mirrors, ground)
  }
}

fn terrain_at(shown: Scene, cell: Cell, palette: ColorSupport) -> Sprite {
  if shown.filling_at(cell) is some(index) {
    // Where shards share a pit, the first one's color keeps the pattern symmetrical.
    has_true_piece = shown.shards.any(glass => glass.is_sunk and glass.cells.has(cell))
    return sprites.sunk_glass(shown.shards[index].hue, has_true_piece, palette)
  }

  match shown.tile_at(cell) {
    :outside => sprites.floor(sprites.night)
    :wall => sprites.wall
    :floor => floor_at(shown.mirrors(), cell)
    :pit => sprites.pit
    :scratch => sprites.scratch(ground_at(shown.mirrors(), cell))
    :rim => sprites.rim
    :exit => sprites.exit
  }
}

fn joins_at(glass: Shard, mirrors: Mirrors, cell: Cell) -> Joins {
  Joins {
    up: glass.covers(mirrors, cell.neighbor(:up)),
    down: glass.covers(mirrors, cell.neighbor(:down)),
    left: glass.covers(mirrors, cell.neighbor(:left)),
    right: glass.covers(mirrors, cell.neighbor(:right)),
  }
}

fn sprite_at(shown: Scene, cell: Cell, palette: ColorSupport) -> Sprite {
  terrain = terrain_at(shown, cell, palette)
  ground = terrain.style.background

  // In a peek, a reflection may fall on the dust. The glass goes on top, to keep the pattern whole.
  if shown.shard_at(cell) is some(index) {
    glass = shown.shards[index]
    joins = joins_at(glass, shown.mirrors(), cell)
    return sprites.standing_glass(glass.hue, glass.cells.has(cell), joins, ground, palette)
  }

  // Dust that has reached the exit is gone.
  if cell == shown.dust and shown.tile_at(cell) is not :exit {
    sprites.dust(ground)
  } else {
    terrain
  }
}

pub fn put_sprite(edit frame: Frame, column: Int, row: Int, sprite: Sprite, scale: Scale) {
  match scale {
    :small => frame.put(column, row, sprite.shape.small, sprite.style)
    :large => {
      frame.put(column, row, sprite.shape.top, sprite.style)
      frame.put(column, row + 1, sprite.shape.bottom, sprite.style)
    }
  }
}

fn cells_to_light(shown: Scene, found: Obstruction) -> List<Cell> {
  // A highlight always lands on the picture.
  claim not result.is_empty()
  claim if shown.bears_dust(shown.dust) {
    every cell in result { shown.layout.tiles.has(cell) }
  }

  // Nothing is drawn beyond the rim, so what stops the dust there is shown on the dust's own cell.
  if shown.tile_at(found.cell) is :outside { return [shown.dust] }

  // Glass would hit the dust a step ahead of where it's drawn.
  if found.obstacle is :dust { [found.cell, shown.dust] } else { [found.cell] }
}

// Whether the obstacle is the tile itself, which the dust or glass may be drawn over.
table is_tile(obstacle: Obstacle, tile: Tile) -> Bool {
  :wall    | :wall    => true
  :pit     | :pit     => true
  :scratch | :scratch => true
  :rim     | :rim     => true
  :exit    | :exit    => true
  _        | _        => false
}

// A lit cell has the same shape and style in every palette.
fn lit_sprite_at(shown: Scene, cell: Cell, highlights: [Obstruction]) -> Sprite {
  var sprite = sprite_at(shown, cell, :true_color)
  tile = shown.tile_at(cell)
  if highlights.any(found => found.cell == cell and is_tile(found.obstacle, tile)) {
    sprite = sprite.uncovering(terrain_at(shown, cell, :true_color))
  }

  sprite.highlighted()
}

// Draws the scene in the middle of the frame.
pub fn draw(
  edit frame: Frame,
  shown: Scene,
  highlights: [Obstruction],
  scale: Scale,
  palette: ColorSupport,
) {
  lit = highlights.flat_map(found => cells_to_light(shown, found))
  for cell, _ in shown.layout.tiles {
    sprite = if lit.has(cell) {
      lit_sprite_at(shown, cell, highlights)
    } else {
      sprite_at(shown, cell, palette)
    }

    column = (frame.columns - scale.columns) / 2 + cell.x * scale.columns
    row = (frame.rows - scale.rows) / 2 + cell.y * scale.rows
    put_sprite(edit frame, column, row, sprite, scale)
  }
}
