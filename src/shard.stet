// A shard of glass. Only its true piece is stored. The reflections are worked out from the active
// mirrors whenever they're needed, so they can't fall out of step with it.
import ./geometry { Cell, Direction, Mirrors, Symmetry }

pub type Hue = ruby | emerald | sapphire | amethyst

pub data Shard { hue: Hue, cells: List<Cell>, is_sunk: Bool = false }

// Whether `symmetry` carries a cell of the true piece to `cell`.
pub fn Shard.casts(self, symmetry: Symmetry, cell: Cell) -> Bool {
  @cells.has(symmetry.inverse().reflect(cell))
}

// How far down an image lies where several overlap. The true piece is on top.
pub spec fn depth(image: Symmetry) -> Int {
  match image {
    :identity => 0
    :flip_vertical => 1
    :flip_horizontal => 2
    :flip_rising => 3
    :flip_falling => 4
    :half_turn => 5
    :right_turn => 6
    :left_turn => 7
  }
}

// The topmost of the shard's images at `cell`.
pub fn Shard.image_at(self, mirrors: Mirrors, cell: Cell) -> Symmetry? {
  claim (result is not none)
    == any symmetry: Symmetry { mirrors.links(symmetry) and @casts(symmetry, cell) }
  claim if result is some(image) { mirrors.links(image) and @casts(image, cell) }
  claim if result is some(image) {
    every other: Symmetry {
      if mirrors.links(other) and @casts(other, cell) { depth(image) <= depth(other) }
    }
  }

  Symmetry.all.first_where(symmetry => mirrors.links(symmetry) and @casts(symmetry, cell))
}

// Whether the true piece or one of its reflections is at `cell`.
pub fn Shard.covers(self, mirrors: Mirrors, cell: Cell) -> Bool {
  claim result == any symmetry: Symmetry {
    mirrors.links(symmetry) and @cells.has(symmetry.reflect(cell))
  }

  @image_at(mirrors, cell) is not none
}

pub fn Shard.stands_at(self, mirrors: Mirrors, cell: Cell) -> Bool {
  not @is_sunk and @covers(mirrors, cell)
}

// A shard matches its reflections, cell for cell.
pub proof fn matches_reflections(shard: Shard, mirrors: Mirrors, symmetry: Symmetry, cell: Cell) {
  require mirrors.links(symmetry)

  claim shard.covers(mirrors, symmetry.reflect(cell)) == shard.covers(mirrors, cell)
}

// The cells of one image, which is the true piece or a reflection of it.
pub fn Shard.image(self, symmetry: Symmetry) -> List<Cell> {
  claim every cell: Cell { result.has(cell) == @casts(symmetry, cell) }

  @cells.map(cell => symmetry.reflect(cell))
}

// The cells of the true piece and all of its reflections.
pub fn Shard.pattern(self, mirrors: Mirrors) -> List<Cell> {
  claim every cell: Cell { result.has(cell) == @covers(mirrors, cell) }

  var cells = List<Cell>()
  for at, symmetry in Symmetry.all {
    invariant every cell: Cell {
      cells.has(cell) == any done: Symmetry {
        Int(done) < at and mirrors.links(done) and @casts(done, cell)
      }
    }

    if mirrors.links(symmetry) { cells.append(@image(symmetry)) }
  }

  cells
}

// Whether each cell of an image is one step from where it was in the same image of `start`.
pub spec fn Shard.is_one_step_from(
  self,
  start: Shard,
  image: Symmetry,
  direction: Direction,
) -> Bool {
  @cells.size == start.cells.size and every at, cell in start.cells {
    image.reflect(@cells[at]).is_one_step_from(image.reflect(cell), direction)
  }
}

// The shard after one of its images has been pushed a cell in `direction`.
pub fn Shard.pushed(self, image: Symmetry, direction: Direction) -> Shard {
  claim result.hue == @hue and result.is_sunk == @is_sunk
  claim result.is_one_step_from(self, image, direction)

  cells = @cells.map(cell => image.inverse().reflect(image.reflect(cell).neighbor(direction)))
  Shard { ..self, cells }
}

// When one image moves a step, so does every other, in the mirrored direction.
pub proof fn images_move_together(
  start: Shard,
  end: Shard,
  pushed: Symmetry,
  direction: Direction,
  other: Symmetry,
) {
  require end.is_one_step_from(start, pushed, direction)

  claim end.is_one_step_from(start, other, other.redirect(pushed.inverse().redirect(direction)))
}
