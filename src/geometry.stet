// Cells, directions and mirrors. The middle of the kaleidoscope is (0, 0), and y grows downward.

// Any Int that can be negated, so that every cell has all of its reflections.
pub type Coordinate = Int where it > Int.min_value()

pub data Cell { x: Coordinate, y: Coordinate }

pub table Direction | dx: Int | dy: Int {
  up                | 0       | -1
  down              | 0       | 1
  left              | -1      | 0
  right             | 1       | 0
}

pub fn Cell.neighbor(self, direction: Direction) -> Cell {
  Cell { x: @x + direction.dx, y: @y + direction.dy }
}

pub spec fn Cell.is_one_step_from(self, start: Cell, direction: Direction) -> Bool {
  @x == start.x + direction.dx and @y == start.y + direction.dy
}

// A way in which one sector repeats another. A turn is a reflection of a reflection.
// The order matters: where a shard's images overlap, an earlier one lies on top of a later one.
pub type Symmetry =
  | identity
  | flip_vertical    // in the mirror |
  | flip_horizontal  // in the mirror -
  | flip_rising      // in the mirror /
  | flip_falling     // in the mirror \
  | half_turn
  | right_turn
  | left_turn

pub fn Symmetry.reflect(self, cell: Cell) -> Cell {
  Cell { x, y } = cell
  match self {
    :identity => cell
    :flip_vertical => Cell { x: -x, y }
    :flip_horizontal => Cell { x, y: -y }
    :flip_rising => Cell { x: -y, y: -x }
    :flip_falling => Cell { x: y, y: x }
    :half_turn => Cell { x: -x, y: -y }
    :right_turn => Cell { x: -y, y: x }
    :left_turn => Cell { x: y, y: -x }
  }
}

// The way that a reflection moves when its source moves in `direction`.
pub spec fn Symmetry.redirect(self, direction: Direction) -> Direction {
  step = @reflect(Cell { x: direction.dx, y: direction.dy })
  if step.y < 0 { :up } else if step.y > 0 { :down } else if step.x < 0 { :left } else { :right }
}

pub fn Symmetry.inverse(self) -> Symmetry {
  claim every cell: Cell { result.reflect(@reflect(cell)) == cell }

  match self {
    :right_turn => :left_turn
    :left_turn => :right_turn
    else => self
  }
}

// The mirrors that can be active together. A straight mirror and a diagonal one reflect each other
// into all four, so there are no other sets.
pub type Mirrors = vertical | horizontal | rising | falling | cross | diagonals | star

// Whether these mirrors link each cell to the one that `symmetry` takes it to.
pub fn Mirrors.links(self, symmetry: Symmetry) -> Bool {
  match symmetry {
    :identity => true
    :flip_vertical => self is :vertical | :cross | :star
    :flip_horizontal => self is :horizontal | :cross | :star
    :flip_rising => self is :rising | :diagonals | :star
    :flip_falling => self is :falling | :diagonals | :star
    :half_turn => self is :cross | :diagonals | :star
    :right_turn | :left_turn => self is :star
  }
}
