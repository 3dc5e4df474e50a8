// All that's in a chamber at one moment. A scene may be impossible, with glass in a wall, say.
// That's how a move is judged: by looking for obstructions in the scene that it would lead to.
import ./geometry { Cell, Mirrors, Symmetry }
import ./shard { Shard }

pub type Tile = outside | wall | floor | pit | scratch | rim | exit

// The part of a chamber that never changes. The tube turns through `notches`, in a circle, and each
// notch has its own active mirrors.
pub data Layout { radius: Size, tiles: Map<Cell, Tile>, notches: List<Mirrors> }

pub data Scene { layout: Frozen<Layout>, notch: Size, shards: List<Shard>, dust: Cell }
  where notch < layout.notches.size

pub type Obstacle = wall | pit | scratch | rim | exit | shard | dust
pub data Obstruction { cell: Cell, obstacle: Obstacle }

pub fn Scene.mirrors(self) -> Mirrors { @layout.notches[@notch] }

pub fn Scene.next_notch(self) -> Size { (@notch + 1) % @layout.notches.size }

pub fn Scene.tile_at(self, cell: Cell) -> Tile { @layout.tiles.get(cell) else :outside }

// The position in `shards` of the shard that stands at `cell`, itself or as a reflection.
pub fn Scene.shard_at(self, cell: Cell) -> Size? {
  claim (result is none)
    == every shard in @shards { shard.is_sunk or not shard.covers(@mirrors(), cell) }
  claim if result is some(at) {
    not @shards[at].is_sunk and @shards[at].covers(@mirrors(), cell)
  }

  @shards.find_where(shard => shard.stands_at(@mirrors(), cell))
}

// The position in `shards` of a sunk shard that fills `cell`.
pub fn Scene.filling_at(self, cell: Cell) -> Size? {
  @shards.find_where(shard => shard.is_sunk and shard.covers(@mirrors(), cell))
}

fn Scene.is_open_pit(self, cell: Cell) -> Bool {
  @tile_at(cell) is :pit and @filling_at(cell) is none
}

pub fn Scene.bears_dust(self, cell: Cell) -> Bool {
  claim result == match @tile_at(cell) {
    :floor | :scratch | :rim | :exit => true
    :pit => any shard in @shards { shard.is_sunk and shard.covers(@mirrors(), cell) }
    :wall | :outside => false
  }

  not (@tile_at(cell) is :wall | :outside) and not @is_open_pit(cell)
}

// Whether `obstacle` is really at `cell`, in the way of the shard at position `index`.
pub spec fn Scene.obstructs(self, index: Int, cell: Cell, obstacle: Obstacle) -> Bool {
  match obstacle {
    :wall => @tile_at(cell) is :wall | :outside
    :scratch => @tile_at(cell) is :scratch
    :rim => @tile_at(cell) is :rim
    :exit => @tile_at(cell) is :exit
    :dust => cell == @dust
    :shard => any at, other in @shards { at != index and other.stands_at(@mirrors(), cell) }
    :pit => false
  }
}

// Whether the shard at position `index` may stand at `cell`.
pub spec fn Scene.has_room(self, index: Int, cell: Cell) -> Bool {
  @tile_at(cell) is :floor | :pit
    and cell != @dust
    and every at, other in @shards { at == index or not other.stands_at(@mirrors(), cell) }
}

// Whether that shard stands at `cell`, though it has no room there.
pub spec fn Scene.collides(self, index: Int, cell: Cell) -> Bool {
  0 <= index < @shards.size
    and @shards[index].stands_at(@mirrors(), cell)
    and not @has_room(index, cell)
}

// Whether every shard has room, in every sector.
pub spec fn Scene.is_clear(self) -> Bool {
  every index in 0..@shards.size {
    every cell: Cell { not @collides(index, cell) }
  }
}

fn Scene.obstacle_at(self, index: Size, cell: Cell) -> Obstacle? {
  claim (result is none) == @has_room(index, cell)
  claim if result is some(obstacle) { @obstructs(index, cell, obstacle) }

  match @tile_at(cell) {
    :wall | :outside => return :wall
    :scratch => return :scratch
    :rim => return :rim
    :exit => return :exit
    :floor | :pit => {}
  }

  for at, other in @shards {
    if at != index and other.stands_at(@mirrors(), cell) { return :shard }
  }

  if cell == @dust { :dust } else { none }
}

// Whether a shard collides with what `found` names.
pub spec fn Scene.is_real(self, found: Obstruction) -> Bool {
  any index in 0..@shards.size {
    @collides(index, found.cell) and @obstructs(index, found.cell, found.obstacle)
  }
}

// Whether `obstructions` names each cell where glass collides, and nothing else.
pub spec fn Scene.is_explained_by(self, obstructions: [Obstruction]) -> Bool {
  (every found in obstructions { @is_real(found) }) and every index in 0..@shards.size {
    every cell: Cell {
      if @collides(index, cell) {
        any found in obstructions { found.cell == cell }
      }
    }
  }
}

fn Scene.obstructions_of(self, index: Size) -> List<Obstruction> {
  require index < @shards.size

  claim every found in result {
    @collides(index, found.cell) and @obstructs(index, found.cell, found.obstacle)
  }

  claim every cell: Cell {
    if @collides(index, cell) {
      any found in result { found.cell == cell }
    }
  }

  if @shards[index].is_sunk { return [] }
  var obstructions = List<Obstruction>()
  pattern = @shards[index].pattern(@mirrors())
  for at, cell in pattern {
    invariant every done in pattern[..at] {
      @has_room(index, done) or any found in obstructions { found.cell == done }
    }

    if @obstacle_at(index, cell) is some(obstacle) {
      obstructions.push(Obstruction { cell, obstacle })
    }
  }

  obstructions
}

// All that the glass collides with. A cell may be listed more than once.
pub fn Scene.obstructions(self) -> List<Obstruction> {
  claim @is_explained_by(result)
  claim result.is_empty() == @is_clear()

  var obstructions = List<Obstruction>()
  for index in 0..@shards.size { obstructions.append(@obstructions_of(index)) }
  obstructions
}

// Whether each of the cells is a pit that no sunk shard fills, when these mirrors are active.
pub spec fn Scene.are_open_pits(self, mirrors: Mirrors, cells: [Cell]) -> Bool {
  every cell in cells {
    @tile_at(cell) is :pit
      and every shard in @shards { not (shard.is_sunk and shard.covers(mirrors, cell)) }
  }
}

// Where the pits are symmetrical, a true piece that's over open pits has every reflection over
// them.
pub proof fn reflections_sink_alike(now: Scene, glass: Shard, image: Symmetry, cell: Cell) {
  require now.mirrors().links(image) and glass.cells.has(cell)
  require if now.tile_at(cell) is :pit { now.tile_at(image.reflect(cell)) is :pit }
  require now.are_open_pits(now.mirrors(), glass.cells)

  claim now.are_open_pits(now.mirrors(), [image.reflect(cell)])
}

// The scene after each shard that's wholly over open pits has dropped into them.
pub fn Scene.settled(self) -> Scene {
  claim identical(result, Scene { ..self, shards: result.shards })
  claim result.shards.size == @shards.size
  claim every at, shard in @shards {
    result.shards[at] == shard or result.shards[at] == Shard { ..shard, is_sunk: true }
  }

  claim every at, shard in @shards {
    result.shards[at].is_sunk == (shard.is_sunk or @are_open_pits(@mirrors(), shard.cells))
  }

  claim if @is_clear() { result.is_clear() }
  claim if @bears_dust(@dust) { result.bears_dust(@dust) }

  // The true piece speaks for its reflections, since open pits are as symmetrical as the glass.
  shards = @shards.map(shard => Shard {
    ..shard,
    is_sunk: shard.is_sunk or shard.cells.all(cell => @is_open_pit(cell)),
  })

  Scene { ..self, shards }
}
