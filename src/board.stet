// The rules of play. A Board holds a scene that's possible, which only `step` can change.
import ./geometry { Cell, Direction, Symmetry }
import ./scene { Obstruction, Scene }
import ./shard { Shard, depth }

pub type Board { pub readonly scene: Scene }
  // No glass, true or reflected, is in a wall, on a scratch, in another shard or on the dust.
  claim @scene.is_clear()
  // The dust isn't in a wall or an open pit.
  claim @scene.bears_dust(@scene.dust)

pub type Move =
  | walk
  | turn  // a step onto the rim, which turns the tube to its next notch
  | push(index: Size, image: Symmetry)  // which shard the dust touches, and which image of it

pub type Outcome = made(Move) | refused(Move, List<Obstruction>)

pub type ImpossibleScene {}

pub fn Board.new(take start: Scene) -> Board {
  if not start.obstructions().is_empty() or not start.bears_dust(start.dust) {
    fail ImpossibleScene {}
  }

  Board { scene: start }
}

pub fn Board.has_escaped(self) -> Bool { @scene.tile_at(@scene.dust) is :exit }

fn enters_rim(before: Scene, target: Cell) -> Bool {
  before.tile_at(target) is :rim and before.tile_at(before.dust) is not :rim
}

// Whether stepping to `target` can mean making this move. There's only a choice where reflections
// overlap, and the true piece isn't there.
spec fn is_move_to(before: Scene, target: Cell, move: Move) -> Bool {
  match move {
    :walk => before.shard_at(target) is none and not enters_rim(before, target)
    :turn => before.shard_at(target) is none and enters_rim(before, target)
    :push(index, image) => index < before.shards.size
      and not before.shards[index].is_sunk
      and before.mirrors().links(image)
      and before.shards[index].casts(image, target)
      and (image is :identity or not before.shards[index].cells.has(target))
  }
}

// Whether both moves are pushes, and the first is of an image that lies above the second's.
spec fn lies_above(first: Move, second: Move) -> Bool {
  first is :push(_, upper) and second is :push(_, lower) and depth(upper) < depth(lower)
}

spec fn is_first_choice(before: Scene, target: Cell, move: Move) -> Bool {
  is_move_to(before, target, move) and every other: Move {
    if is_move_to(before, target, other) { not lies_above(other, move) }
  }
}

fn move_to(before: Scene, target: Cell) -> Move {
  claim is_move_to(before, target, result)
  claim if before.is_clear() { is_first_choice(before, target, result) }

  for index, shard in before.shards {
    if not shard.is_sunk and shard.image_at(before.mirrors(), target) is some(image) {
      return :push(index, image)
    }
  }

  if enters_rim(before, target) { :turn } else { :walk }
}

// The scene that a move would lead to if nothing were in its way.
fn attempt(before: Scene, move: Move, direction: Direction) -> Scene {
  claim identical(result.layout, before.layout)
    and result.dust.is_one_step_from(before.dust, direction)
  claim result.notch
    == if move is :turn { (before.notch + 1) % before.layout.notches.size } else { before.notch }
  claim moves_only_what_is_pushed(before, result, move, direction)
  claim every at, was in before.shards { result.shards[at].is_sunk == was.is_sunk }

  var after = Scene { ..before, dust: before.dust.neighbor(direction) }
  match move {
    :walk => {}
    :turn => after.notch = before.next_notch()
    :push(index, image) => after.shards[index] = before.shards[index].pushed(image, direction)
  }

  after
}

// Whether the shard that a move pushes has gone one cell, as seen in the image that was touched,
// and every other shard is where it was.
spec fn moves_only_what_is_pushed(
  before: Scene,
  after: Scene,
  move: Move,
  direction: Direction,
) -> Bool {
  after.shards.size == before.shards.size and every at, was in before.shards {
    now = after.shards[at]
    now.hue == was.hue
      and if move is :push(index, image) and index == at {
        now.is_one_step_from(was, image, direction)
      } else {
        now.cells == was.cells
      }
  }
}

// The topmost reflection of the shard at `index` that's at `target`, and has room to be pushed.
fn reflection_with_room(
  before: Scene,
  index: Size,
  target: Cell,
  direction: Direction,
) -> Symmetry? {
  require index < before.shards.size

  spec glass = before.shards[index]
  claim if result is some(image) {
    before.mirrors().links(image)
      and glass.casts(image, target)
      and attempt(before, :push(index, image), direction).is_clear()
  }

  claim every other: Symmetry {
    if before.mirrors().links(other)
        and glass.casts(other, target)
        and attempt(before, :push(index, other), direction).is_clear() {
      result is some(image) and depth(image) <= depth(other)
    }
  }

  Symmetry.all.first_where(image => {
    before.mirrors().links(image)
      and before.shards[index].casts(image, target)
      and attempt(before, :push(index, image), direction).obstructions().is_empty()
  })
}

// If `blocked` pushes a reflection, the push of the first one under it that has room.
fn push_beneath(before: Scene, blocked: Move, target: Cell, direction: Direction) -> Move? {
  proved require before.is_clear() and is_move_to(before, target, blocked)

  claim if result is some(found) {
    found is :push(_, _)
      and is_move_to(before, target, found)
      and attempt(before, found, direction).is_clear()
  }

  claim every choice: Move {
    if choice != blocked
        and is_move_to(before, target, choice)
        and attempt(before, choice, direction).is_clear() {
      result is some(found) and not lies_above(choice, found)
    }
  }

  :push(index, top) = blocked else return none
  if top is :identity { return none }
  :push(index, try reflection_with_room(before, index, target, direction))
}

pub fn Board.step(edit self, direction: Direction) -> Outcome {
  spec before = old @scene
  spec ahead = before.dust.neighbor(direction)

  // A refusal changes nothing, and names at least one obstruction.
  claim if result is :refused(_, named) { identical(self, old self) and not named.is_empty() }

  // It names the wall or pit ahead, or else every cell where the glass would collide and no other.
  claim if result is :refused(tried, named) {
    if before.bears_dust(ahead) {
      is_first_choice(before, ahead, tried)
        and attempt(before, tried, direction).is_explained_by(named)
    } else {
      tried is :walk and named.size == 1 and named[0].cell == ahead and match named[0].obstacle {
        :wall => before.tile_at(ahead) is :wall | :outside
        :pit => before.tile_at(ahead) is :pit
        else => false
      }
    }
  }

  // A move that has room is never refused. If there are several, the topmost reflection is pushed.
  claim every choice: Move {
    if before.bears_dust(ahead)
        and is_move_to(before, ahead, choice)
        and attempt(before, choice, direction).is_clear() {
      result is :made(made) and not lies_above(choice, made)
    }
  }

  // Glass that's elsewhere never stops the dust from walking.
  claim if before.bears_dust(ahead) and is_move_to(before, ahead, :walk) { result == :made(:walk) }

  claim if result is :made(made) {
    @scene.dust.is_one_step_from(before.dust, direction)
      and is_move_to(before, ahead, made)
      and moves_only_what_is_pushed(before, @scene, made, direction)
  }

  // Glass only sinks into pits, and never comes out again.
  claim every at, now in @scene.shards {
    if before.shards[at].is_sunk {
      now == before.shards[at]
    } else {
      not now.is_sunk or every cell in now.cells { before.tile_at(cell) is :pit }
    }
  }

  // A shard sinks exactly when a move leaves all of it over open pits.
  claim if result is :made(_) {
    every at, now in @scene.shards {
      now.is_sunk
        == (before.shards[at].is_sunk or before.are_open_pits(@scene.mirrors(), now.cells))
    }
  }

  // The tube turns one notch when the dust steps onto the rim, and at no other time.
  claim identical(@scene.layout, before.layout)
  claim if before.tile_at(before.dust) is not :rim and before.tile_at(@scene.dust) is :rim {
    @scene.notch == (before.notch + 1) % before.layout.notches.size
  } else {
    @scene.notch == before.notch
  }

  target = @scene.dust.neighbor(direction)
  if not @scene.bears_dust(target) {
    obstacle: scene.Obstacle = if @scene.tile_at(target) is :pit { :pit } else { :wall }
    return :refused(:walk, [Obstruction { cell: target, obstacle }])
  }

  var move = move_to(@scene, target)
  var after = attempt(@scene, move, direction)
  obstructions = after.obstructions()
  if not obstructions.is_empty() {
    move = push_beneath(@scene, move, target, direction) else return :refused(move, obstructions)
    after = attempt(@scene, move, direction)
  }

  @scene = after.settled()
  :made(move)
}

// No standing glass, true or reflected, is ever where it can't be. This shares none of the
// functions that look for collisions, so a slip in one of those can't weaken it.
pub proof fn glass_is_never_misplaced(played: Board, index: Size, cell: Cell, image: Symmetry) {
  spec now = played.scene
  spec active = now.layout.notches[now.notch]

  require index < now.shards.size and not now.shards[index].is_sunk
  require now.shards[index].cells.has(cell) and active.links(image)

  claim now.layout.tiles.get(image.reflect(cell)) is some(:floor | :pit)
  claim image.reflect(cell) != now.dust
  claim every at, other in now.shards {
    at == index or other.is_sunk or not other.covers(active, image.reflect(cell))
  }
}
