// One try at a chamber, with its history.
import ./board { Board, Outcome }
import ./geometry { Direction }
import ./scene { Obstruction }

pub data Position { board: Board, steps: Size }

pub type Play {
  pub readonly now: Position,
  pub readonly past: List<Position> = [],
  pub readonly outcome: Outcome? = none,  // of the latest step, unless something has happened since
}

pub fn Play.new(take start: Board) -> Play { Play { now: Position { board: start, steps: 0 } } }

// What refused the latest step, if anything did.
pub fn Play.obstructions(self) -> List<Obstruction> {
  if @outcome is some(:refused(_, obstructions)) { obstructions } else { [] }
}

// Once the dust is out, this does nothing.
pub fn Play.step(edit self, direction: Direction) {
  if @now.board.has_escaped() { return }

  var next = Position { ..@now, steps: @now.steps + 1 }
  outcome = next.board.step(direction)
  if outcome is :made(_) { @past.push(replace(edit @now, next)) }
  @outcome = outcome
}

pub fn Play.undo(edit self) {
  @outcome = none
  if @past.pop() is some(previous) { @now = previous }
}

// A restart goes into the history like a move, so a slip of the finger loses nothing.
pub fn Play.restart(edit self) {
  @outcome = none
  if @now.steps > 0 {
    start = @past[0]
    @past.push(replace(edit @now, start))
  }
}

// A step either changes nothing, or is taken back exactly by one undo.
pub fn undo_reverses_step(before: Play, direction: Direction) -> ProofOnly<Bool> {
  claim result

  var after = copy before
  after.step(direction)
  if after.now.steps != before.now.steps { after.undo() }
  proof_only(identical(after.now, before.now) and identical(after.past, before.past))
}
