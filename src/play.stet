// One try at a chamber, with its history.
import ./board { Board, Outcome }
import ./geometry { Direction }
import ./scene { Obstruction }

pub data Position { board: Board, steps: Size }

// What the rules make of a step, and the position after it if it's made.
fn Position.judge(self, direction: Direction) -> (Outcome, Position) {
  var next = Position { ..self, steps: @steps + 1 }
  outcome = next.board.step(direction)
  (outcome, next)
}

// What takes a try from one position to the next.
pub type Action = step(Direction) | restart

pub type Play {
  pub readonly now: Position,
  pub readonly past: List<Position> = [],
  pub readonly actions: List<Action> = [],  // what was done in each past position
  pub readonly outcome: Outcome? = none,  // of the latest step, unless something has happened since
}
  // A position that has no steps is the one that the try began with, and that's never forgotten.
  claim @start().steps == 0
  claim if @now.steps == 0 { identical(@now, @start()) }
  claim every position in @past {
    if position.steps == 0 { identical(position, @start()) }
  }

  // Each position is what the rules make of the one before it and its action.
  claim @actions.size == @past.size
  claim every at, action in @actions { leads_to(@past[at], action, @position(at + 1)) }

  claim every method { identical(@start(), (old self).start()) }

spec fn leads_to(before: Position, action: Action, after: Position) -> Bool {
  match action {
    :step(direction) => not before.board.has_escaped()
      and before.judge(direction).0 is :made(_)
      and identical(after, before.judge(direction).1)
    :restart => before.steps > 0 and after.steps == 0
  }
}

// The position after this many of the actions.
spec fn Play.position(self, done: Int) -> Position {
  if 0 <= done < @past.size { @past[done] } else { @now }
}

pub spec fn Play.start(self) -> Position {
  if @past.is_empty() { @now } else { @past[0] }
}

// Whether this try is `before` with one more position, which an undo would take off.
pub spec fn Play.follows(self, before: Play) -> Bool {
  identical(@past, before.past + [before.now])
}

pub spec fn Play.stands_as(self, before: Play) -> Bool {
  identical(@now, before.now) and identical(@past, before.past) and @actions == before.actions
}

pub fn Play.new(take start: Board) -> Play {
  claim result.past.is_empty() and identical(result.start().board, old start)

  Play { now: Position { board: start, steps: 0 } }
}

// What refused the latest step, if anything did.
pub fn Play.obstructions(self) -> List<Obstruction> {
  if @outcome is some(:refused(_, obstructions)) { obstructions } else { [] }
}

pub fn Play.forget_outcome(edit self) {
  claim @stands_as(old self) and @outcome is none

  @outcome = none
}

// Once the dust is out, this does nothing.
pub fn Play.step(edit self, direction: Direction) {
  claim if not (old @now).board.has_escaped() and @outcome is some(:made(_)) {
    @follows(old self) and @now.steps == old @now.steps + 1
  } else {
    @stands_as(old self)
  }

  if @now.board.has_escaped() { return }

  (outcome, next) = @now.judge(direction)
  if outcome is :made(_) {
    @past.push(replace(edit @now, next))
    @actions.push(:step(direction))
  }

  @outcome = outcome
}

pub spec fn Play.is_undo_of(self, before: Play) -> Bool {
  @outcome is none
    and if before.past.is_empty() { @stands_as(before) } else { before.follows(self) }
}

pub fn Play.undo(edit self) {
  claim @is_undo_of(old self)

  @outcome = none
  if @past.pop() is some(previous) {
    @now = previous
    _ = @actions.pop()
  }
}

// A restart goes into the history like a move, so a slip of the finger loses nothing.
pub spec fn Play.is_restart_of(self, before: Play) -> Bool {
  identical(@now, before.start())
    and @outcome is none
    and if before.now.steps == 0 { @stands_as(before) } else { @follows(before) }
}

pub fn Play.restart(edit self) {
  claim @is_restart_of(old self)

  @outcome = none
  if @now.steps > 0 {
    start = @past[0]
    @past.push(replace(edit @now, start))
    @actions.push(:restart)
  }
}

// Whether this try stands where `other` does, and undo would go back through each of its positions,
// and then through those of `before`.
pub spec fn Play.is_takeover_of(self, other: Play, before: Play) -> Bool {
  own = if before.now.steps == 0 { before.past } else { before.past + [before.now] }
  identical(@now, other.now) and identical(@past, own + other.past) and @outcome is none
}

// Restarts, and then makes the moves of another try at the same chamber. So the moves that were
// made before can still be taken back.
pub fn Play.take_over(edit self, other: Play) {
  proved require identical(other.start(), @start())

  claim @is_takeover_of(other, old self)

  @restart()
  @past.extend(other.past)
  @actions.extend(other.actions)
  @now = other.now
}

// The try that has these actions as its history, or none if the rules don't allow one of them.
pub fn Play.replayed(take start: Board, actions: [Action]) -> Play? {
  claim if result is some(found) {
    identical(found.start().board, old start) and found.actions == actions and found.outcome is none
  }

  // Any try can be had back from its start and its actions.
  claim every original: Play {
    if identical(original.start().board, old start) and original.actions == actions {
      result is some(found) and found.stands_as(original)
    }
  }

  var played = Play.new(start)
  for done, action in actions {
    invariant identical(played.start().board, old start) and played.actions == actions[..done]
    invariant every original: Play {
      if identical(original.start().board, old start) and original.actions == actions {
        identical(played.past, original.past[..done])
          and identical(played.now, original.position(done))
      }
    }

    match action {
      :step(direction) => played.step(direction)
      :restart => played.restart()
    }

    if played.actions.size == done { return none }
  }

  played.forget_outcome()
  played
}

// A step either changes nothing, or is taken back exactly by one undo.
pub fn undo_reverses_step(before: Play, direction: Direction) -> ProofOnly<Bool> {
  claim result

  var after = copy before
  after.step(direction)
  if after.now.steps != before.now.steps { after.undo() }
  proof_only(identical(after.now, before.now) and identical(after.past, before.past))
}
