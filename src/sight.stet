// What's to be drawn in each mode.
part of app

// The scene to draw, and what to highlight in it.
pub fn App.sight(self) -> (Scene, List<Obstruction>) {
  match @mode {
    :playing | :reading_help | :reading_progress => (@play.now.board.scene, @play.obstructions())
    :watching(replay) => (replay.now.board.scene, [])
    :peeking => preview_turn(@play.now.board.scene)
  }
}

pub fn App.steps_shown(self) -> Size {
  if @mode is :watching(replay) { replay.now.steps } else { @play.now.steps }
}

fn preview_turn(now: Scene) -> (Scene, List<Obstruction>) {
  turned = Scene { ..now, notch: now.next_notch() }

  // The dust will be on the rim by then, so it isn't in the way.
  obstructions = turned.obstructions().filter(found => found.obstacle is not :dust)
  (if obstructions.is_empty() { turned.settled() } else { turned }, obstructions)
}

// After a step, what's to be drawn is the board's own answer: its scene, and all that it blames.
pub fn step_is_shown(before: App, direction: Direction) -> ProofOnly<Bool> {
  require before.mode is :playing and not before.has_escaped()

  claim result

  var judged = copy before.play.now.board, after = copy before
  outcome = judged.step(direction)
  after.step(direction)
  (shown, highlights) = after.sight()
  proof_only(
    identical(shown, judged.scene) and after.play.outcome == outcome and match outcome {
      :made(_) => highlights.is_empty()
      :refused(_, named) => highlights == named
    }
  )
}
