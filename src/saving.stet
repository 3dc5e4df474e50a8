// When progress is loaded and saved, and what happens if it can't be.
import ./app { App }
import ./save_folder { AnotherGame, SaveFolder }

pub type Storage = unwanted | unusable(reason: Text) | held(SaveFolder)

// This fails only if another game is open. After any other trouble, the player can still play.
pub fn Storage.open() -> Storage fails AnotherGame {
  :held(SaveFolder.acquire(save_folder.location())) catch e {
    if e is AnotherGame(other) { fail other }
    :unusable("{e}")
  }
}

// A save that can't be loaded is moved out of the way, or else this gives up the folder, so that
// nothing can be written over it.
fn Storage.load(edit self) -> App {
  :held(folder) = self else return App.new(1)
  loaded = folder.load() catch e {
    self = :unusable("{e}")
    return App.new(1)
  }

  if loaded is some(state) { return state }
  folder.set_aside() catch e { self = :unusable("the damaged save can't be moved: {e}") }
  App.after_damage()
}

// Lets `play` go on with the saved sitting, and says whether it's being saved. If a failure leaves
// progress unsaved at the end, this returns the reason.
pub fn Storage.keep(edit self, play: fn(edit App, Bool)) -> Text? {
  var state = @load()
  before = state.progress()
  play(edit state, self is :held(_))
  match self {
    :unwanted => none
    :unusable(reason) => reason
    :held(folder) => {
      if state.progress() != before {
        as_cleanup(() => folder.save(state.progress())) catch e { return "{e}" }
      }

      none
    }
  }
}
