// Runs the view with no terminal, for the tests that type at it.
import colors { ColorSupport }
import extra/term_ui as ui
import extra/tui { Frame }
import ./app { App }
import ./chambers
import ./save_format
import ./view

// The tests' own copy of the time between a solution's steps.
pub const solution_pace = 300ms

pub data Sitting {
  state: App,
  session: ui.Session = ui.Session.new((80, 24)),
  palette: ColorSupport,
  is_saving: Bool = true,
}

pub fn Sitting.new(number: Int, palette: ColorSupport = :true_color) -> Sitting {
  Sitting { state: App.new(number), palette }
}

pub fn Sitting.render(edit self) -> Frame {
  @session.render((edit provider) => with ui.View = edit provider {
    view.show(edit @state, @is_saving, @palette)
  })
}

pub fn Sitting.press(edit self, keys: Str) -> Frame {
  @session.send_keys(keys)
  @render()
}

// Presses v, and lets the solution take this many steps.
pub fn Sitting.watch(edit self, steps: Int) -> Frame {
  var frame = @press("v")
  for _ in 0..steps {
    @session.advance(solution_pace)
    frame = @render()
  }

  frame
}

pub fn Sitting.play_on_at(edit self, steps: Int) -> Frame {
  _ = @watch(steps)
  @press("\r")
}

// The words on a screen, with one space between them.
pub fn words_of(frame: Frame) -> Text { frame.text().words().list().join(" ") }

pub data Aftermath { state: App, frame: Frame }

// What these keys lead to in one unbroken sitting, which begins in this chamber.
pub fn after_keys(number: Int, keys: Str) -> Aftermath {
  var sitting = Sitting.new(number)
  frame = sitting.press(keys)
  Aftermath { state: sitting.state, frame }
}

pub fn Aftermath.text(self) -> Text { @frame.text() }
pub fn Aftermath.words(self) -> Text { words_of(@frame) }
pub fn Aftermath.save(self) -> List<u8> { save_format.encode(@state.progress()) }

pub fn solution_keys(number: Int) -> Text {
  chambers.all[number - 1].solution
    .replace("u", "w")
    .replace("d", "s")
    .replace("l", "a")
    .replace("r", "d")
}
