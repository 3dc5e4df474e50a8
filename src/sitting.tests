// Runs the view with no terminal, for the tests that type at it.
import colors { ColorSupport }
import extra/term_ui as ui
import extra/tui { Frame }
import ./app { App }
import ./chambers
import ./view

pub data Sitting {
  state: App,
  session: ui.Session = ui.Session.new((80, 24)),
  palette: ColorSupport,
  is_saving: Bool = true,
}

pub fn Sitting.new(number: Int, palette: ColorSupport = :true_color) -> Sitting {
  Sitting { state: App.new(number), palette }
}

pub fn Sitting.render(edit self) -> Frame {
  @session.render((edit provider) => with ui.View = edit provider {
    view.show(edit @state, @is_saving, @palette)
  })
}

pub fn Sitting.press(edit self, keys: Str) -> Frame {
  @session.send_keys(keys)
  @render()
}

// Presses v, and lets the solution take this many steps.
pub fn Sitting.watch(edit self, steps: Int) -> Frame {
  var frame = @press("v")
  for _ in 0..steps {
    @session.advance(300ms)
    frame = @render()
  }

  frame
}

pub fn Sitting.play_on_at(edit self, steps: Int) -> Frame {
  _ = @watch(steps)
  @press("\r")
}

pub fn solution_keys(number: Int) -> Text {
  chambers.all[number - 1].solution
    .replace("u", "w")
    .replace("d", "s")
    .replace("l", "a")
    .replace("r", "d")
}
