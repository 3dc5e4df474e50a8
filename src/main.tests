// These tests run the real main on a fake terminal. Time is simulated, so waiting takes no time.
import sockets { FakeSignals }
import system { FakeDisk, FakeEnv, FakeLog, FakeStdin, FakeStdout }
import unix { FakeTerminal }

with Env = FakeEnv.new(),
  Fs, Disk, FileInfo, FileControl = FakeDisk.new(),
  Log = FakeLog.new(),
  Signals = FakeSignals.new(),
  Stdin = FakeStdin { input: [], stays_open: true },
  Stdout, Console = FakeStdout.new(),
  Terminal = FakeTerminal.new()

test "q quits, and the terminal is put back" {
  // If the q were lost, the program would rightly keep running.
  run_as_written()
  Stdin.after(1s, "d")
  Stdin.after(2s, each("q", "Q"))
  expect main() == 0 and Terminal.mode is :normal
  expect Stdout.out.contains("First Light")
}

test "Ctrl-C isn't a success" {
  run_as_written()
  Stdin.after(1s, "\x03")
  expect main() == 130
}

test "the terminal is put back after SIGTERM" {
  run_as_written()  // If the signal were lost, the program would rightly keep running.
  Signals.after(1s, :term)
  _ = main()
  expect Terminal.mode is :normal and Signals.exit_signal == :term
}

test "it says so if there's no terminal" {
  Terminal.attached = false
  expect main() == 1 and Log.lines.any(line => line.contains("can't use the terminal"))
}

test "a number chooses the first chamber" {
  run_as_written()
  Env.arguments = ["9"]
  Stdin.after(1s, "q")
  expect main() == 0 and Stdout.out.contains("The Brass Rim")
}

test "glass is lettered just when the terminal has no color" {
  run_as_written()
  has_color = each(true, false)
  Env.vars["TERM"] = "xterm-256color"
  if not has_color { Env.vars["NO_COLOR"] = "1" }
  Stdin.after(1s, "q")
  expect main() == 0 and Stdout.out.contains("▟█R▙") != has_color
}

test "a chamber that doesn't exist is refused" {
  run_as_written()  // A damaged argument could name a real chamber.
  Env.arguments = [each("0", "15", "rim")]
  expect main() == 2
}

test "Ctrl-C works in the help and during a solution" {
  run_as_written()
  Stdin.after(1s, each("?", "v"))
  Stdin.after(2s, "\x03")
  expect main() == 130 and Terminal.mode is :normal
}
