// These tests run the real main on a fake terminal. Time is simulated, so waiting takes no time.
import sockets { FakeSignals }
import system { FakeEnv, FakeLog, FakeStdin, FakeStdout }
import unix { FakeTerminal }
import extra/tui

with Env = FakeEnv.new(),
  Log = FakeLog.new(),
  Signals = FakeSignals.new(),
  Stdin = FakeStdin { input: [], stays_open: true },
  Stdout, Console = FakeStdout.new(),
  Terminal = FakeTerminal.new()

test "q and y quit, and the terminal is put back" {
  // If a key were lost, the program would rightly keep running.
  run_as_written()
  Stdin.after(1s, each("h", "\t\t", "n"))
  Stdin.after(2s, "q")
  Stdin.after(3s, "y")
  expect main() == 0 and Terminal.mode is :normal
  expect Stdout.out.contains("The City of Crystals")
}

test "--seed chooses the city" {
  run_as_written()
  seed = each(1, 2)
  Env.arguments = ["--seed", "{seed}"]
  Stdin.after(50ms, "qy")
  expect main() == 0
  expect Stdout.out.contains("{App.new(seed).shop.town.name(0)} is the oldest survivor")
}

test "the picture is in outlines unless the terminal has 256 colors, and may use them" {
  run_as_written()
  (term, no_color, has_color) =
    each(("xterm", false, false), ("xterm-256color", true, false), ("xterm-256color", false, true))
  Env.vars["LANG"] = "en_US.UTF-8"
  Env.vars["TERM"] = term
  if no_color { Env.vars["NO_COLOR"] = "1" }
  Env.arguments = ["--seed", "1"]
  Stdin.after(10ms, "pi")
  Stdin.after(1s, "\x03")
  expect main() == 130

  // The game's screen is gone once the program has put the terminal back.
  (drawn, _) = Stdout.out.cut_bytes("\x1b[?1049l")
  var pane = tui.Pane.new(80, 24, 0)
  _ = pane.push(drawn)
  frame = pane.frame(0)
  expect frame.text().contains(", 4 impurities")
  expect frame.text().count("●") == if has_color { 0 } else { 4 }
  expect frame.runs()[1].any(run => run.style.background is not :usual) == has_color
}

test "Ctrl-C ends it at once, even during a question, and isn't a success" {
  run_as_written()
  Stdin.after(1s, each("", "q", "n") + "\x03")
  expect main() == 130 and Terminal.mode is :normal
}

test "the terminal is put back after SIGTERM, even during a question" {
  run_as_written()  // If the signal were lost, the program would rightly keep running.
  Stdin.after(500ms, each("h", "q", "n"))
  Signals.after(1s, :term)
  _ = main()
  expect Terminal.mode is :normal and Signals.exit_signal == :term
}

test "it says so if there's no terminal" {
  Terminal.attached = false
  expect main() == 1 and Log.lines.any(line => line.contains("can't use the terminal"))
}
