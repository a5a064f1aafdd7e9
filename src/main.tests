// These tests run the real main on a fake terminal. Time is simulated, so waiting takes no time.
import sockets { FakeSignals }
import system { FakeEnv, FakeLog, FakeStdin, FakeStdout }
import unix { FakeTerminal }

with Env = FakeEnv.new(),
  Log = FakeLog.new(),
  Signals = FakeSignals.new(),
  Stdin = FakeStdin { input: [], stays_open: true },
  Stdout, Console = FakeStdout.new(),
  Terminal = FakeTerminal.new()

test "q and then y quits, and the terminal is put back" {
  // If a key were lost, the program would rightly keep running.
  run_as_written()
  Stdin.after(1s, " ")
  Stdin.after(2s, "Q")
  Stdin.after(7s, "Y")
  expect main() == 0 and Terminal.mode is :normal
  expect Stdout.out.contains("MIND THE ROPES") and Stdout.out.contains("Quit in the middle")
}

test "Ctrl-C ends the game without asking, and isn't a success" {
  run_as_written()
  Stdin.after(1s, each("", " ", "  ", " ?", " q") + "\x03")
  expect main() == 130
}

test "in a window that has shrunk, q and then y quits, and Ctrl-C doesn't ask" {
  run_as_written()
  (keys, status) = each(("qqy", 0), ("\x03", 130), ("q\x03", 130))
  Stdin.after(1s, " ")
  Terminal.after(2s, 79, 24)
  Signals.after(2s, :winch)
  Stdin.after(3s, keys)

  // The request for room is sent a word at a time, and no other screen has this word.
  expect main() == status and Stdout.out.contains("window")
}

test "the terminal is put back after SIGTERM" {
  run_as_written()  // If the signal were lost, the program would rightly keep running.
  Signals.after(1s, :term)
  _ = main()
  expect Terminal.mode is :normal and Signals.exit_signal == :term
}

test "it says so if there's no terminal" {
  Terminal.attached = false
  expect main() == 1 and Log.lines.any(line => line.contains("can't use the terminal"))
}

test "--day chooses the day, which waits at the instructions" {
  run_as_written()
  Env.arguments = ["--day", "42"]
  Stdin.after(10s, "q")
  expect main() == 0 and Stdout.out.contains("day 42") and not Stdout.out.contains("10:01")
}

test "a day that isn't a number from 0 to 999,999 is refused" {
  Env.arguments = ["--day", each("-1", "1000000", "monday")]
  expect main() == 2
}

test "--level chooses the level, which is 1 if it's left out" {
  run_as_written()
  level = each(none, some(1), some(5))
  if level is some(number) { Env.arguments = ["--level", "{number}"] }
  Stdin.after(1s, " ")
  Stdin.after(2s, "qy")
  expect main() == 0 and Stdout.out.contains("Level {level else 1}")
}

test "a level that isn't a number from 1 to 5 is refused" {
  Env.arguments = ["--level", each("0", "6", "x")]
  expect main() == 2 and Log.lines.any(line => line.contains("--level"))
}

test "a whole day ends in a report" {
  set_time_limit(120s)
  run_as_written()
  Stdin.after(1s, " ")
  Stdin.after(4m, "q")
  expect main() == 0 and Stdout.out.contains("Worst case of cutting")
}
