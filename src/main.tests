// These tests run the real main on a fake terminal. Time is simulated, so waiting takes no time.
import sockets { FakeSignals }
import system { FakeEnv, FakeLog, FakeStdin, FakeStdout }
import unix { FakeTerminal }

with Env = FakeEnv.new(),
  Log = FakeLog.new(),
  Signals = FakeSignals.new(),
  Stdin = FakeStdin { input: [], stays_open: true },
  Stdout, Console = FakeStdout.new(),
  Terminal = FakeTerminal.new()

test "q quits, and the terminal is put back" {
  // If the q were lost, the program would rightly keep running.
  run_as_written()
  Stdin.after(1s, "l")
  Stdin.after(2s, "q")
  expect main() == 0 and Terminal.mode is :normal
  expect Stdout.out.contains("Pump")
}

test "Ctrl-C isn't a success" {
  run_as_written()
  Stdin.after(1s, "\x03")
  expect main() == 130
}

test "the terminal is put back after SIGTERM" {
  run_as_written()  // If the signal were lost, the program would rightly keep running.
  Signals.after(1s, :term)
  _ = main()
  expect Terminal.mode is :normal and Signals.exit_signal == :term
}

test "it says so if there's no terminal" {
  Terminal.attached = false
  expect main() == 1 and Log.lines.any(line => line.contains("can't use the terminal"))
}

test "the command line chooses the plant" {
  run_as_written()
  Env.arguments = ["12", "--level", "mechanic"]
  Stdin.after(1s, "q")
  expect main() == 0 and Stdout.out.contains("Pump house 12, mechanic")
}

test "a number that's out of range is refused" {
  Env.arguments = [each("-1", "4294967296")]
  expect main() == 2
}

test "the command line chooses the worn valve" {
  run_as_written()
  label = each("V4", "C2", "none")
  Env.arguments = ["0", "--worn", label]
  Stdin.after(1s, " \r\r" + "j".repeat(20))
  Stdin.after(2s, "q")
  expect main() == 0 and Stdout.out.contains("trickle") == (label != "none")
  expect choose_plant(cli.read<Options>("pipes")).actual.network.is_worn(label) == (label != "none")
}

test "a worn valve that can't be had is refused in one line, without taking over the screen" {
  run_as_written()
  (arguments, reason) = each(
    ("--worn V4", "needs a plant's number"),
    ("--worn none", "needs a plant's number"),
    ("0 --worn V99", "one of that plant's valves"),
    ("0 --worn D1", "one of that plant's valves"),
    ("21 --worn V3", "without a fault"),
  )
  Env.arguments = arguments.words().map(word => copy word)
  expect main() == 2 and Stdout.out.is_empty()
  expect Log.lines.size == 1 and Log.lines[0].contains(reason)
}
