// These tests run the real main on a fake terminal. Time is simulated, so waiting takes no time.
import sockets { FakeSignals }
import system { FakeEnv, FakeLog, FakeStdin, FakeStdout }
import unix { FakeTerminal }

with Env = FakeEnv.new(),
  Log = FakeLog.new(),
  Signals = FakeSignals.new(),
  Stdin = FakeStdin { input: [], stays_open: true },
  Stdout, Console = FakeStdout.new(),
  Terminal = FakeTerminal.new()

test "q quits, and the terminal is put back" {
  // If the q were lost, the program would rightly keep running.
  run_as_written()
  Stdin.after(1s, "\x1b[C")
  Stdin.after(2s, "q")
  expect main() == 0 and Terminal.mode is :normal
  expect Stdout.out.contains("Rigging Pass the Parcel")
}

test "Ctrl-C isn't a success, at the party or in the help" {
  run_as_written()
  Stdin.after(1s, each("", "?", "?w") + "\x03")
  expect main() == 130
}

test "the terminal is put back after SIGTERM" {
  run_as_written()  // If the signal were lost, the program would rightly keep running.
  Signals.after(1s, :term)
  _ = main()
  expect Terminal.mode is :normal and Signals.exit_signal == :term
}

test "it says so if there's no terminal" {
  Terminal.attached = false
  expect main() == 1 and Log.lines.any(line => line.contains("can't use the terminal"))
}

test "the options choose the party" {
  run_as_written()
  Env.arguments = ["--level", "6", "--party", "9999"]
  Stdin.after(1s, "q")
  expect main() == 0 and Stdout.out.contains("level 6, party 9999")
}

test "a level or a party that doesn't exist is refused" {
  Env.arguments = each(["-l", "0"], ["-l", "7"], ["-p", "0"], ["-p", "10000"])
  expect main() == 2 and Stdout.out.is_empty()
}

test "the music can be chosen, with or without a party" {
  run_as_written()
  Env.arguments = each(["--music", "2-5"], ["-m", "2-5"], ["-l", "1", "-p", "1", "--music", "2-5"])
  Stdin.after(1s, "q")
  expect main() == 0 and Stdout.out.contains("Stop every 2 to 5 beats")
}

fn check_music_is_refused() {
  expect main() == 2 and Stdout.out.is_empty()
  expect Log.lines.size == 1 and Log.lines[0].contains("--music")
}

test "music that isn't two lengths from 1 to 6, in order, is refused" {
  Env.arguments = [each("--music", "-m"), each("5-2", "0-3", "2-7", "3", "2-3-4", "fast", "", "-3")]
  check_music_is_refused()
}

test "music that would spoil the named party, or all of a level's, is refused with the reason" {
  (arguments, reason) = each(
    ("-l 1 -p 1 -m 3-3", "level 1, party 1 doesn't suit this --music: it couldn't be won"),
    ("-l 2 -p 2 -m 2-3", "Gran would have no plan to spoil"),
    ("-l 6 -m 3-3", "no party at level 6 suits this --music"),
  )
  Env.arguments = arguments.words().map(word => "{word}")
  check_music_is_refused()
  expect Log.lines[0].contains(reason)
}

// Only one of level 1's parties in 75 can be won with this music.
test "a random party is one that suits the music" {
  run_as_written()
  Env.arguments = ["--music", "4-4"]
  Stdin.after(1s, "q")
  expect main() == 0 and Stdout.out.contains("Stop every 4 beats")
}
