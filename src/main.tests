// These tests run the real main on a fake terminal. Time is simulated, so waiting takes no time.
import ./play_keys

with main

test "q quits, and the terminal is put back" {
  // If the q were lost, the program would rightly keep running.
  run_as_written()
  Stdin.after(1s, "d")
  Stdin.after(2s, "q")
  expect main() == 0 and Terminal.mode is :normal
  expect Stdout.out.contains("First Hop")
}

test "Ctrl-C isn't a success" {
  run_as_written()
  Stdin.after(1s, "\x03")
  expect main() == 130
}

test "the terminal is put back after SIGTERM" {
  run_as_written()  // If the signal were lost, the program would rightly keep running.
  Signals.after(1s, :term)
  _ = main()
  expect Terminal.mode is :normal and Signals.exit_signal == :term
}

test "it says so if there's no terminal" {
  Terminal.attached = false
  expect main() == 1 and Log.lines.any(line => line.contains("can't use the terminal"))
}

test "a second Enter leaves a level that's won only once it's over half a second too late to skip" {
  run_as_written()
  late = Duration.from_ms(each(-100, -1, 0, 1, 250, 499, 500, 501, 600))
  Stdin.after(1s, "sdddd\r")

  // The rod is shown alone, and then each of the two hops.
  Stdin.after(1s + play_keys.hop_time * 3 + late, "\r")
  Stdin.after(5s, "q")
  expect main() == 0 and Stdout.out.contains("Home in 1 rub")
  expect Stdout.out.contains("Cold Shoulder") == (late > 500ms)
}

test "Ctrl-C ends the program from the page of rules too" {
  run_as_written()
  Stdin.after(1s, "?")
  Stdin.after(2s, "\x03")
  Stdin.after(3s, "q")
  expect main() == 130
}

test "Ctrl-Z suspends the program from the page of rules, which stays open" {
  run_as_written()
  Stdin.after(1s, "?")
  Stdin.after(2s, "\x1a")

  // This q only closes the page, so it's the Ctrl-C that ends the program.
  Stdin.after(3s, "q")
  Stdin.after(4s, "\x03")
  expect main() == 130
  expect Terminal.set_input_mode.calls.count(call => call.args.mode == :stopped) == 1
}

test "with no file named, the game is kept in .frogs in the home folder" {
  run_as_written()
  Stdin.after(1s, "nnq")
  expect main() == 0 and Fs.files.get(".frogs") == "open 3\n".bytes
}

test "it says so if there's no home folder and no file is named" {
  _ = Env.vars.swap_remove("HOME")
  expect main() == 1 and Log.lines.any(line => line.contains("HOME isn't set"))
}
