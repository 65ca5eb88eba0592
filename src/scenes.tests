// These tests run the real main as processes on a simulated machine.
import server/scenarios {
  becomes_true, read_file, run_command, set_disk_fault, start_command, wait,
}
import ./main
import ./typing { add_alpha, add_ridge, enter, return_form }
import ./windows { quit, shows }

with scenarios

test "a second copy is kept out, and takes over after a kill with nothing lost" {
  scenarios.run(main.main, autostart: false, () => {
    first = start_command("drill", has_terminal: true)
    first.type_text(add_ridge)
    expect shows(first, "Entered the area Ridge")
    second = run_command("drill", has_terminal: true)
    expect second.exit_code == 1 and (second.stdout + second.stderr).contains("already open")

    wait(200ms)
    first.signal(:kill)
    third = start_command("drill", has_terminal: true)
    expect shows(third, "Ridge")
    expect quit(third) == 0
  })
}

test "a save that failed is made once the disk has room" {
  scenarios.run(main.main, autostart: false, () => {
    running = start_command("drill", has_terminal: true)
    expect shows(running, "Off the map")
    set_disk_fault(:full)
    running.type_text(add_ridge)
    expect shows(running, "NOT SAVED")
    set_disk_fault(:ok)
    expect becomes_true(
      1s,
      () => read_file("drill/sheet.json") is some(saved) and saved.contains("Ridge"),
    )
    wait(1s)
    expect not shows(running, "NOT SAVED")
    expect quit(running) == 0
  })
}

test "p prints the briefing to a file, and --briefing prints it while the sheet is open" {
  scenarios.run(main.main, autostart: false, () => {
    missing = run_command("drill --briefing")
    expect missing.exit_code == 1 and missing.stderr.contains("there's no sheet")

    running = start_command("drill", has_terminal: true)
    running.type_text(add_ridge + add_alpha + "p")
    expect shows(running, "to drill/briefing.txt")
    wait(1s)
    printed = run_command("drill --briefing")
    expect printed.exit_code == 0 and printed.stdout.contains("Alpha: search Ridge")
    expect read_file("drill/briefing.txt") == printed.stdout

    set_disk_fault(:full)
    running.type_text("p")
    expect shows(running, "The briefing wasn't printed")
    set_disk_fault(:ok)
    expect quit(running) == 0

    wait(6h)
    expect run_command("drill --briefing").stdout.contains("Alpha: no assignment")
  })
}

test "--at starts an exercise's clock, which runs on from there" {
  scenarios.run(main.main, autostart: false, () => {
    expect run_command("drill --at noon").exit_code == 2

    running = start_command("drill --at 13:30", has_terminal: true)
    running.type_text(add_ridge + add_alpha)
    expect shows(running, "Exercise 13:30") and shows(running, "Ridge")
    wait(30m)
    expect shows(running, "Exercise 14:00") and shows(running, "no open area fits in time")
    expect quit(running) == 0
    expect run_command("drill --briefing --at 13:59").stdout.contains("at base 16:59")
  })
}

test "a party that was sent is still out after a kill, and is warned of with no key pressed" {
  scenarios.run(main.main, autostart: false, () => {
    first = start_command("drill --at 09:00", has_terminal: true)
    first.type_text(add_ridge + add_alpha + "5sy")
    expect shows(first, "Sent Alpha to Ridge. It's due at 12:00.")
    wait(200ms)
    first.signal(:kill)

    second = start_command("drill --at 12:00", has_terminal: true)
    expect shows(second, "(being searched)") and not shows(second, "OVERDUE")
    wait(1m)
    expect shows(second, "Alpha is OVERDUE by 1 minute.")
    expect run_command("drill --briefing --at 12:01").stdout.contains("OVERDUE by 1 minute")
    second.type_text("3b" + return_form(spot: "50") + enter + enter + "q")
    expect second.wait_for_exit(1s) == 0
    printed = run_command("drill --briefing --at 12:01").stdout
    expect not printed.contains("PARTIES OUT") and printed.contains("50%  Alpha")
  })
}
