// Follows the exercise in README.md, by running the real main on a simulated machine.
import server/scenarios { run_command, start_command }
import ./main
import ./samples
import ./typing { enter }
import ./windows { press, quit }

with scenarios

const readme: [u8] = embed "../README.md"

// What README.md shows between its fences, in order.
fn listings() -> List<Text> {
  var found = List<Text>()
  for at, piece in readme.utf8_lossy().split_text("```\n").list() {
    if at % 2 == 1 { found.push(piece) }
  }

  found
}

test "the exercise in README.md runs as shown" {
  [areas, ranking, sent, reported, briefing] = listings() else panic("it has five listings")
  files = [("langtang/sheet.json", samples.langtang_json)]
  scenarios.run(main.main, autostart: false, settings: ["TZ=NPT-5:45"], files: files, () => {
    morning = start_command(`langtang --at "2027-01-07 09:00"`, has_terminal: true)
    expect press(morning, "").starts_with(areas)
    expect press(morning, "5").contains(ranking)
    expect press(morning, "sy").contains(sent)
    expect quit(morning) == 0

    noon = start_command(`langtang --at "2027-01-07 12:30"`, has_terminal: true)
    expect press(noon, "3r60{enter}").contains(reported)
    expect quit(noon) == 0

    printed = run_command(`langtang --briefing --at "2027-01-07 12:30"`)
    expect printed.exit_code == 0 and printed.stdout.starts_with(briefing)
  })
}
