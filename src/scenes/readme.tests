// The examples that a new user is shown.
import server/scenarios { read_file, run_command, write_file }
import ./harness { run_file, with_tool }

with scenarios

const readme: [u8] = embed "../../README.md"

// Each jsonc block is saved as the settings, and each console block's commands are run.
test "README.md's study runs as shown" {
  with_tool(() => {
    var command_count = 0
    text = readme.utf8_lossy()
    for block in text.split_text("\n```") {
      if block.strip_prefix("jsonc\n") is some(settings) { write_file("tmp/study.json", settings) }
      session = block.strip_prefix("console\n$ ") else continue
      for exchange in session.split_text("\n$ ") {
        (command, shown) = exchange.cut('\n')
        expect output_of(command) == "{shown else ""}\n"
        command_count += 1
      }
    }

    expect command_count == text.count("\n$ ") and command_count > 0
  })
}

fn output_of(command: Str) -> Text? {
  if command.strip_prefix("cat ") is some(path) { return read_file(path) }
  outcome = run_command(try command.strip_prefix("tmp/main "))
  expect outcome.exit_code == 0
  outcome.stdout + outcome.stderr
}

const example: [u8] = embed "../../examples/collisions.jsonc"

test "examples/collisions.jsonc gives ten runs, and another angle adds five" {
  with_tool(() => {
    write_file("in", example)
    first = run_command("in out")
    expect first.stderr == "10 runs: 10 new, 0 earlier; 8 excluded\n"
    expect first.stdout.lines().last()
      == "run-0010.json  1e12            15.0                           thin        45"

    write_file("in", example.replace("[0, 45]", "[0, 30, 45]"))
    expect run_command("in out").stderr == "15 runs: 5 new, 10 earlier; 12 excluded\n"
    for number in 1..=15 {
      expect (run_file(number) else "").contains(`"angle": 30`) == (number > 10)
    }
  })
}
