// Commands that meet a kill, a power cut or a failing disk.
import json
import server/scenarios { power_loss, read_file, run_command }
import ./harness { run_file, sweep, with_gas, with_tool, write_with_defaults }

with scenarios

test "whatever interrupts a command, each run ends up with one number and one file" {
  set_time_limit(120s)
  with_tool(() => {
    if each(true, false) { sweep("small out") }
    _ = simulate(() => run_command("grown out"))
    survivors = List.filled_by(5, index => run_file(index + 1))

    // The study may well change before the interrupted one is tried again.
    sweep("other out")
    sweep("grown out")
    power_loss()

    listed = json.parse(read_file("out/runs.json") else "")
    expect listed.at("runs").items().count() == 5 and run_file(6) is none
    var masses = List<F64>()
    for index, entry in listed.at("runs").items().list() {
      written = run_file(index + 1) else ""
      expect survivors[index] is none or survivors[index] == written
      expect entry.at("number").int() == index + 1 and not entry.at("pending").has_value()
      expect json.equals(written, entry.at("settings").json())
      masses.push(entry.at("settings").at("mass").float())
    }

    expect masses.sorted_by(mass => mass) == [1.0, 2.0, 3.0, 4.0, 5.0]
  })
}

test "whatever interrupts a command, its defaults are recorded with the numbers that need them" {
  set_time_limit(120s)
  with_tool(() => {
    sweep("small out")
    originals = [run_file(1), run_file(2)]
    write_with_defaults(`"gas": 0`, with_gas)
    _ = simulate(() => run_command("in out"))
    listed = json.parse(read_file("out/runs.json") else "")
    is_recorded = listed.at("defaults").has_value()
    expect listed.at("runs").items().count() == if is_recorded { 4 } else { 2 }
    expect is_recorded or run_file(3) is none
    expect run_command("small out").exit_code == if is_recorded { 1 } else { 0 }

    sweep("in out")
    power_loss()
    expect [run_file(1), run_file(2)] == originals and run_file(5) is none
    for mass in 1..=2 {
      expect json.equals(
        run_file(2 + mass) else "",
        "\{\"gas\": 1, \"mass\": {mass}, \"steps\": 1}",
      )
    }
  })
}
