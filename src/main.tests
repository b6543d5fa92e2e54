// Starting and stopping the real main, on a simulated machine. scenarios/ has the rest, by subject.
import file_details
import json
import server/scenarios { CommandResult, run_command, start_command, wait, write_file }
import ./scenarios/station {
  at_station, bodies, costs, ledger_says, ledger_text, look_once, mixed, once, prompt, try_once,
  watch, while_watching, write_sized,
}

test "--help says how to run it" with scenarios {
  at_station(mixed, () => { expect run_command("--help").stdout.contains("usage") })
}

table Mistake   | setting: Str      | spelled: Str                               | message: Str {
  size          | "night_allowance" | `"lots"`                                   | "must be a size"
  negative_size | "day_allowance"   | "-1"                                       | "must be a size"
  hours         | "night_ends"      | `"23:00"`                                  | "the night can't start and end at the same time"
  delay         | "rules"           | `[{"files": "a", "longest_delay": "-2h"}]` | "must be a length of time"
  importance    | "rules"           | `[{"files": "a", "importance": "huge"}]`   | "importance"
  pattern       | "rules"           | `[{"files": ""}]`                          | "must be one pattern"
  ignored       | "ignore"          | `["#recycle/"]`                            | "must be one pattern"
  folder_name   | "folders"         | `{"a/b": "office"}`                        | "must be a plain name"
  no_folder     | "folders"         | `{}`                                       | "must name a folder"
  misspelling   | "rulez"           | "[]"                                       | "rulez"
}

test "a mistake in the config is refused, with the reason" (mistake: Mistake) with scenarios {
  at_station(mixed, () => {
    write_file("worth.json", mixed.text_with([(mistake.setting, mistake.spelled)]))
    result = try_once()
    expect result.exit_code == 2 and result.stderr.contains(mistake.message)
  })
}

test "smallest_piece is from 1 byte to half the night's allowance" with scenarios {
  at_station(mixed, () => {
    (size, exit_code) = each(("0", 2), ("1", 0), (`"5kB"`, 0), ("5001", 2), (`"lots"`, 2))
    write_file("worth.json", mixed.text_with([("smallest_piece", size)]))
    result = try_once()
    expect result.exit_code == exit_code
    expect result.stderr.contains("smallest_piece") == (exit_code == 2)
  })
}

test "newest_only is either true or false" with scenarios {
  at_station(prompt, () => {
    spelled = each(`"yes"`, `"true"`, "1", "null", "[]")
    write_file("worth.json", prompt.text_with([("newest_only", spelled)]))
    result = try_once()
    expect result.exit_code == 2 and result.stderr.contains("newest_only")
  })
}

test "an allowance in MiB is kept to the byte, and a new depot is private" with scenarios {
  at_station(prompt, () => {
    allowances: List<(Str, Str)> = [("day_allowance", `"1MiB"`), ("night_allowance", `"2MB"`)]
    write_file("worth.json", prompt.text_with(allowances))
    (size, sent): (Size, List<Int>) = each((1_048_465, [1_048_576]), (1_048_466, []))
    write_sized("a", size)
    look_once()
    expect costs() == sent and ledger_says("a", "not enough is left") == sent.is_empty()

    mode = scenarios.main_host().run_function(() => file_details.metadata("depot", true)?.mode)
    expect mode == 0o700
  })
}

test "a config that's in the depot is refused" with scenarios {
  at_station(prompt, () => {
    write_file("depot/worth.json", json.encode(prompt))
    write_sized("a", 100)
    result = run_command("--config depot/worth.json --depot depot --once")
    expect result.exit_code == 2 and result.stderr.contains("depot/worth.json")
    expect costs().is_empty()
  })
}

test "it won't start on a damaged state, and leaves that as it is" with scenarios {
  at_station(mixed, () => {
    write_file("office/now-a", "a".repeat(500))
    look_once()
    var saved = scenarios.read_file_bytes("depot/state") else panic("it was just saved")
    saved[saved.size / 2] ^= 1
    write_file("depot/state", saved)
    write_file("office/now-b", "b")
    expect run_command(each(watch, once)) == CommandResult {
      exit_code: 2,
      stderr: "worth: can't use depot: its state file is damaged\n",
    }

    expect bodies() == ["a".repeat(500)] and scenarios.read_file_bytes("depot/state") == saved
  })
}

test "a state that has lost its mark and checksum is refused as damaged" with scenarios {
  at_station(prompt, () => {
    write_sized("a", 100)
    look_once()
    expect costs() == [207]
    saved = scenarios.read_file_bytes("depot/state") else panic("it was just saved")
    write_file("depot/state", saved[44..])
    write_sized("b", 100)
    result = try_once()
    expect result.exit_code == 2 and result.stderr.contains("damaged") and costs().is_empty()
  })
}

test "removing the depot's files doesn't renew the allowance" with scenarios {
  at_station(mixed, () => {
    write_file("office/now", "a".repeat(800))
    look_once()
    expect bodies().size == 1
    for name in ["state", "ledger.txt"] { scenarios.remove_file("depot/{name}") }
    expect try_once() == CommandResult {
      exit_code: 2,
      stderr: "worth: can't use depot: it has been used before, but its state file is missing\n",
    }
  })
}

test "a second watcher is refused" with scenarios {
  at_station(mixed, () => while_watching(() => {
    expect run_command(each(watch, once)) == CommandResult {
      exit_code: 2,
      stderr: "worth: can't use depot: another watcher is using it\n",
    }
  }))
}

test "SIGINT and SIGHUP stop a watcher cleanly, and the next run knows what it released"
    with scenarios {
  at_station(prompt, () => {
    write_sized("a", 100)
    process = start_command(watch)
    wait(5s)
    expect costs() == [207]
    process.signal(each(:int, :hup))
    expect process.wait_for_exit(10s) == 0
    look_once()
    expect costs().is_empty() and ledger_text().contains(": 207 B of 1.0 kB released")
  })
}
