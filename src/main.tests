// These tests run the real main on a simulated machine.
import file_details
import server/scenarios { CommandResult, read_file, run_command, wait, write_file }

const command = "--config worth.json --depot depot"

const config_text = """
  \{
    "folders": \{"office": "office"},
    "day_allowance": 1000, "night_allowance": "10kB", "night_starts": "23:00", "night_ends": "06:00",
    "rules": [
      \{"files": "now*", "longest_delay": "0s"},
      \{"files": "wages*", "importance": "high", "longest_delay": "2h"}
    ]
  }
  """

// The scene starts at 09:00 on Monday 1 March.
fn at_station(scene: fn()) {
  files: List<(Str, [u8])> = [("worth.json", config_text), ("office/scratch.tmp", "ignored")]
  scenarios.run(main, autostart: false, files: files, scene)
}

fn run_once() { expect run_command(command).exit_code == 0 }

// Plays the sender: empties the outbox, and returns its parcels in order.
fn collect() -> List<List<u8>> {
  paths = scenarios.main_host().edit_disk(disk => disk.files.keys())
  paths.filter(path => path.starts_with("depot/outbox/")).sorted().map(path => {
    contents = scenarios.read_file_bytes(path) else panic("it was just listed")
    scenarios.remove_file(path)
    contents
  })
}

// Returns what the parcels in the outbox carry, with a + before each ending.
fn bodies() -> List<Text> {
  collect().map(sent => {
    (header, some(body)) = sent.cut('\n') else panic("a parcel has a header")
    (if header.contains(`"from"`) { "+" } else { "" }) + body.utf8_lossy()
  })
}

fn ledger_text() -> Text { read_file("depot/ledger.txt") else panic("there's a ledger") }

fn ledger_says(name: Str, reason: Str) -> Bool {
  ledger_text().lines().any(line => line.starts_with("office/{name} ") and line.contains(reason))
}

test "--help says how to run it" with scenarios {
  at_station(() => { expect run_command("--help").stdout.contains("usage") })
}

table Mistake   | right: Str           | wrong: Str | message: Str {
  size          | `"10kB"`             | `"lots"`   | "must be a size"
  negative_size | "1000"               | "-1"       | "must be a size"
  hours         | "06:00"              | "23:00"    | "the night can't start and end at the same time"
  delay         | "2h"                 | "-2h"      | "must be a length of time"
  importance    | "high"               | "huge"     | "importance"
  pattern       | "now*"               | ""         | "must be one pattern"
  folder_name   | `"office":`          | `"a/b":`   | "must be a plain name"
  no_folder     | `"office": "office"` | ""         | "must name a folder"
  misspelling   | "rules"              | "rulez"    | "rulez"
}

test "a mistake in the config is refused, with the reason" (mistake: Mistake) with scenarios {
  at_station(() => {
    write_file("worth.json", config_text.replace(mistake.right, mistake.wrong))
    result = run_command(command)
    expect result.exit_code == 2 and result.stderr.contains(mistake.message)
  })
}

test "a file is held while it may change, then for the night, and then released once"
    with scenarios {
  at_station(() => {
    write_file("office/letter", "Dear Sir")
    run_once()
    expect ledger_says("letter", "ready if left until Mon 01 Mar 09:05")
    wait(5m)
    run_once()
    expect ledger_says("letter", "it can wait for the overnight period") and bodies().is_empty()
    wait(14h)
    expect run_command(command).stderr.contains("released all of office/letter")
    run_once()
    expect bodies() == ["Dear Sir"] and ledger_text().contains("Nothing is waiting")
  })
}

test "a file goes as an ending, whole or not at all, by what was released" with scenarios {
  at_station(() => {
    for contents in ["one", "one two", "one two", "One two three", "One"] {
      write_file("office/now", contents)
      run_once()
      wait(1m)
    }

    expect bodies() == ["one", "+ two", "One two three", "One"]
  })
}

test "a restart doesn't renew the allowance, and the next period does" with scenarios {
  at_station(() => {
    for name in ["a", "b"] {
      write_file("office/now-{name}", name.repeat(500))
      run_once()
    }

    expect bodies() == ["a".repeat(500)] and ledger_says("now-b", "OVERDUE  not enough is left")
    wait(14h)
    run_once()
    expect bodies() == ["b".repeat(500)]
  })
}

test "a file that can't be read or can never fit holds nothing up" with scenarios {
  at_station(() => {
    write_file("office/now-huge", "x".repeat(10_000))
    write_file("office/now-locked", "x".repeat(800))
    write_file("office/now-small", "small")
    scenarios.main_host().run_function(() => file_details.chmod("office/now-locked", 0))
    run_once()
    expect bodies() == ["small"]
    expect ledger_says("now-huge", "larger than any") and ledger_says("now-locked", "can't be read")
  })
}

test "a missing folder is reported, and the others still go" with scenarios {
  at_station(() => {
    write_file("worth.json", config_text.replace(`"office": `, `"yards": "nowhere", "office": `))
    write_file("office/now", "one")
    expect run_command(command).exit_code == 1 and bodies() == ["one"]
    expect ledger_text().contains("Problem: yards: no such file or folder")
  })
}

test "the depot and the folders have to be apart" with scenarios {
  at_station(() => {
    (folders, depot) = each(
      (`"office"`, "office/depot"),
      (`"depot/outbox"`, "depot"),
      (`"office", "again": "office/a"`, "depot"),
    )
    write_file("worth.json", config_text.replace(`: "office"`, ": {folders}"))
    result = run_command("--config worth.json --depot {depot}")
    expect result.exit_code == 2 and result.stderr.contains("overlap")
  })
}
