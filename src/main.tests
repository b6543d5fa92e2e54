// These tests run the real main on a simulated machine.
import server/scenarios { CommandResult, run_command, write_file }

const config_text = """
  \{
    "folders": \{"office": "office"},
    "day_allowance": 1000, "night_allowance": "10kB", "night_starts": "23:00", "night_ends": "06:00",
    "rules": [
      \{"files": "now*", "longest_delay": "0s"},
      \{"files": "wages*", "importance": "high", "longest_delay": "2h"}
    ]
  }
  """

fn at_station(scene: fn()) {
  scenarios.run(main, autostart: false, files: [("worth.json", config_text)], scene)
}

test "--help says how to run it" with scenarios {
  at_station(() => { expect run_command("--help").stdout.contains("usage") })
}

table Mistake   | right: Str           | wrong: Str | message: Str {
  size          | `"10kB"`             | `"lots"`   | "must be a size"
  negative_size | "1000"               | "-1"       | "must be a size"
  hours         | "06:00"              | "23:00"    | "the night can't start and end at the same time"
  delay         | "2h"                 | "-2h"      | "must be a length of time"
  importance    | "high"               | "huge"     | "importance"
  pattern       | "now*"               | ""         | "must be one pattern"
  folder_name   | `"office":`          | `"a/b":`   | "must be a plain name"
  no_folder     | `"office": "office"` | ""         | "must name a folder"
  misspelling   | "rules"              | "rulez"    | "rulez"
}

test "a mistake in the config is refused, with the reason" (mistake: Mistake) with scenarios {
  at_station(() => {
    write_file("worth.json", config_text.replace(mistake.right, mistake.wrong))
    result = run_command("--config worth.json")
    expect result.exit_code == 2 and result.stderr.contains(mistake.message)
  })
}
