import io
import system { FakeDisk }

with Fs, Disk, FileInfo, FileControl = FakeDisk.new()

const required = """
  "folders": \{"office": "o"}, "day_allowance": "1.5MB", "night_allowance": 4096,
  "night_starts": "23:00", "night_ends": "06:00"
  """

fn config_with(more: Str) -> Config {
  io.save("worth.json", "\{{required}, {more}}")
  Config.new(settings.load(() => settings.read_json<Written>("worth.json")), Zone.new_utc())
}

test "allowances are numbers of bytes, with or without a unit" {
  tariff = config_with(`"rules": []`).tariff
  expect tariff.day_allowance == 1_500_000 and tariff.night_allowance == 4096
}

test "the first rule that matches a file or a folder above it decides" {
  config = config_with(
    `"longest_delay": "2d", "rules": [`
      + `{"files": "office/wages/", "importance": "high", "longest_delay": "1h"},`
      + `{"files": "*.jpg", "importance": "low"}]`
  )
  expect config.priority_of("office/wages/may/slip.jpg")
    == Priority { importance: :high, longest_delay: 1h }
  expect config.priority_of("office/yards/bull.jpg")
    == Priority { importance: :low, longest_delay: 48h }
  expect config.priority_of("office/letter.odt")
    == Priority { importance: :normal, longest_delay: 48h }
}

test "temporary files are ignored, unless the operator says otherwise" {
  config = config_with(`"ignore": ["office/private/", "!*.part", "\\#recycle/"]`)
  expect config.ignores("office/#recycle/a", false)
  expect config.ignores(each("office/~$a.docx", "office/.~lock.a.ods#", "office/private/a"), false)
  expect not config.ignores(each("office/a.docx", "office/pump.part"), false)
}

test "a pattern that's a file's name is either refused or applies to it" {
  name = each("", "#", " ", "[", "-") + each("a", "a#", "a[", "a\nb")
  (pattern, path, is_rule) = (json.encode(name), "office/{name}", each(false, true))
  more = if is_rule {
    `"rules": [{"importance": "high", "files": ` + pattern + "}]"
  } else {
    `"ignore": [` + pattern + "]"
  }

  config = config_with(more) catch _ {
    expect name is not "a" | "a#" | "-a" | " a"
    return
  }

  expect (config.priority_of(path).importance is :high) == is_rule
  expect config.ignores(path, false) != is_rule
}
