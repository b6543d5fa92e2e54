import system { FakeDisk }
import ./helpers { FileRule, Settings }

with Fs, Disk, FileInfo, FileControl = FakeDisk.new()

test "allowances are numbers of bytes, with or without a unit" {
  tariff = Settings { night_allowance: 4096 }.load([("day_allowance", `"1.5MB"`)]).tariff
  expect tariff.day_allowance == 1_500_000 and tariff.night_allowance == 4096
}

test "the first rule that matches a file or a folder above it decides" {
  config = Settings {
    longest_delay: "2d",
    rules: [
      FileRule { files: "office/wages/", importance: :high, longest_delay: "1h" },
      FileRule { files: "*.jpg", importance: :low },
    ],
  }.load()

  expect config.priority_of("office/wages/may/slip.jpg")
    == Priority { importance: :high, longest_delay: 1h }
  expect config.priority_of("office/yards/bull.jpg")
    == Priority { importance: :low, longest_delay: 48h }
  expect config.priority_of("office/letter.odt")
    == Priority { importance: :normal, longest_delay: 48h }
}

test "temporary files are ignored, unless the operator says otherwise" {
  config = Settings { ignore: ["office/private/", "!*.part", `\#recycle/`] }.load()
  expect config.ignores("office/#recycle/a", false)
  expect config.ignores(each("office/~$a.docx", "office/.~lock.a.ods#", "office/private/a"), false)
  expect not config.ignores(each("office/a.docx", "office/pump.part"), false)
}

test "a pattern that's a file's name is either refused or applies to it" {
  name = each("", "#", " ", "[", "-") + each("a", "a#", "a[", "a\nb")
  (path, is_rule) = ("office/{name}", each(false, true))
  written = if is_rule {
    Settings { rules: [FileRule { files: name, importance: :high }] }
  } else {
    Settings { ignore: [name] }
  }

  config = written.load() catch _ {
    expect name is not "a" | "a#" | "-a" | " a"
    return
  }

  expect (config.priority_of(path).importance is :high) == is_rule
  expect config.ignores(path, false) != is_rule
}
