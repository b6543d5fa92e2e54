// A file that was in two folders would be paid for twice, and one in the depot over and over.
import io
import ./config { Config }

pub data Overlap { first: Text, second: Text }

// Fails if a folder overlaps another or the depot. Returns false if so much of a folder's path is
// missing that it could only be compared as it's written.
pub fn rule_out(config: Config, depot_path: Path) -> Bool {
  var is_sure = true
  for name, path in config.folders {
    if is_within(path, depot_path, edit is_sure) or is_within(depot_path, path, edit is_sure) {
      fail Overlap { first: name, second: "the depot" }
    }

    for other_name, other in config.folders {
      if other_name != name and is_within(path, other, edit is_sure) {
        fail Overlap { first: name, second: other_name }
      }
    }
  }

  is_sure
}

// To tell where a missing path leads, `io.is_within` looks above it, which our limits may not
// allow.
fn is_within(path: Path, folder: Path, edit is_sure: Bool) -> Bool {
  io.is_within(path, folder) catch e {
    if e.reason is not :denied | :invalid { fail e }

    // Each of these fails if it's the system that denies the path.
    (has_path, has_folder) = (io.exists(path), io.exists(folder))
    if has_path and has_folder { fail e }
    is_sure = false
    is_written_within(path.display(), folder.display())
  }
}

fn is_written_within(path: Str, folder: Str) -> Bool {
  path.starts_with("/") == folder.starts_with("/")
    and tidy(path).strip_prefix(tidy(folder)) is some(below)
    and not below.split('/').has("..")
}

// Returns the names in the path, each with a slash after it.
fn tidy(path: Str) -> Text {
  path.split('/').filter(name => name is not "" | ".").map(name => "{name}/").join("")
}

expect is_written_within("./a//b/c", "a/b/") and is_written_within("/a", "/a")
expect not is_written_within(each("a/bc", "/a/b", "a", "a/b/../c"), "a/b")
