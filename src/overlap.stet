// A file that was in two folders would be paid for twice, and one in the depot over and over.
import io
import ./config { Config }

pub data Overlap { first: Text, second: Text }

// It's not `is_sure` while so much of a folder's path is missing that it can only be compared as
// it's written.
pub type Check { depot_path: Path, is_sure: Bool }

// Fails if a folder overlaps another or the depot.
pub fn check(config: Config, depot_path: Path) -> Check {
  var made = Check { depot_path, is_sure: true }
  for name, path in config.folders {
    if made.is_within(path, depot_path) or made.is_within(depot_path, path) {
      fail Overlap { first: name, second: "the depot" }
    }

    for other_name, other in config.folders {
      if other_name != name and made.is_within(path, other) {
        fail Overlap { first: name, second: other_name }
      }
    }
  }

  made
}

// Fails if a folder that was missing has come back, and turns out to overlap.
pub fn Check.repeat_if_unsure(edit self, config: Config) {
  if @is_sure { return }

  // A folder that can't be followed is for the ledger to report.
  self = check(config, @depot_path) catch io.Error(_) { return }
}

// To tell where a missing path leads, `io.is_within` looks above it, which our limits may not
// allow.
fn Check.is_within(edit self, path: Path, folder: Path) -> Bool {
  io.is_within(path, folder) catch e {
    if e.reason is not :denied | :invalid { fail e }

    // Each of these fails if it's the system that denies the path.
    (has_path, has_folder) = (io.exists(path), io.exists(folder))
    if has_path and has_folder { fail e }
    @is_sure = false
    is_written_within(path.display(), folder.display())
  }
}

fn is_written_within(path: Str, folder: Str) -> Bool {
  path.starts_with("/") == folder.starts_with("/")
    and tidy(path).strip_prefix(tidy(folder)) is some(below)
    and not below.split('/').has("..")
}

// Returns the names in the path, each with a slash after it.
fn tidy(path: Str) -> Text {
  path.split('/').filter(name => name is not "" | ".").map(name => "{name}/").join("")
}

expect is_written_within("./a//b/c", "a/b/") and is_written_within("/a", "/a")
expect not is_written_within(each("a/bc", "/a/b", "a", "a/b/../c"), "a/b")
