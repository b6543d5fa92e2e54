import system { FakeDisk }
import ./helpers { Settings }

with Fs, Disk, FileInfo, FileControl = FakeDisk.new()

fn two_folders(paths: [Str]) -> Config {
  for path in paths { Fs.files[path] = path.bytes }
  Settings { folders: Map.of_pairs([("office", "a"), ("yards", "b")]), ignore: ["private/"] }.load()
}

test "files are found in every folder, and named after it" {
  config = two_folders(["a/one", "a/deep/er/two", "b/three"])
  found = scan(config)
  expect found.files.keys() == ["office/deep/er/two", "office/one", "yards/three"]
  expect found.unreadable.is_empty()
  expect stamp_of(config, "yards/three") == found.files["yards/three"]
  expect open(config, "office/deep/er/two").read_all() == "a/deep/er/two"
}

test "ignored files, links and pipes are left out" {
  config = two_folders(["a/one", "a/one.tmp", "a/private/two", "b/three"])
  file_details.make_symlink("../b", "a/link")
  file_details.make_pipe("a/pipe", 0o600)
  expect scan(config).files.keys() == ["office/one", "yards/three"]
  expect stamp_of(config, each("office/link", "office/pipe", "office/gone")) is none
  expect open(config, "office/link/three") fails io.Error { .. }
}

test "a file in a folder that can't be read isn't taken to be missing" {
  config = two_folders(["a/one", "a/locked/two"])
  file_details.chmod("a/locked", 0)
  found = scan(config)
  expect found.unreadable.keys() == ["office/locked", "yards"]
  expect not found.shows_missing(each("office/one", "office/locked/two", "yards/deep/three"))
  expect found.shows_missing(each("office/two", "office/locked2/two", "shed/one"))
}
