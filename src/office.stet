// The watched folders, which are only ever read. A file's name is its folder's name in the config
// and then its path below that, as in office/yards/tally.csv.
import file_details
import io
import system
import unix
import ./config { Config }
import ./state { Stamp }

// `unreadable` has the reason for each folder or file that couldn't be looked at.
pub data Scan { files: Map<Text, Stamp> = Map(), unreadable: Map<Text, Text> = Map() }

// Finds every regular file that isn't ignored. Links aren't followed.
pub fn scan(config: Config) -> Scan {
  var found = Scan {}
  for name, path in config.folders {
    found.add_folder(config, name, path) catch e {
      if e.reason is :canceled { fail e }
      found.unreadable[name] = "{e.reason}"
    }
  }

  found
}

fn Scan.add_folder(edit self, config: Config, folder_name: Str, path: Path) {
  folder = io.Folder.open_to_read(path)
  entries = folder.walk(
    enter: below => not config.ignores("{folder_name}/{below}", true),
    on_failure: (below, e) => @unreadable["{folder_name}/{below}"] = "{e.reason}",
  )

  for entry in entries {
    name = "{folder_name}/{entry.name}"
    if entry.stat.kind is not :file or config.ignores(name, false) { continue }
    stamp = stamp_in(folder, entry.name) catch e {
      @unreadable[name] = "{e.reason}"
      continue
    }

    if stamp is some(found) { @files[name] = found }
  }
}

// Returns true only if the scan would have found this file, had it been there.
pub fn Scan.shows_missing(self, name: Str) -> Bool {
  if @files.has(name) { return false }
  var place = name
  while not @unreadable.has(place) {
    (parent, some(_)) = place.cut_last('/') else return true
    place = parent
  }

  false
}

// Returns none if there's no regular file of that name.
pub fn stamp_of(config: Config, name: Str) -> Stamp? {
  (folder, below) = locate(config, name)
  stamp_in(folder, below)
}

pub fn open(config: Config, name: Str) -> io.File {
  (folder, below) = locate(config, name)
  folder.open(below)
}

pub fn stamp_of_open(file: io.File) -> Stamp? { stamp_from(file_details.metadata_of(file)) }

// The folder is opened each time, since a disk may have been mounted there meanwhile.
fn locate(config: Config, name: Str) -> (io.Folder, Text) {
  (folder_name, some(below)) = name.cut('/') else panic("a name begins with its folder's")
  path = config.folders.get(folder_name) else panic("the first scan drops other folders' files")
  (io.Folder.open_to_read(path), below)
}

fn stamp_in(folder: io.Folder, below: Str) -> Stamp? {
  stamp_from(try file_details.metadata_in(folder, below))
}

fn stamp_from(found: unix.Metadata) -> Stamp? {
  if found.kind is not :file { return none }
  Stamp { inode: found.inode, size: found.size, modified: found.modified, changed: found.changed }
}
