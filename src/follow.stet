// Follows the folders through inotify, and gathers what it reports for the next round.
import file_watch
import system
import tasks
import unix
import ./config { Config }

// inotify misses writes through a mapping or from another machine, and disks that are mounted
// later.
const rescan_every = 10m
const retry_every = 1m

pub data Changes {
  everywhere: Bool = false,            // Any file may have changed.
  files: Set<Text> = Set(),            // These may have, even if their stamps haven't.
  unwatched: Map<Text, Text> = Map(),  // the folders that can't be watched, and why
}

pub shared port Reports = Gathered { add, set_watch_failure, has_news, collect }

pub type Gathered { changes: Changes, arrived: tasks.Notify }

pub fn Gathered.new(arrived: tasks.Notify) -> Gathered {
  Gathered { changes: Changes { everywhere: true }, arrived }
}

fn Gathered.add(edit self, folder_name: Str, change: unix.Change) {
  // Every kind of report counts, since a close is the only sign of a write through a mapping.
  claim change.is_folder
    or @changes.everywhere
    or @changes.files.has(full_name(folder_name, change.name))

  if change.kind is :events_lost | :watch_ended | :unreadable {
    @changes.everywhere = true
  } else if change.is_folder {
    // What's in a new folder is reported file by file, but what was in an old one isn't.
    if change.kind is not :created | :moved_here { @changes.everywhere = true }
  } else {
    @changes.files.add(full_name(folder_name, change.name))
  }

  @arrived.wake_all()
}

// Says that a watch has started, or why it has failed. Changes may have been missed either way.
fn Gathered.set_watch_failure(edit self, folder_name: Str, failure: Text?) {
  if failure is some(why) {
    @changes.unwatched[folder_name] = why
  } else {
    @changes.unwatched.swap_remove(folder_name)
  }

  @changes.everywhere = true
  @arrived.wake_all()
}

fn Gathered.has_news(self) -> Bool { @changes.everywhere or not @changes.files.is_empty() }

fn Gathered.collect(edit self) -> Changes {
  next = Changes { unwatched: @changes.unwatched }
  replace(edit @changes, next)
}

// Reports changes until it's canceled. A folder that can't be watched is looked at on each retry.
pub fn all_folders(config: Config) {
  _ = tasks.map(config.folders.keys(), name => {
    while not tasks.is_canceled() {
      one_folder(config, name) catch e { Reports.set_watch_failure(name, "{e.reason}") }
      _ = tasks.sleep(retry_every)
    }
  })
}

fn one_folder(config: Config, name: Str) {
  var tree = file_watch.watch_tree_filtered(config.folders[name], [], (below, is_folder) => {
    config.ignores(full_name(name, below), is_folder)
  })

  Reports.set_watch_failure(name, none)
  var rescan_at = Clock.monotonic() + rescan_every
  while not tasks.is_canceled() {
    if Clock.monotonic() >= rescan_at {
      tree.rescan()
      rescan_at = Clock.monotonic() + rescan_every
    }

    changes = tasks.limit_waits(rescan_at - Clock.monotonic(), () => {
      tree.next_skipping((below, is_folder) => config.ignores(full_name(name, below), is_folder))
    })

    for change in changes else [] { Reports.add(name, change) }
  }
}

fn full_name(folder_name: Str, below: [u8]) -> Text {
  "{folder_name}/{system.decode_file_name(below)}"
}
