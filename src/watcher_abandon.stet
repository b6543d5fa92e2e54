// Abandoning the rest of a started file's pieces. Every route ends in `Watcher.abandon`:
// - Its next piece is about to go, but it `should_abandon` or its copy is lost. See `MustAbandon`.
// - The depot's disk is full, which abandons all the files that it should at once. That's
//   `abandon_for_room` while packing, and `abandon_to_finish_batch` once a batch is paid for.
// - `smallest_piece` has been removed, which abandons every started file as a release begins.
part of watcher

// This stops the packing, since abandoning a file discards all that's been packed.
data MustAbandon { name: Text }

// Only ask this of a started file.
fn Watcher.should_abandon(self, name: Str, now: Moment) -> Bool {
  file = @state.files[name]
  file.stamp() is none or file.has_settled_below_rest(@config.priority_of(name).longest_delay, now)
}

fn Watcher.stop_if_abandoning(self, file: Candidate, now: Moment) {
  if file.split?.is_started == true and @should_abandon(file.name, now) {
    fail MustAbandon { name: file.name }
  }
}

// A file whose last piece is in an open batch still counts as started, as that may be withdrawn.
fn Watcher.files_to_abandon(self, now: Moment) -> List<Text> {
  @state.rests().keys().filter(name => @should_abandon(name, now))
}

// Returns true if something had no room on the disk, and files were abandoned for it.
fn Watcher.abandon_for_room(edit self, now: Moment) -> Bool {
  claim if succeeds and not result { identical(self, old self) }

  if not @round.needs_disk_room() { return false }
  names = @files_to_abandon(now)
  if names.is_empty() { return false }
  @abandon(names)
  @round.retry_pieces()
  true
}

// A file can't be abandoned while a batch is open, but its copy can make room to finish that.
// Fails with `disk_full` again if there's no such file.
fn Watcher.abandon_to_finish_batch(edit self, disk_full: io.Error) {
  now = Clock.now()
  names = @files_to_abandon(now)
  if names.is_empty() { fail disk_full }
  @depot.discard_unneeded(@state, abandoning: names)
  @try_delivery()

  // The list may have changed, since the batch may have finished a file or taken a piece back.
  @abandon(@files_to_abandon(now))
}

// This discards any parcels that haven't been paid for.
fn Watcher.abandon(edit self, names: [Text]) {
  if names.is_empty() { return }

  // The copies go first, since the disk may have no room to save the state. If it's never saved,
  // the files are abandoned later, as ones whose copies are lost.
  @depot.discard_unneeded(@state, abandoning: names)
  for name in names { @state.abandon(name) }
  @has_unsaved_edits = true
  @save()
  for name in names { Log.line("abandoned the rest of the pieces of {name}") }
}
