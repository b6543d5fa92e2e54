// Looking at the folders, and noting what has changed.
part of watcher

const longest_tick = 10ms

fn Watcher.look(edit self, changes: Changes) {
  claim if succeeds and changes.everywhere {
    last office.scan returned scan
      and every name, stamp in scan.files { @has_noted(name, stamp, old @state) }
  }

  // Nothing that's ignored is carried over from an earlier look, or an earlier config.
  claim if succeeds and changes.everywhere {
    last office.scan returned scan and every name: Text { not @keeps_ignored(name, scan) }
  }

  // A report is believed, even if the file's stamp is as it was.
  claim every name in changes.files {
    if succeeds and not changes.everywhere { @has_followed_up(name) }
  }

  claim before State.see_missing(_, name) { is_out_of_view(name, old @config) }
  claim before State.see_unwatched(_, name) { is_out_of_view(name, old @config) }

  if changes.everywhere {
    scan = office.scan(@config)
    now = Clock.now()  // Old files that are found together fall due together.
    known = @state.files.keys()
    for at, name in known {
      invariant every done in known[..at] { not @keeps_ignored(done, scan) }
      invariant @has_forgotten_nothing(old @state)
      invariant every other: Text {
        @state.stamp_of(other) is none or @state.stamp_of(other) == (old @state).stamp_of(other)
      }

      if scan.files.has(name) { continue }
      if scan.shows_missing(name) or @config.ignores(name, false) { @see(name, none, false, now) }
    }

    for name, stamp in scan.files {
      invariant every other: Text { not @keeps_ignored(other, scan) }
      invariant @has_forgotten_nothing(old @state)
      invariant every other, found in scan.files {
        if _rest.has(other) {
          @state.stamp_of(other) is none or @state.stamp_of(other) == (old @state).stamp_of(other)
        } else {
          @has_noted(other, found, old @state)
        }
      }

      @see(name, stamp, changes.files.has(name), now)
    }

    @unreadable = scan.unreadable

    // A file whose folder is missing mustn't keep its room in the plan.
    @weights.retain((name, _) => scan.files.has(name))
  } else {
    for name in changes.files {
      invariant @has_forgotten_nothing(old @state)
      invariant every other in changes.files { _rest.has(other) or @has_followed_up(other) }

      stamp = office.stamp_of(@config, name) catch e {
        @unreadable[name] = "{e.reason}"
        continue
      }

      @unreadable.swap_remove(name)
      @see(name, stamp, true, Clock.now())
    }
  }

  @state.finish_look(Clock.now())

  // Before Linux 6.13, writes in one tick share a stamp. So a file that was read in its stamp's
  // tick could change again unnoticed, if there's no inotify to say so.
  _ = tasks.sleep(longest_tick * 2)
}

// Keeps a file out of the ledger if it couldn't be read because it has gone since the last look.
fn Watcher.look_for_vanished(edit self) {
  var vanished = Set<Text>()
  for name, reason in @round.reasons {
    if reason is not :unreadable(_) { continue }
    stamp = office.stamp_of(@config, name) catch _ { continue }  // Its reason stands.
    if stamp is none { vanished.add(name) }
  }

  if not vanished.is_empty() { @look(Changes { files: vanished }) }
}

fn Watcher.see(edit self, name: Str, stamp: Stamp?, was_reported: Bool, now: Moment) {
  claim @state.stamp_of(name) == stamp
  claim if stamp is not none and (was_reported or (old @state).stamp_of(name) != stamp) {
    @state.owes(name)
  }

  claim every other: Text {
    other == name or @state.files.get(other) == (old @state).files.get(other)
  }

  if stamp is some(found) {
    if not @state.see(name, found, was_reported, now) { return }
  } else {
    if @state.files.get(name)?.stamp() is none { return }
    if @config.watches(name) { @state.see_missing(name, now) } else { @state.see_unwatched(name) }
  }

  @weights.swap_remove(name)
  @has_unsaved_edits = true
}
