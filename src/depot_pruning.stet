// Removing stale parcels from the outbox, while the sender may be taking them.
//
// The state doesn't say which file a parcel is of, so that's read from its header.
part of depot

// What was removed, in order of number, and what the ledger has to say about the rest.
pub data Pruning { removed: List<Queued> = [], problems: List<Text> = [] }

// Removes the parcels that the new ones have made stale. `new_parcels` has the file of each by its
// number, and any that isn't in the outbox is passed over.
pub fn Depot.prune(self, new_parcels: Map<Int, Text>) -> Pruning {
  // Only a parcel is removed, and only if a later, new one of its file was found in the outbox.
  claim before FileControl.remove_in(_, name) {
    any older: Queued {
      name == parcel_name(older.number).bytes and has_newer(older, new_parcels)
    }
  }

  // All that was found there is on the disk by then.
  claim before FileControl.remove_in {
    after survey returned _ { io.Folder.sync returned _ }
  }

  var pruning = Pruning {}
  if new_parcels.is_empty() { return pruning }
  {
    outbox = @folder.subfolder("outbox")
    found = survey(outbox, Set.of(new_parcels.values()))
    for number, why in found.unreadable {
      pruning.problems.push("{parcel_name(number)} in the outbox can't be read: {why}")
    }

    pruning.remove_chains(outbox, found.stale_chains(new_parcels), found.unreadable.keys().max())
  } catch e {
    // The sender may remove an outbox that it has emptied.
    if e.reason is not :missing {
      pruning.problems.push("older parcels may be left in the outbox: {e.unquoted()}")
    }
  }

  pruning.removed.sort_by_int(queued => queued.number)
  pruning
}

spec fn was_found(queued: Queued) -> Bool {
  any read_parcel(_, number, _) returned found {
    number == queued.number and found == queued.parcel
  }
}

spec fn has_newer(older: Queued, new_parcels: Map<Int, Text>) -> Bool {
  was_found(older)
    and any newer: Queued { was_found(newer) and supersedes(newer, older, new_parcels) }
}

spec fn supersedes(newer: Queued, older: Queued, new_parcels: Map<Int, Text>) -> Bool {
  new_parcels.has(newer.number)
    and newer.number > older.number
    and newer.parcel.name == older.parcel.name
}

// Some files' parcels in the outbox, oldest first, and the reason for each that couldn't be read.
data Survey { parcels: List<Queued> = [], unreadable: Map<Int, Text> = Map() }

spec fn are_in_order(parcels: [Queued]) -> Bool {
  every at, queued in parcels {
    every earlier in 0..at { parcels[earlier].number < queued.number }
  }
}

fn survey(outbox: io.Folder, files: Set<Text>) -> Survey {
  claim if succeeds { are_in_order(result.parcels) }
  claim if succeeds {
    every queued in result.parcels { was_found(queued) }
  }

  var found = Survey {}
  header_limit = files.map(name => parcel.longest_header(name)).max() else return found

  // A stray name, such as 1.parcel, may repeat a number.
  numbers = Set.of(outbox.list_names().filter_map(parcel_number)).keys().sorted()
  for at, number in numbers {
    invariant every queued in found.parcels { was_found(queued) }
    invariant every queued in found.parcels { at > 0 and queued.number <= numbers[at - 1] }

    made = read_parcel(outbox, number, header_limit) catch e {
      if e.reason is not :missing | :is_folder | :not_file | :link {
        found.unreadable[number] = "{e.reason}"
      }

      continue
    }

    if made is some(sound) and files.has(sound.name) {
      found.parcels.push(Queued { number, parcel: sound })
    }
  }

  found
}

// Returns none unless the file is a parcel, whose header is no longer than the limit.
fn read_parcel(outbox: io.Folder, number: Int, header_limit: Size) -> Parcel? {
  file = outbox.open(parcel_name(number))
  size = file.size()
  start = try file.read_exact(0, min(size, header_limit))
  header_size = (try start.find('\n')) + 1
  parcel.from_header(try start[..header_size].utf8(), size - header_size)
}

spec fn Survey.has_newer(self, older: Queued, new_parcels: Map<Int, Text>) -> Bool {
  @parcels.has(older) and any newer in @parcels { supersedes(newer, older, new_parcels) }
}

fn Survey.stale_chains(self, new_parcels: Map<Int, Text>) -> List<Chain> {
  proved require are_in_order(@parcels)
  claim every chain in result {
    every older in chain { @has_newer(older, new_parcels) }
  }

  var chains = List<Chain>()
  for _, parcels in @parcels.group_by(queued => queued.parcel.name) {
    newest = parcels.find_last_where(queued => new_parcels.has(queued.number)) else continue
    chains.append(stale.chains(parcels[..newest + 1]))
  }

  chains
}

spec fn are_all_in(rests: [Chain], chains: [Chain]) -> Bool {
  every rest in rests {
    every queued in rest {
      any chain in chains { chain.has(queued) }
    }
  }
}

// Each pass takes one parcel from the end of every chain. The syncs between them mean that not even
// a power cut can leave a parcel without one that it relies on.
fn Pruning.remove_chains(
  edit self,
  outbox: io.Folder,
  take chains: List<Chain>,
  last_unreadable: Int?,
) {
  claim before FileControl.remove_in(_, name) {
    io.Folder.sync returned _ and any chain in old chains {
      any queued in chain { name == parcel_name(queued.number).bytes }
    }
  }

  if chains.is_empty() { return }
  loop {
    invariant are_all_in(chains, old chains)

    outbox.sync() catch e {
      for chain in chains { @leave(chain, "the outbox can't be synced") }
      fail e
    }

    if chains.is_empty() { return }
    var rests = List<Chain>()
    for chain in take chains {
      invariant are_all_in(rests, old chains)

      var rest = chain
      queued = rest.pop() else panic("no chain is empty")
      if not @remove(outbox, queued, last_unreadable) {
        @leave(rest, "{parcel_name(queued.number)} may rely on it")
      } else if not rest.is_empty() {
        rests.push(rest)
      }
    }

    chains = rests
  }
}

// Returns true if the parcel is gone.
fn Pruning.remove(edit self, outbox: io.Folder, queued: Queued, last_unreadable: Int?) -> Bool {
  if last_unreadable is some(later) and queued.number < later {
    @leave([queued], "{parcel_name(later)} may rely on it")
    return false
  }

  // `Folder.remove` wouldn't say if the sender had been first.
  match FileControl.remove_in(outbox.handle, parcel_name(queued.number)) {
    :done => @removed.push(queued)
    :failed(:missing) => {}
    :failed(reason) => {
      @leave([queued], "{reason}")
      return false
    }
  }

  true
}

fn Pruning.leave(edit self, parcels: [Queued], why: Str) {
  for queued in parcels {
    (name, file) = (parcel_name(queued.number), queued.parcel.name)
    @problems.push("{name}, an older parcel of {file}, can't be removed: {why}")
  }
}
