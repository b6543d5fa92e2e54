// Which of a file's parcels in the outbox the far end can do without.
//
// They fall into sets, each of which is one parcel or the pieces of one. A set that has its last
// piece makes a version of the file, and if it's an ending, it relies on the version before.
import ./parcel { Parcel }

// A parcel that's in the outbox, under its number.
pub data Queued { number: Int, parcel: Parcel }

// Parcels of one file, oldest first. Each may rely on those before it, so remove them from the end.
pub type Chain = List<Queued>

spec fn are_in_one_set(parcels: [Queued], first: Int, last: Int) -> Bool {
  every at, queued in parcels {
    if first < at <= last { not queued.parcel.is_first() }
  }
}

// True if all of a whole version of the file starts here.
spec fn starts_whole_file(parcels: [Queued], first: Int) -> Bool {
  0 <= first < parcels.size
    and parcels[first].parcel.is_first()
    and any last in first..parcels.size {
      parcels[last].parcel.is_last()
        and parcels[last].parcel.follows is none
        and are_in_one_set(parcels, first, last)
    }
}

// True if another set began before this parcel's had its last piece.
spec fn is_abandoned(parcels: [Queued], at: Int) -> Bool {
  0 <= at and any last in at..parcels.size - 1 {
    not parcels[last].parcel.is_last()
      and parcels[last + 1].parcel.is_first()
      and are_in_one_set(parcels, at, last)
  }
}

spec fn is_stale(parcels: [Queued], queued: Queued) -> Bool {
  any at in 0..parcels.size - 1 {
    parcels[at] == queued
      and (is_abandoned(parcels, at)
        or any later in at + 1..parcels.size { starts_whole_file(parcels, later) })
  }
}

// Takes one file's parcels, oldest first, and returns the stale ones. No chain relies on another.
pub fn chains(parcels: [Queued]) -> List<Chain> {
  claim every chain in result {
    every queued in chain { is_stale(parcels, queued) }
  }

  var replaced = List<Chain>(), abandoned = List<Queued>()
  var latest_whole: Size = 0, set_start: Size = 0
  for at, queued in parcels {
    invariant latest_whole <= set_start <= at and are_in_one_set(parcels, set_start, at)
    invariant if 0 < set_start < parcels.size { parcels[set_start].parcel.is_first() }
    invariant every piece in abandoned { is_stale(parcels, piece) }
    invariant every chain in replaced {
      every older in chain { is_stale(parcels, older) }
    }

    is_newest = at == parcels.size - 1
    if not is_newest and not parcels[at + 1].parcel.is_first() { continue }

    if not queued.parcel.is_last() {
      if not is_newest { abandoned.extend(parcels[set_start..at + 1]) }
    } else if queued.parcel.follows is none {
      replaced.push(copy parcels[latest_whole..set_start])
      abandoned.clear()  // They're in that chain.
      latest_whole = set_start
    }

    set_start = at + 1
  }

  (replaced + [abandoned]).filter(chain => not chain.is_empty())
}
