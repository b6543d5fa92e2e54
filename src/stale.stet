// Which of a file's parcels in the outbox the far end can do without.
//
// They fall into sets, each of which is one parcel or the pieces of one. A set that has its last
// piece makes a version of the file, and if it's an ending, it relies on the version before.
import ./parcel { Parcel }

// A parcel that's in the outbox, under its number.
pub data Queued { number: Int, parcel: Parcel }

// Parcels of one file, oldest first. Each may rely on those before it, so remove them from the end.
pub type Chain = List<Queued>

// Takes one file's parcels, oldest first, and returns the stale ones. No chain relies on another.
pub fn chains(parcels: [Queued]) -> List<Chain> {
  var replaced = List<Chain>(), abandoned = List<Queued>()
  var latest_whole: Size = 0, set_start: Size = 0
  for at, queued in parcels {
    is_newest = at == parcels.size - 1
    if not is_newest and not parcels[at + 1].parcel.is_first() { continue }

    if not queued.parcel.is_last() {
      if not is_newest { abandoned.extend(parcels[set_start..at + 1]) }
    } else if queued.parcel.follows is none {
      replaced.push(copy parcels[latest_whole..set_start])
      abandoned.clear()  // They're in that chain.
      latest_whole = set_start
    }

    set_start = at + 1
  }

  (replaced + [abandoned]).filter(chain => not chain.is_empty())
}
