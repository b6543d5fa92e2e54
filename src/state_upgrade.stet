// The state as earlier programs saved it, which is only read.
part of state

type StateV1 {
  account: Account,
  files: Map<Text, TrackedV1> = Map(),
  next_number: Int = 1,
  batch: Batch? = none,
  last_look: Moment,
  latest_look: Moment? = none,
}
  claim if @batch is some(open) {
    every at, packed in open.parcels { packed.number == @next_number - open.parcels.size + at }
  }

pub StateV1 is Bytes

// A file without a `stamp` had no `waiting_since` of its own, and one with a stamp had no
// `absence`.
data TrackedV1 {
  stamp: Stamp?,
  rhythm: Rhythm,
  waiting_since: Moment?,
  released: Released? = none,
  split: Split? = none,
  absence: AbsenceV1? = none,
} where split?.follows is none or split?.follows == released?.contents

data AbsenceV1 { since: Moment, waiting_since: Moment? }

fn upgrade_file(file: TrackedV1) -> Tracked {
  (presence, first_change): (Presence, Moment?) = match (file.stamp, file.absence) {
    (some(stamp), _) => (:present(stamp), file.waiting_since)
    (none, some(absence)) => (:missing(absence.since), absence.waiting_since)
    (none, none) => (:gone, none)
  }

  Tracked {
    presence,
    rhythm: file.rhythm,
    first_change,
    released: file.released,
    split: file.split,
  }
}
