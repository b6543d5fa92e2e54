import ./helpers { FarEnd, fingerprint }
import ./parcel { Piece }

// How one version of a file went. It adds three bytes to the one before, or else to nothing.
table Sent          | is_ending: Bool | pieces: Int {
  whole             | false           | 0
  ending            | true            | 0
  split_whole       | false           | 3
  split_ending      | true            | 3
  unfinished_whole  | false           | 2
  unfinished_ending | true            | 2
}

// Returns a file's parcels, numbered from 0, and the bytes of each.
fn parcels_of(history: [Sent]) -> (List<Queued>, List<Text>) {
  var parcels = List<Queued>(), texts = List<Text>(), released: Text? = none
  for at, sent in history {
    earlier: Text? = if sent.is_ending { released } else { none }
    version = (earlier else "") + at.zero_pad(3)
    follows = earlier.map(text => fingerprint(text))
    all = Parcel { name: "a", contents: fingerprint(version), follows }
    for offset in all.from()..all.from() + max(sent.pieces, 1) {
      piece: Piece? = if sent.pieces > 0 { Piece { at: offset, end: offset + 1 } } else { none }
      made = Parcel { ..all, piece }
      texts.push(made.header() + version[made.from()..made.end()])
      parcels.push(Queued { number: parcels.size, parcel: made })
      if made.is_last() { released = version }
    }
  }

  (parcels, texts)
}

fn stale_after(history: [Sent]) -> List<List<Int>> {
  chains(parcels_of(history).0).map(chain => chain.map(queued => queued.number))
}

test "a whole file replaces all before it, once it has its last piece" {
  expect stale_after([]).is_empty() and stale_after([:whole]).is_empty()
  expect stale_after([:whole, :ending, :whole, :whole]) == [[0, 1], [2]]
  expect stale_after([:whole, :split_whole]) == [[0]]
  expect stale_after([:whole, :unfinished_whole]).is_empty()
}

test "an ending or a piece keeps the version before it, but nothing older or abandoned" {
  newest = each(Sent.ending, :split_ending, :unfinished_ending, :unfinished_whole)
  expect stale_after([:whole, :whole, :unfinished_whole, :ending, newest]) == [[0], [2, 3]]
}

type History = List<Sent> where it.size <= 12

test "wherever the sender and the removals stop, the far end ends up as if none were removed" (
  history: History,
  sender_stop: u8,
  removal_stops: [u8; 12],
) {
  (parcels, texts) = parcels_of(history)
  taken = sender_stop % (parcels.size + 1)
  var removed = List<Queued>()
  for at, chain in chains(parcels[taken..]) {
    removed.extend(chain[removal_stops[at] % (chain.size + 1)..])
  }

  var with_all = FarEnd {}, with_fewer = FarEnd {}
  for at, text in texts {
    _ = with_all.receive(text)
    if not removed.has(parcels[at]) { _ = with_fewer.receive(text) }
  }

  expect with_fewer == with_all
}
