// The bytes of the saved state: a mark, a SHA-256, and then the state. Without the checksum, a
// damaged number would read as well as the true one, and could hide what has been spent.
import bytes
import sha256
import ./state { State }

const mark: [u8] = "worth state\n"
const body_start = mark.size + 32

// True if `saved` is the mark, the checksum of `body`, and `body`.
pub spec fn seals(saved: [u8], body: [u8]) -> Bool { saved == mark + sha256.sha256_of(body) + body }

pub fn encode(state: State) -> List<u8> {
  claim seals(result, bytes.encode(state))

  // It's built in place, since a large office's state is tens of megabytes.
  var saved = bytes.encode(state)
  head = concat([mark, sha256.sha256(saved)])
  saved.grow_by(body_start, 0)
  saved.copy_items(0, body_start, saved.size - body_start)
  saved[..body_start].copy_from(head)
  saved
}

// Returns none if the file is damaged.
pub fn decode(saved: [u8]) -> State? {
  claim if result is not none {
    saved.size >= body_start and seals(saved, saved[body_start..])
  }

  claim every body: List<u8> {
    if seals(saved, body) { identical(result, bytes.try_decode<State>(body)) }
  }

  if not saved.starts_with(mark) { return none }
  body = try saved.slice(body_start, saved.size)
  if saved[mark.size..body_start] != sha256.sha256(body) { return none }
  bytes.try_decode<State>(body)
}
