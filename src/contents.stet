// Reads the office's files, which other programs may be writing at any time.
import io
import sha256 { Sha256 }
import tasks
import ./parcel { Fingerprint, Parcel, Reading }

// What a pass over a file found, which may be more than a List can hold.
spec data Found { bytes: List<u8> }

spec fn is_reading_of(reading: Reading, found: Found, released_size: Size) -> Bool {
  reading.whole.is_of(found.bytes)
    and reading.start.is_of(found.bytes[..min(found.bytes.size, released_size)])
}

spec fn is_parcel_of(added: [u8], found: Found, parcel: Parcel) -> Bool {
  parcel.contents.is_of(found.bytes)
    and added == parcel.header() + found.bytes[parcel.from()..parcel.end()]
}

// Reads the file as far as the size that it has now, so that one that keeps growing is no trouble.
pub fn read(file: io.File, released_size: Size) -> Reading {
  claim never uses files except [files.read]

  // Even if the file changes meanwhile, `start` is of the first of the bytes that `whole` is of.
  claim if succeeds {
    any found: Found { is_reading_of(result, found, released_size) }
  }

  claim every bytes: List<u8> {
    if succeeds and io.holds(file.name, bytes) {
      is_reading_of(result, Found { bytes }, released_size)
    }
  }

  size = file.size()
  var pass = Pass {}
  pass.read_to(file, min(size, released_size))
  start = pass.fingerprint()
  pass.read_to(file, size)
  reading = Reading { start, whole: pass.fingerprint() }
  reading
}

// Only reads as far as `start` goes. A file that's shorter doesn't start with it.
pub fn starts_with(file: io.File, start: Fingerprint) -> Bool {
  var pass = Pass {}
  pass.read_to(file, start.size) catch io.Error { reason: :changed, .. } { return false }
  pass.fingerprint() == start
}

// Passes the parcel's bytes to `add`. Fails with `changed` unless the file still starts with all
// that the parcel stands for, and then what was added has to be thrown away.
//
// The result is all that was added, for the claims.
pub fn pack<E>(
  file: io.File,
  parcel: Parcel,
  add: fn([u8]) fails E | io.Error,
) -> ProofOnly<List<u8>> {
  claim never uses files except [files.read, add]
  claim if succeeds { result.size == parcel.cost() }

  // Even if the file changes meanwhile, the bytes are part of what the header describes.
  claim if succeeds {
    any found: Found { is_parcel_of(result, found, parcel) }
  }

  claim every bytes: List<u8> {
    if succeeds and io.holds(file.name, bytes) {
      parcel.contents.size <= bytes.size
        and result == parcel.header() + bytes[parcel.from()..parcel.end()]
    }
  }

  var pass = Pass {}, added: ProofOnly<List<u8>> = proof_only([])
  header = parcel.header()
  put(header, edit added, add)
  pass.read_to(file, parcel.from())
  while pass.size < parcel.end() {
    invariant parcel.from() <= pass.size <= parcel.end() and pass.agrees_with(file)
    invariant added == header + pass.seen[parcel.from()..]

    put(pass.read_chunk(file, parcel.end()), edit added, add)
  }

  pass.read_to(file, parcel.contents.size)
  if pass.fingerprint() != parcel.contents { fail file.error(:changed) }
  prove is_parcel_of(added, Found { bytes: pass.seen }, parcel)
  added
}

// Passes the file's bytes to `add`. Fails with `changed` unless it still starts with `contents`.
pub fn duplicate<E>(file: io.File, contents: Fingerprint, add: fn([u8]) fails E | io.Error) {
  claim never uses files except [files.read, add]

  var pass = Pass {}
  while pass.size < contents.size { add(pass.read_chunk(file, contents.size)) }
  if pass.fingerprint() != contents { fail file.error(:changed) }
}

// `pack` has to add all its bytes through here, or its claims won't see them.
fn put<E>(bytes: [u8], edit added: ProofOnly<List<u8>>, add: fn([u8]) fails E | io.Error) {
  add(bytes)
  added = proof_only(added + bytes)
}

const chunk_size = 1 << 18

// One pass over a file from its start, which has hashed `size` bytes so far.
type Pass {
  hash: Sha256 = Sha256.new(),
  size: Size = 0,
  seen: ProofOnly<List<u8>> = proof_only([]),
}
  claim @seen.size == @size and @hash.has_input(@seen)

// True if the bytes so far are the file's own, supposing that it hasn't changed.
spec fn Pass.agrees_with(self, file: io.File) -> Bool {
  every bytes: List<u8> {
    if io.holds(file.name, bytes) { @seen.is_prefix_of(bytes) }
  }
}

fn Pass.fingerprint(self) -> Fingerprint {
  claim result.is_of(@seen)

  Fingerprint { size: @size, sha256: @hash.digest() }
}

fn Pass.read_to(edit self, file: io.File, end: Size) {
  require @size <= end
  claim if succeeds { @size == end and (old @seen).is_prefix_of(@seen) }
  claim every bytes: List<u8> {
    if succeeds and io.holds(file.name, bytes) and (old @seen).is_prefix_of(bytes) {
      @seen.is_prefix_of(bytes)
    }
  }

  while @size < end { _ = @read_chunk(file, end) }
}

// Returns the next bytes before `end`, or fails with `changed` if the file is shorter.
fn Pass.read_chunk(edit self, file: io.File, end: Size) -> List<u8> {
  require @size < end

  if not tasks.yield_now() { fail file.error(:canceled) }
  chunk = file.read_exact(@size, min(chunk_size, end - @size)) else fail file.error(:changed)
  @hash.add(chunk)
  @size += chunk.size
  @seen = proof_only(@seen + chunk)
  chunk
}
