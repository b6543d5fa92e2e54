// Reads the office's files, which other programs may be writing at any time.
import io
import sha256 { Sha256 }
import tasks
import ./parcel { Fingerprint, Parcel, Reading }

// Reads the file as far as the size that it has now, so that one that keeps growing is no trouble.
pub fn read(file: io.File, released_size: Size) -> Reading {
  size = file.size()
  start_size = min(size, released_size)
  var hash = Sha256.new()
  read_range(file, 0, start_size, chunk => hash.add(chunk))
  start = Fingerprint { size: start_size, sha256: hash.digest() }
  read_range(file, start_size, size, chunk => hash.add(chunk))
  Reading { start, whole: Fingerprint { size, sha256: hash.digest() } }
}

// Passes the parcel's bytes to `add`. Fails with `changed` unless the file still starts with all
// that the parcel stands for, and then what was added has to be thrown away.
pub fn pack<E>(file: io.File, parcel: Parcel, add: fn([u8]) fails E | io.Error) {
  add(parcel.header())
  var hash = Sha256.new()
  read_range(file, 0, parcel.from(), chunk => hash.add(chunk))
  read_range(file, parcel.from(), parcel.contents.size, chunk => {
    hash.add(chunk)
    add(chunk)
  })

  if hash.digest() != parcel.contents.sha256 { fail file.error(:changed) }
}

const chunk_size = 1 << 18

// Passes on exactly the bytes from `start` to `end`, or fails with `changed` if the file is
// shorter.
fn read_range<E>(file: io.File, start: Size, end: Size, each_chunk: fn([u8]) fails E | io.Error) {
  for at in start..end by chunk_size {
    if not tasks.yield_now() { fail file.error(:canceled) }
    chunk = file.read_exact(at, min(chunk_size, end - at)) else fail file.error(:changed)
    each_chunk(chunk)
  }
}
