// A parcel is one file in the outbox: a line of JSON, and then a whole file, its new ending, or a
// piece of either.
import bytes { Bytes }
import codec
import json { Json }
import sha256

// Stands for some bytes, without keeping them.
pub data Fingerprint { size: Size, sha256: [u8; 32] }

pub spec fn Fingerprint.is_of(self, bytes: [u8]) -> Bool {
  @size == bytes.size and @sha256 == sha256.sha256_of(bytes)
}

// What has been released of a file. `may_have_more` means that an ending may have gone out after
// these bytes, so the far end has at least them.
pub data Released { contents: Fingerprint, may_have_more: Bool = false }

// One pass over a file. `start` covers as many bytes as were released, or all of a shorter file.
pub data Reading { start: Fingerprint, whole: Fingerprint } where start.size <= whole.size

// The offsets in the file of a piece's first byte, and of the byte after its last.
pub data Piece { at: Size, end: Size }

// `contents` is what the far end will have, once it has any other pieces too. If the parcel is an
// ending, `follows` is the part of that which it leaves out.
pub data Parcel { name: Text, contents: Fingerprint, follows: Fingerprint?, piece: Piece? = none }
  where (follows?.size else 0) <= contents.size,
    if piece is some(part) {
      (follows?.size else 0) <= part.at <= part.end <= contents.size
    }

pub Parcel is Bytes
pub Released is Bytes

// True if this record is right for a far end whose latest parcel of the file was `latest`.
pub spec fn Released.is_true_after(self, latest: Parcel) -> Bool {
  latest.contents == @contents or (@may_have_more and latest.follows == @contents)
}

// Returns the parcel that brings the far end up to date, or none if it already is.
pub fn needed(name: Str, released: Released?, reading: Reading) -> Parcel? {
  claim if result is some(made) {
    made.name == name and made.contents == reading.whole and made.piece is none
  }

  // An ending only follows bytes that were released, and that the file still starts with.
  claim if result?.follows is some(earlier) {
    released?.contents == earlier and reading.start == earlier
  }

  // Bytes that were released, and are still there, aren't sent again.
  claim if released is some(earlier) and reading.start == earlier.contents {
    result is none or result?.follows == earlier.contents
  }

  // A change is never passed over.
  claim (result is none) == (released == Released { contents: reading.whole })

  if released == Released { contents: reading.whole } { return none }
  follows: Fingerprint? = if released?.contents == reading.start { reading.start } else { none }
  Parcel { name, contents: reading.whole, follows }
}

// The offset in the file of the first byte that the parcel carries.
pub fn Parcel.from(self) -> Size {
  claim result
    == if @piece is some(part) {
      part.at
    } else if @follows is some(earlier) {
      earlier.size
    } else {
      0
    }

  @piece?.at else @follows?.size else 0
}

// The offset in the file of the byte after the last that the parcel carries.
pub fn Parcel.end(self) -> Size {
  claim result == if @piece is some(part) { part.end } else { @contents.size }

  @piece?.end else @contents.size
}

// Returns true if the far end starts a new draft on getting this parcel.
pub fn Parcel.is_first(self) -> Bool {
  claim result == (@piece is none or @piece?.at == (@follows?.size else 0))

  @from() == (@follows?.size else 0)
}

// Returns true if the far end replaces its file on getting this parcel.
pub fn Parcel.is_last(self) -> Bool {
  claim result == (@piece is none or @piece?.end == @contents.size)

  @end() == @contents.size
}

// Returns a piece that starts where this parcel does, and carries `size` of its bytes.
pub fn Parcel.cut(self, size: Size) -> Parcel {
  require size <= @end() - @from()

  Parcel { ..self, piece: Piece { at: @from(), end: @from() + size } }
}

data Header { file: Text, size: Int, sha256: Text, from: Int?, from_sha256: Text?, at: Int? }

Header is Json

pub fn Parcel.header(self) -> Text {
  // It's one line, so the bytes start just after the first newline.
  claim result.bytes.find('\n') == result.size - 1
  claim json.try_decode<Header>(result) is some(said)
    and said.file == @name
    and said.size == @contents.size
    and said.sha256 == codec.hex(@contents.sha256)
    and if @piece is some(part) { said.at == part.at } else { said.at is none }
    and if @follows is some(earlier) {
      said.from == earlier.size and said.from_sha256 == codec.hex(earlier.sha256)
    } else {
      said.from is none and said.from_sha256 is none
    }

  header = Header {
    file: @name,
    size: @contents.size,
    sha256: codec.hex(@contents.sha256),
    from: @follows?.size,
    from_sha256: @follows.map(earlier => codec.hex(earlier.sha256)),
    at: @piece?.at,
  }

  "{json.encode(header)}\n"
}

// Returns the parcel that has this header and this many bytes after it, or none if there isn't one.
pub fn from_header(header: Str, body_size: Size) -> Parcel? {
  claim if result is some(found) {
    found.header() == header and found.end() - found.from() == body_size
  }

  said = try json.try_decode<Header>(header)
  contents = try read_fingerprint(said.size, said.sha256)
  var follows: Fingerprint? = none, piece: Piece? = none
  if said.from is some(size) { follows = try read_fingerprint(size, try said.from_sha256) }

  from = follows?.size else 0
  at = said.at else from
  if not (from <= at <= contents.size - body_size) { return none }
  if said.at is not none { piece = Piece { at, end: at + body_size } }

  found = Parcel { name: said.file, contents, follows, piece }
  if found.header() == header and found.end() == at + body_size { found } else { none }
}

fn read_fingerprint(size: Int, hex: Str) -> Fingerprint? {
  digest = try codec.from_hex(hex)
  if digest.size != 32 { return none }
  var fingerprint = Fingerprint { size: try Size.of(size), sha256: [0; 32] }
  fingerprint.sha256.copy_from(digest)
  fingerprint
}

// No parcel of this file has a longer header.
pub fn longest_header(name: Str) -> Size {
  largest = Fingerprint { size: 1 << 56, sha256: [0; 32] }
  Parcel { name, contents: largest, follows: largest }.cut(0).header().size
}

// The header crosses the link too, so it counts against the allowance.
pub fn Parcel.cost(self) -> Int { @header().size + @end() - @from() }

// Returns a parcel that's only good for weighing, since a cost doesn't depend on what's in the
// file.
pub fn outline(name: Str, size: Size, follows: Fingerprint? = none) -> Parcel {
  Parcel { name, contents: Fingerprint { size, sha256: [0; 32] }, follows }
}
