import system { FakeDisk }
import ./helpers { FarEnd, fingerprint }
import ./parcel { Piece, Released }

with Fs, Disk, FileInfo, FileControl = FakeDisk.new()

fn parcel_for(earlier: [u8]?, now: [u8]) -> Parcel? {
  io.save("log", now)
  released = earlier.map(bytes => Released { contents: fingerprint(bytes) })
  parcel.needed("log", released, read(io.open("log"), earlier?.size else 0))
}

fn packed(made: Parcel) -> List<u8> {
  var bytes = List<u8>()
  _ = pack(io.open("log"), made, chunk => bytes.extend(chunk))
  bytes
}

fn body_sent(earlier: Str, now: Str) -> Text? {
  bytes = packed(try parcel_for(earlier.bytes, now))
  bytes.cut('\n').1?.utf8_lossy()
}

test "a whole file is a line of JSON and then its bytes" {
  made = parcel_for(none, "abc") else panic("it's new")
  sum = "ba7816bf8f01cfea414140de5dae2223b00361a396177a9cb410ff61f20015ad"
  expect packed(made).utf8_lossy() == `{"file":"log","size":3,"sha256":"` + sum + "\"}\nabc"
  expect made.cost() == parcel.outline("log", 3).cost()
}

test "only a file that has just grown is sent as an ending" {
  expect body_sent("one two", "one two three") == " three"
  expect body_sent("one two", "One two three") == "One two three"
  expect body_sent("one two", "one twO three") == "one twO three"
  expect body_sent("one two", "one") == "one"
  expect body_sent("one two", "") == ""
  expect body_sent("one two", "one two") is none
}

test "a file that grows while it's packed is sent as it was" {
  made = parcel_for("a".bytes, "ab") else panic("it grew")
  io.save("log", "abc")
  expect packed(made).ends_with("\nb")
}

test "a file that's rewritten or cut while it's packed is refused, even before its ending" {
  made = parcel_for("a".bytes, "ab") else panic("it grew")
  io.save("log", each("Ab", "aB", "a", ""))
  expect packed(made) fails io.Error { reason: :changed, .. }
}

test "an ending may start and end anywhere in a chunk" {
  contents = List.filled_by(2 * chunk_size + each(0, 1), i => u8(i % 251))
  earlier = contents[..chunk_size + each(-1, 0, 1)]
  made = parcel_for(earlier, contents) else panic("it grew")
  expect packed(made) == concat([made.header(), contents[earlier.size..]])
}

test "the far end gets exactly the file, for exactly the cost" (
  earlier: List<u8>,
  kept: u8,
  added: List<u8>,
) {
  now = concat([earlier.first_items(Int(kept)), added])
  var far_end = FarEnd { files: Map.of_pairs([("log", earlier)]) }
  if parcel_for(earlier, now) is some(made) {
    expect packed(made).size == made.cost()
    _ = far_end.receive(packed(made))
  }

  expect far_end.files["log"] == now
}

test "a piece has its parcel's header, and then its offset in the file" {
  (earlier, tail): ([u8]?, Text) =
    each((none, `,"at":0}` + "\non"), ("one ".bytes, `,"at":4}` + "\ntw"))
  made = parcel_for(earlier, "one two") else panic("it's new")
  expect packed(made.cut(2)).utf8_lossy() == made.header().trim_suffix("}\n") + tail
}

test "a piece is refused if any of its file has changed, even after its own bytes" {
  made = parcel_for(none, "abc") else panic("it's new")
  io.save("log", each("Abc", "abC", "ab"))
  expect packed(made.cut(1)) fails io.Error { reason: :changed, .. }
}

test "however pieces are cut and repeated, the far end keeps its file until it has the new one" (
  earlier: List<u8>,
  added: List<u8>,
  cuts: List<(u8, Bool)>,
) {
  now = concat([earlier, added])
  made = parcel_for(earlier, now) else return
  var far_end = FarEnd { files: Map.of_pairs([("log", earlier)]) }, at = earlier.size
  var has_had_all = false
  for (size, is_repeated) in cuts + [(255, false)] {
    end = min(at + size, now.size)
    piece = Parcel { ..made, piece: Piece { at, end } }
    expect packed(piece).size == piece.cost()
    _ = far_end.receive(packed(piece))
    if end == now.size { has_had_all = true }
    expect far_end.files["log"] == if has_had_all { now } else { earlier }
    if not is_repeated { at = end }
  }
}

test "a file is duplicated as it was read, or not at all" {
  made = parcel_for("a".bytes, "ab") else panic("it grew")
  var bytes = List<u8>()
  io.save("log", "abc")
  duplicate(io.open("log"), made.contents, chunk => bytes.extend(chunk))
  expect bytes == "ab".bytes
  io.save("log", each("Ab", "a"))
  expect duplicate(io.open("log"), made.contents, _ => {}) fails io.Error { reason: :changed, .. }
}
