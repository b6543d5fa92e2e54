import ./helpers { fingerprint }

test "a parcel is read back from its header and its size" (
  name: Text,
  drawn: [Size; 4],
  is_ending: Bool,
  is_piece: Bool,
) {
  [from, at, end, size] = drawn.sorted() else panic("four were drawn")
  made = Parcel {
    name,
    contents: Fingerprint { ..fingerprint("new"), size },
    follows: if is_ending { Fingerprint { ..fingerprint("old"), size: from } } else { none },
    piece: if is_piece { Piece { at, end } } else { none },
  }

  expect from_header(made.header(), made.end() - made.from()) == made
  expect made.header().size <= longest_header(name)
}

test "a header that the watcher wouldn't write isn't a parcel's" {
  made = Parcel { name: "a", contents: fingerprint("one two"), follows: fingerprint("one") }
  (right, wrong) = each(
    (`"size":7`, `"size":-7`),
    (`"size":7`, `"size":4`),
    (`"from":3`, `"from":8`),
    (`"from":3,`, ""),
    (`"at":3`, `"at":2`),
    (`"at":3`, `"at":9223372036854775807`),
    (`,"at":3`, ""),
    (`"sha256":"`, `"sha256":"00`),
    (`"file"`, `"note":1,"file"`),
    ("\n", ""),
  )

  expect from_header(made.cut(2).header().replace(right, wrong), 2) is none
}
