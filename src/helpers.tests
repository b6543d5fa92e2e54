import codec
import io
import json { Json }
import settings
import sha256
import time
import zone { Zone }
import ./config { Config, Written }
import ./parcel { Fingerprint }
import ./plan { Importance }
import ./tariff { Period, Tariff }

// Returns a moment in March 2027, in UTC, as in `march(2, "23:00")`.
pub fn march(day: Int, clock_time: Str) -> Moment {
  time.parse("2027-03-{day.zero_pad(2)}T{clock_time}:00Z") else panic("it's a valid time")
}

pub fn time_of_day(text: Str) -> time.TimeOfDay {
  time.TimeOfDay.parse(text) else panic("it's a valid time of day")
}

// 1,000 bytes for each day, and 10,000 for each night from 23:00 to 06:00 UTC.
pub fn small_tariff() -> Tariff {
  Tariff {
    day_allowance: 1000,
    night_allowance: 10_000,
    night_starts: time_of_day("23:00"),
    night_ends: time_of_day("06:00"),
    zone: Zone.new_utc(),
  }
}

pub fn period_at(now: Moment) -> Period { small_tariff().period_at(now) }

pub data FileRule { files: Text, importance: Importance? = none, longest_delay: Text? = none }

// A config file. The defaults are those of `small_tariff`, and a setting that's none is left out.
pub data Settings {
  folders: Map<Text, Text> = Map.of_pairs([("office", "office")]),
  day_allowance: Int = 1000,
  night_allowance: Int = 10_000,
  night_starts: Text = "23:00",
  night_ends: Text = "06:00",
  longest_delay: Text? = none,
  rules: List<FileRule> = [],
  ignore: List<Text>? = none,
  smallest_piece: Int? = none,
  newest_only: Bool? = none,
}

pub Settings is Json

// Returns the file with these settings put in as they're spelled, for what the fields can't say.
pub fn Settings.text_with(self, spelled: [(Str, Str)]) -> Text {
  var tree = json.Tree.read_json(json.encode(self)) else panic("it was just encoded")
  for (name, value) in spelled {
    _ = tree.put(name, json.Tree.read_json(value) else panic("a setting is spelled as JSON"))
  }

  tree.json()
}

// Saves the file on the test's own disk, and reads it as the program does, in UTC.
pub fn Settings.load(self, spelled: [(Str, Str)] = []) -> Config {
  io.save("worth.json", @text_with(spelled))
  Config.new(settings.load(() => settings.read_json<Written>("worth.json")), Zone.new_utc())
}

pub fn fingerprint(contents: [u8]) -> Fingerprint {
  Fingerprint { size: contents.size, sha256: sha256.sha256(contents) }
}

// Plays the far end, as README.md describes it. `aside` has each file's unfinished pieces.
pub data FarEnd { files: Map<Text, List<u8>> = Map(), aside: Map<Text, List<u8>> = Map() }

fn checksum(contents: [u8]) -> Text { codec.hex(sha256.sha256(contents)) }

// Applies a parcel and returns its file's name. The test fails if any checksum is wrong, or if a
// piece skips any bytes.
pub fn FarEnd.receive(edit self, parcel: [u8]) -> Text {
  (first_line, some(body)) = parcel.cut('\n') else panic("a parcel has a header")
  header = json.parse(first_line)
  name = header.at("file").text()
  (from, at) = (Size(header.at("from").opt_int() else 0), header.at("at").opt_int())
  collected = @aside.swap_remove(name)
  if at is not none and @files.get(name) is some(had) {
    if checksum(had) == header.at("sha256").text() { return copy name }
  }

  var contents = List<u8>()
  if at is some(offset) and offset != from {
    contents = collected else panic("a later piece follows a first")
    expect offset <= contents.size
    contents.truncate(Size(offset))
  } else if header.at("from_sha256").opt_text() is some(earlier) {
    contents.extend(@files[name][..from])
    expect checksum(contents) == earlier
  }

  contents.extend(body)
  if at is not none and contents.size < header.at("size").int() {
    @aside[name] = contents
  } else {
    expect contents.size == header.at("size").int()
    expect checksum(contents) == header.at("sha256").text()
    @files[name] = contents
  }

  copy name
}
