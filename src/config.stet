// The operator's settings file.
import glob
import json { Json }
import settings
import time { TimeOfDay }
import zone { Zone }
import ./plan { Importance }
import ./tariff { Tariff }

type ByteCount { bytes: Size }

pub ByteCount is Shown, FromText {
  is_number = true
  misfit = "must be a size, such as 20MB"

  fn text(self) -> Text { "{@bytes}" }
  fn read(text: Str) -> ByteCount? {
    ByteCount { bytes: try Size.of(try settings.SizeBase.decimal.parse_size(text)) }
  }
}

type Delay { length: Duration }

pub Delay is Shown, FromText {
  misfit = "must be a length of time, such as 90m or 2d"

  fn text(self) -> Text { time.format_duration(@length) }
  fn read(text: Str) -> Delay? {
    length = try time.parse_duration(text)
    if length >= 0s { Delay { length } } else { none }
  }
}

type Pattern = Text where is_pattern(it), "must be one pattern, as in a .gitignore file"

type IgnorePattern = Text
  where is_pattern(it.trim_prefix("!")), "must be one pattern, as in a .gitignore file"

// A .gitignore file would take a line that starts with # for a comment.
fn is_pattern(text: Str) -> Bool {
  glob.GitPattern.parse(text) is not none and not text.contains("\n") and not text.starts_with("#")
}

// A folder's name begins the names of its files, in the rules and in the parcels.
pub type FolderName = Text
  where it is not "" | "." | ".." and not it.contains("/"), "must be a plain name, with no slash"

pub type Folders = Map<FolderName, Path> where not it.is_empty(), "must name a folder"

data WrittenRule { files: Pattern, importance: Importance?, longest_delay: Delay? }

pub data Written {
  folders: Folders,
  day_allowance: ByteCount,
  night_allowance: ByteCount,
  night_starts: TimeOfDay,
  night_ends: TimeOfDay,
  longest_delay: Delay = Delay { length: 24h },
  rules: List<WrittenRule> = [],
  ignore: List<IgnorePattern> = [],
  smallest_piece: ByteCount?,
  newest_only: Bool = false,
}
  where night_starts != night_ends, "the night can't start and end at the same time",
    if smallest_piece is some(piece) { 1 <= piece.bytes <= night_allowance.bytes / 2 },
    "smallest_piece must be from 1 byte to half of night_allowance"

pub Written is Json

// The temporary files of common office programs, editors and downloads.
const temporary_files = ["*~", "~$*", ".~lock.*#", ".*.sw?", "*.tmp", "*.part", "*.crdownload"]

pub data Priority { importance: Importance, longest_delay: Duration }

data Rule { files: glob.Gitignore, priority: Priority }

pub type Config {
  pub readonly folders: Folders,
  pub readonly tariff: Tariff,
  pub readonly smallest_piece: Size?,  // Without it, no file is split.
  pub readonly newest_only: Bool,
  usual: Priority,
  rules: List<Rule>,
  ignored: glob.Gitignore,
}

pub fn Config.new(written: Written, local: Zone) -> Config {
  Written { day_allowance, night_allowance, night_starts, night_ends, .. } = written
  usual = Priority { importance: :normal, longest_delay: written.longest_delay.length }
  Config {
    folders: written.folders,
    tariff: Tariff {
      day_allowance: day_allowance.bytes,
      night_allowance: night_allowance.bytes,
      night_starts,
      night_ends,
      zone: local,
    },
    smallest_piece: written.smallest_piece?.bytes,
    newest_only: written.newest_only,
    usual,
    rules: written.rules.map(rule => Rule {
      files: glob.parse_gitignore(rule.files),
      priority: Priority {
        importance: rule.importance else usual.importance,
        longest_delay: rule.longest_delay?.length else usual.longest_delay,
      },
    }),
    ignored: glob.parse_gitignore("{temporary_files.join("\n")}\n{written.ignore.join("\n")}"),
  }
}

// The first rule that matches decides.
pub fn Config.priority_of(self, name: Str) -> Priority {
  @rules.first_where(rule => rule.files.ignores(name, false))?.priority else @usual
}

pub fn Config.largest_allowance(self) -> Size {
  max(@tariff.day_allowance, @tariff.night_allowance)
}

pub fn Config.ignores(self, name: Str, is_folder: Bool) -> Bool {
  @ignored.ignores(name, is_folder)
}

// Returns true if a file of this name is in one of the folders, and isn't ignored.
pub fn Config.watches(self, name: Str) -> Bool {
  @folders.has(name.cut('/').0) and not @ignores(name, false)
}
