// Learns a file's editing bursts from the gaps between its edits.
import bytes { Bytes }

const gaps_remembered = 20
const gaps_to_learn_from = 3

// A program often writes a file several times in one save.
const same_save = 2s

const shortest_quiet = 30s
const quiet_while_learning = 5m

pub type Rhythm { pub readonly last_edit: Moment, gaps: List<Duration> = [] }

pub Rhythm is Bytes

pub fn Rhythm.new(first_edit: Moment) -> Rhythm { Rhythm { last_edit: first_edit } }

pub fn Rhythm.add_edit(edit self, at: Moment) {
  gap = at - @last_edit
  @last_edit = at
  if gap < same_save { return }

  @gaps.push(gap)
  if @gaps.size > gaps_remembered { _ = @gaps.remove(0) }
}

// Returns how long the file has to stay unchanged before its burst is probably over.
//
// A gap is a pause within a burst if it's short enough to be worth waiting out, which depends on
// how long the file may be delayed. Any longer gap is a break between bursts.
pub fn Rhythm.quiet_needed(self, longest_delay: Duration) -> Duration {
  longest_pause = longest_delay / 2
  least = if @gaps.size < gaps_to_learn_from { quiet_while_learning } else { shortest_quiet }
  max(min(least, longest_pause), @usual_pause(longest_pause) * 3 / 2)
}

// Returns the length that nine in ten of its pauses are within. That's zero for a file that's
// usually saved once and then left, so that under a quarter of its gaps are pauses.
fn Rhythm.usual_pause(self, longest_pause: Duration) -> Duration {
  pauses = @gaps.filter(gap => gap <= longest_pause).sorted()
  if pauses.is_empty() or pauses.size * 4 < @gaps.size { return 0s }
  pauses[pauses.size - 1 - pauses.size / 10]
}
