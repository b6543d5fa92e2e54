// What one round has learned about the waiting files.
//
// A file that's tried and doesn't go has had a *setback*. After some setbacks it *drops out*, which
// means that the round is planned again without it, so that it holds up nothing.
import ./ledger { Reason }
import ./plan { Terms }

pub type Setback =
  | unreadable(Text)
  | changed   // It changed while it was being read, or after it had settled.
  | outgrown  // It costs more than the room that it was given.
  | disk_full
  | no_room_for_copy
  | copy_failed(Text)

fn Setback.reason(self) -> Reason {
  match self {
    :unreadable(why) => :unreadable(why)
    :changed | :outgrown => :changed_while_copied
    :disk_full => :disk_full
    :no_room_for_copy => :no_room_for_copy
    :copy_failed(why) => :copy_failed(why)
  }
}

// A file's latest try. It `stopped_piece` if a piece was being cut, or the file's copy was at
// fault.
data Attempt { setback: Setback, stopped_piece: Bool }

pub type Round {
  // These are only for the ledger. No release is decided by them.
  pub readonly reasons: Map<Text, Reason> = Map(),
  attempts: Map<Text, Attempt> = Map(),
  // The urgent files that couldn't be read get one more try in each round.
  pub has_retried_urgent: Bool = false,
}

pub fn Round.new() -> Round { Round {} }

// Says why a file is waiting, if that isn't a setback. It replaces any that the file has had.
pub fn Round.explain(edit self, name: Str, take reason: Reason) {
  @reasons[name] = reason
  @attempts.swap_remove(name)
}

pub fn Round.set_back(edit self, name: Str, take setback: Setback, is_cutting: Bool) {
  @reasons[name] = setback.reason()
  @attempts[name] = Attempt { stopped_piece: is_cutting or setback is :copy_failed(_), setback }
}

pub fn Round.has_dropped_out(self, name: Str, deadline: Moment, terms: Terms) -> Bool {
  attempt = @attempts.get(name) else return false
  attempt.stopped_piece or match attempt.setback {
    :unreadable(_) => true
    // It's still being edited, and mustn't hold up the night. An overdue file keeps its turn.
    :changed | :outgrown => terms.urgency(deadline) is :tonight
    :disk_full | :no_room_for_copy | :copy_failed(_) => false
  }
}

pub fn Round.needs_disk_room(self) -> Bool {
  @attempts.any((_, attempt) => attempt.setback is :disk_full | :no_room_for_copy)
}

// Brings the file back in, if it dropped out because it couldn't be read.
pub fn Round.retry_reading(edit self, name: Str) {
  if @attempts.get(name)?.setback is some(:unreadable(_)) { @attempts.swap_remove(name) }
}

// Brings back the files that only dropped out because a piece couldn't be made.
pub fn Round.retry_pieces(edit self) {
  for _, edit attempt in @attempts { attempt.stopped_piece = false }
}

// True if the file couldn't be read through, or its piece couldn't be made.
pub spec fn Round.is_in_trouble(self, name: Str) -> Bool {
  @attempts.get(name) is some(attempt)
    and (attempt.stopped_piece or attempt.setback is :unreadable(_) | :changed | :outgrown)
}
