// A batch as it's being packed. The plan's files take their turns in order, and this says which of
// them may still go, given what became of those before.
import ./ledger { Reason }
import ./plan { Candidate, Decision, Terms, Urgency }
import ./state { Packed }

// What became of a file when it was tried.
pub type Packing =
  | staged(Packed)
  | put_off      // It keeps its room, since it'll be tried again soon.
  | skipped      // It has nothing new, or has outgrown its room. Overdue files may use that room.
  | dropped_out  // It's in no more of this round's plans, so any file may use its room.

pub data Load {
  parcels: List<Packed> = [],
  // What the allowance has left, after the parcels and any room that's being kept.
  left: Size,
  // Room is being kept for a file that's this urgent, so no less urgent one goes.
  kept_for: Urgency = :can_wait,
  // A file that's this urgent has dropped out. Those that are as urgent share its room.
  freed_by: Urgency? = none,
}

// Returns true if the batch has to end here, because the plan no longer holds for this file.
pub fn Load.ends_before(self, file: Candidate, terms: Terms) -> Bool {
  // The change that waited behind a last piece may have to go next.
  if @parcels.last()?.parcel.piece is not none { return true }
  @freed_by is some(freed) and freed.rank > terms.urgency(file.deadline).rank
}

// Gives the file its turn. Returns why it has to wait, or none if it's to be packed.
pub fn Load.hold_back(edit self, decision: Decision, terms: Terms) -> Reason? {
  claim @parcels == old @parcels and @freed_by == old @freed_by
  claim if result is none {
    plan.may_go(decision.file, @left, terms) and @left == old @left
  }

  file = decision.file
  verdict = if @freed_by is none {
    decision.verdict_with(@left, terms)
  } else {
    plan.verdict_for(file, @left, terms)
  }

  if verdict is not :send {
    // One that fits will go in the last half hour or in the next round.
    if terms.needs_tonight(file.deadline) and file.cost <= @left { @keep_room_for(file, terms) }
    return :decided(verdict)
  }

  if terms.urgency(file.deadline).rank >= @kept_for.rank { return none }
  if @kept_for is :overdue { :behind_overdue } else { :decided(:behind_urgent) }
}

pub fn Load.add(edit self, file: Candidate, take packing: Packing, terms: Terms) {
  claim @parcels
    == if old packing is :staged(packed) { old @parcels + [packed] } else { old @parcels }

  claim if old packing is :staged(packed) { @left == old @left - packed.parcel.cost() }

  match take packing {
    :staged(packed) => {
      @left -= packed.parcel.cost()
      @parcels.push(packed)
    }
    :put_off => @keep_room_for(file, terms)
    :skipped => {}
    :dropped_out => @freed_by = terms.urgency(file.deadline)
  }
}

fn Load.keep_room_for(edit self, file: Candidate, terms: Terms) {
  @left -= file.cost
  urgency = terms.urgency(file.deadline)
  if urgency.rank > @kept_for.rank { @kept_for = urgency }
}
