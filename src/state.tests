import ./helpers { fingerprint, march, period_at }
import ./parcel { Reading }

const noon = march(1, "12:00")

fn stamp_at(moment: Moment) -> Stamp {
  Stamp { inode: 1, size: 1, modified: FileTime.of(moment), changed: FileTime.of(moment) }
}

fn State.edit_at(edit self, moment: Moment) {
  expect @see("a", stamp_at(moment), false, moment)
  @finish_look(moment)
}

fn State.release(edit self, contents: Str, follows: Str? = none) -> Packed {
  made = Parcel {
    name: "a",
    contents: fingerprint(contents),
    follows: follows.map(it => fingerprint(it)),
  }

  waiting_since = @files["a"].changed_since() else panic("it's waiting")
  packed = Packed { number: @next_number, parcel: made, waiting_since }
  @open_batch(period_at(noon), [packed])
  packed
}

fn edited_at_noon() -> State {
  var state = State.new(noon)
  state.edit_at(noon)
  state
}

test "the delay runs from the first change that hasn't been released" {
  var state = edited_at_noon()
  state.edit_at(noon + 1h)
  expect state.files["a"].changed_since() == noon
  _ = state.release("one")
  state.close_batch([])
  expect state.files["a"].changed_since() is none
  state.edit_at(noon + 2h)
  expect state.files["a"].changed_since() == noon + 2h
}

test "the same stamp is only a change if the system reported one, and teaches nothing" {
  var state = edited_at_noon()
  expect not state.see("a", stamp_at(noon), false, noon + 1h)
  expect state.see("a", stamp_at(noon), true, noon + 1h)
  expect state.files["a"].rhythm == Rhythm.new(noon)
}

test "a file's own time counts, if it's between the last look and now" {
  (changed, since) = each((noon - 9h, noon + 2h), (noon + 1h, noon + 1h), (noon + 9h, noon + 2h))
  var state = State.new(noon)
  _ = state.see("a", stamp_at(changed), false, noon + 2h)
  expect state.files["a"].changed_since() == since
}

type Hours = Int where -100 <= it <= 100

test "a file that comes into view waits from when it changed or was found, and no other time" (
  changed: Hours,
  found: Hours,
  was_here_before: Bool,
) {
  var state = edited_at_noon()
  if was_here_before { _ = state.release("one") }
  state.close_batch([])
  is_watched = was_here_before and each(true, false)
  if is_watched { state.see_missing("a", noon) } else { state.see_unwatched("a") }
  (changed_at, now) = (noon + 1h * changed, noon + 1h * found)
  _ = state.see("a", stamp_at(changed_at), false, now)
  since = state.files["a"].changed_since()

  // A clock that's over an hour behind gives way to the time on record.
  expect if found < -1 { since == noon } else { since == changed_at or since == now }
}

// Looks at an earlier time that's believed, as it's only an hour back or the operator has vouched.
fn State.go_back(edit self) -> Moment {
  (now, is_vouched_for) = each((noon - 1h, false), (noon - 900h, true))
  if is_vouched_for { @trust_clock(now, period_at(now)) }
  @finish_look(now)
  now
}

test "a clock that goes back doesn't add to a file's wait" {
  var state = edited_at_noon()
  now = state.go_back()
  expect state.files["a"].changed_since() == now
  expect state.files["a"].rhythm.last_edit == now
}

test "a clock that goes back doesn't add to the wait of a file whose parcel is then withdrawn" {
  var state = edited_at_noon()
  packed = state.release("one")
  now = state.go_back()
  state.close_batch([packed])
  expect state.files["a"].changed_since() == now
}

test "small steps back add up, and put the clock in doubt once they pass an hour" {
  var state = edited_at_noon()
  state.finish_look(noon - 40m)
  expect not state.doubts_clock(noon - 1h) and state.doubts_clock(noon - 1h - 1ms)
}

test "a missing file is forgotten after a day, unless some of it was released" {
  var state = edited_at_noon()
  state.see_missing("a", noon)
  state.finish_look(noon + 24h + 1ms)
  expect state.files.is_empty()

  state = edited_at_noon()
  _ = state.release("one")
  state.see_missing("a", noon)
  state.finish_look(noon + 24h + 1ms)
  expect state.files["a"].released?.contents == fingerprint("one")
}

test "a withdrawn file keeps its deadline, isn't refunded, and goes whole next time" {
  var state = edited_at_noon()
  packed = state.release("one")
  state.close_batch([packed])
  expect state.files["a"].changed_since() == noon and state.files["a"].released is none
  expect state.account.spent(period_at(noon)) == packed.parcel.cost() and state.next_number == 2
}

test "after a withdrawn ending, even a file that's cut back to its old end is sent" {
  var state = edited_at_noon()
  state.close_batch([state.release("one two", follows: "one")])
  one = fingerprint("one")
  made = parcel.needed("a", state.files["a"].released, Reading { start: one, whole: one })
  expect made == Parcel { name: "a", contents: one, follows: one }
}

test "a batch that's over the allowance changes nothing" {
  var state = edited_at_noon()
  expect state.release("x".repeat(1000)) fails account.OverAllowance {}
  expect state == edited_at_noon()
}

// Pays for a piece of "one two six", which is the file's first piece or else its next.
fn State.release_piece(edit self, size: Size) -> Packed {
  file = @files["a"]
  rest = file.split.map(split => split.rest("a")) else Parcel {
    name: "a",
    contents: fingerprint("one two six"),
    follows: file.released?.contents,
  }

  packed = Packed { number: @next_number, parcel: rest.cut(size), waiting_since: @waiting()["a"] }
  @open_batch(period_at(noon), [packed])
  packed
}

// "one" has been released, and then " two" as the first piece of an ending that was saved at 13:00.
fn started_at_one() -> State {
  var state = edited_at_noon()
  _ = state.release("one")
  state.close_batch([])
  state.edit_at(noon + 1h)
  _ = state.release_piece(4)
  state.close_batch([])
  state
}

test "pieces only count as released with the last, and a later edit then has its own deadline" {
  var state = started_at_one()
  state.edit_at(noon + 2h)
  expect state.files["a"].released?.contents == fingerprint("one")
  expect state.waiting()["a"] == noon + 1h and state.files["a"].split?.at == 7
  _ = state.release_piece(4)
  state.close_batch([])
  expect state.files["a"].released?.contents == fingerprint("one two six")
  expect state.waiting()["a"] == noon + 2h and state.files["a"].split is none
}

test "a withdrawn piece goes again, and only the last casts doubt on what the far end has" {
  var state = started_at_one()
  (size, may_have_more) = each((3, false), (4, true))
  state.close_batch([state.release_piece(Size(size))])
  expect state.files["a"].split == started_at_one().files["a"].split
  expect state.files["a"].released == Released { contents: fingerprint("one"), may_have_more }
}

test "an abandoned file waits with its first deadline, and its pieces count for nothing" {
  var state = started_at_one()
  if each(true, false) { state.edit_at(noon + 2h) }
  state.abandon("a")
  expect state.waiting()["a"] == noon + 1h and state.files["a"].split is none
  expect state.files["a"].released == Released { contents: fingerprint("one") }
}

test "a started file that goes missing is kept until it's abandoned" {
  var state = edited_at_noon()
  _ = state.release_piece(4)
  state.close_batch([])
  state.see_missing("a", noon)
  state.finish_look(noon + 48h)
  expect state.waiting()["a"] == noon
  state.abandon("a")
  state.finish_look(noon + 48h)
  expect state.files.is_empty()
}

test "a clock that goes back doesn't add to a started file's wait" {
  var state = started_at_one()
  state.trust_clock(noon, period_at(noon))
  state.finish_look(noon)
  expect state.waiting()["a"] == noon
}

type Pause = Int where 0 <= it <= 25

// Nothing here gets the file to the far end.
type Setback = save | vanish | look_after(hours: Pause) | pay | pay_for_piece | withdraw | abandon

test "until it has gone, a file waits from its first change, unless it's missing for over a day" (
  setbacks: List<Setback>,
  was_released: Bool,
) {
  var state = edited_at_noon()
  if was_released {
    _ = state.release("one")
    state.close_batch([])
  }

  var now = noon + 1h, first_change = if was_released { now } else { noon }
  var missing_since: Moment? = none, payments = 0
  state.edit_at(now)
  for setback in setbacks {
    (is_paid, is_started) = (state.batch is not none, state.started().has("a"))
    can_pay = not is_paid and missing_since is none and payments < 4  // That's all the day allows.
    match setback {
      :save => {
        is_late = now - (missing_since.take() else now) > 24h
        if is_late and not is_paid and not is_started { first_change = now }
        _ = state.see("a", stamp_at(now), true, now)
      }
      :vanish if missing_since is none => {
        missing_since = now
        state.see_missing("a", now)
      }
      :look_after(hours) => now += 1h * hours
      :pay if can_pay and not is_started => _ = state.release("two")
      :pay_for_piece if can_pay => _ = state.release_piece(4)
      :withdraw => state.close_batch(copy state.batch?.parcels else [])
      :abandon if is_started and not is_paid => state.abandon("a")
      else => {}
    }

    state.finish_look(now)
    if state.batch is not none and not is_paid { payments += 1 }
    is_listed = missing_since is none or state.batch is not none or state.started().has("a")
    expect state.waiting().get("a") == if is_listed { some(first_change) } else { none }
  }
}

type Minutes = Int where 1 <= it <= 1440

test "a file that's missing before some of its saves ends up as one that was saved in place" (
  saves: List<(Minutes, Bool)>,
) {
  var remade = edited_at_noon(), in_place = edited_at_noon(), now = noon
  for (minutes, is_deleted) in saves {
    if is_deleted { remade.see_missing("a", now) }
    remade.finish_look(now)
    now += 1m * minutes
    remade.edit_at(now)
    in_place.edit_at(now)
    expect remade == in_place
  }
}

test "a clock that goes back doesn't add to a missing file's wait" {
  var state = edited_at_noon()
  state.see_missing("a", noon)
  now = state.go_back()
  state.edit_at(now + 2h)
  expect state.waiting()["a"] == now
}

test "a file that's found missing by a clock that's years behind has a day from the time on record" {
  var state = edited_at_noon()
  state.see_missing("a", noon - 24h * 3653)
  (back, since) = each((noon + 24h, noon), (noon + 25h, noon + 25h))
  state.edit_at(back)
  expect state.waiting()["a"] == since
}
