// The watcher's work on a file that's too large to go at once, and goes in pieces.
part of watcher

// Stages a piece of the first of these files that it can, and those before it drop out.
fn Watcher.pack_cut(edit self, files: [Candidate], terms: Terms) -> List<Packed> {
  claim @state.account == old @state.account and @state.next_number == old @state.next_number
  claim if succeeds { @state.can_release_all(result) and result.size <= 1 }
  claim if succeeds {
    every packed in result {
      files.any(file => file.name == packed.parcel.name)
        and contents.pack(parcel: packed.parcel) returned _
    }
  }

  for file in files {
    @round.explain(file.name, :decided(:send))
    @stop_if_abandoning(file, terms.now)
    {
      piece = @cut_piece(file, terms) else continue
      return [@stage_piece(piece, @state.next_number)]
    } catch Setback(setback) {
      @set_back(file.name, setback, is_cutting: true)
    }
  }

  []
}

// Returns none if the file has nothing new after all.
fn Watcher.cut_piece(edit self, file: Candidate, terms: Terms) -> Parcel? {
  split = @state.files[file.name].split else return @take_copy(file, terms)
  size = plan.piece_size(file, terms.left, terms) else panic("the plan chose it for a piece")
  piece = split.rest(file.name).cut(size)
  if not @depot.has_room_for(piece.cost(), @state) { fail Setback.disk_full }
  piece
}

// Copies the file into the depot, and returns its first piece.
fn Watcher.take_copy(edit self, file: Candidate, terms: Terms) -> Parcel? {
  proved require @state.split_of(file.name) is none
  claim if succeeds and result is some(piece) {
    Depot.save_copy(contents: piece.contents) returned _
  }

  name = file.name
  source = office.open(@config, name) catch e { fail reading_setback(e) }
  {
    // A copy that filled the disk would keep its own pieces from going, and all other parcels.
    if not @depot.has_room_for(source.size() + terms.period.allowance, @state) {
      fail Setback.no_room_for_copy
    }

    @weights.swap_remove(name)
    made = try @parcel_for(name, source)
    @check_still_settled(file, source, terms)

    // It may have changed since it was weighed, and may not even be split now.
    fresh = @weigh(made, source)
    (cost, split) = (fresh.cost, fresh.split_at(terms.now, terms.period, file.deadline))
    size = plan.piece_size(Candidate { ..file, cost, split }, terms.left, terms)
      else fail source.error(:changed)

    @depot.save_copy(made.contents, add => contents.duplicate(source, made.contents, add))
    made.cut(size)
  } catch io.Error(e) {
    if e.path == source.name or e.reason is :canceled { fail reading_setback(e) }
    if e.reason is :full | :too_large { fail Setback.no_room_for_copy }
    fail Setback.copy_failed("{e.reason}")
  }
}

// Stages a piece from the depot's copy, all of which is checked as that's done.
fn Watcher.stage_piece(self, piece: Parcel, number: Int) -> Packed {
  claim if succeeds {
    result.number == number
      and result.parcel == piece
      and @state.waits_since(piece.name) == result.waiting_since
      and Depot.stage(number: number) returned _
      and contents.pack(parcel: piece) returned _
  }

  name = piece.name
  source = @depot.open_copy(piece.contents) catch e { fail @copy_setback(name, e) }
  @depot.stage(number, add => { _ = contents.pack(source, piece, add) }) catch e {
    fail if e.path == source.name { @copy_setback(name, e) } else { staging_setback(e) }
  }

  @packed(piece, number)
}

// For trouble with reading the depot's copy of a file.
fn Watcher.copy_setback(self, name: Str, failure: io.Error) -> Setback {
  if failure.reason is :canceled { fail failure }

  // A copy that's lost or damaged won't mend, so the file has to start again.
  if failure.reason is :missing | :changed and @state.files[name].split is not none {
    fail MustAbandon { name }
  }

  :copy_failed("{failure.reason}")
}
