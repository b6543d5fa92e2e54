// Crashes, power cuts and edits while a file goes in pieces.
import io
import server/scenarios { wait, write_file }
import ./draws { Hundreds, Operation }
import ./link { with_ending_split }
import ./station {
  collect, footage, look_once, pause_at, pause_at_each, reconfigure, try_once, write_footage,
}

test "whatever fails as a piece goes, none is skipped and no later ending relies on it"
    with scenarios {
  set_time_limit(120s)
  with_ending_split(each(0, 1, 2), link => {
    simulate(() => { _ = try_once() })
    link.send()

    // The film either grows, or is cut back to what the far end had and abandoned.
    latest = footage(each(12_100, 300))
    write_file("office/film.mp4", latest)
    look_once()
    link.send()
    link.finish_film([footage(300), footage(12_000), latest])
  })
}

test "a film that's saved at any point of its first piece isn't torn, or forgotten" with scenarios {
  set_time_limit(120s)
  with_ending_split(0, link => {
    latest = footage(each(12_100, 400), seed: each(0, 1))
    _ = pause_at_each(250, try_once, () => write_file("office/film.mp4", latest))
    link.send()
    link.finish_film([footage(300), footage(12_000), latest])
  })
}

// Returns what the sender took just before the cut, which may undo those moves.
fn collect_and_cut_power() -> List<List<u8>> {
  parcels = collect()
  scenarios.power_loss()
  parcels
}

test "a piece that was sent just before a power cut is repeated, or else isn't relied on"
    with scenarios {
  set_time_limit(120s)
  with_ending_split(each(0, 1, 2), link => {
    link.receive(pause_at_each(250, try_once, collect_and_cut_power).1 else [])
    link.send()
    latest = footage(each(12_100, 300))
    write_file("office/film.mp4", latest)
    look_once()
    link.send()
    link.finish_film([footage(300), footage(12_000), latest])
  })
}

type FilmStep =
  | resize(Hundreds)
  | replace(Hundreds)
  | delete
  | switch_splitting
  | run
  | run_until_power_cut(Operation)

type FilmSteps = List<FilmStep> where it.size <= 12

test "through any edits, power cuts and changes of setting, the far end only has true versions" (
  steps: FilmSteps,
) with scenarios {
  set_time_limit(120s)
  with_ending_split(0, link => {
    var versions: List<List<u8>> = [footage(300), footage(12_000)], seed = 0, splits = true
    for step in steps {
      match step {
        :resize(hundreds) | :replace(hundreds) => {
          if step is :replace(_) { seed += 1 }
          versions.push(footage(hundreds * 100, seed))
          write_footage("film.mp4", hundreds * 100, seed)
        }
        :delete => scenarios.remove_file("office/film.mp4")
        :switch_splitting => {
          splits = not splits
          reconfigure(settings => settings.smallest_piece = if splits { 500 } else { none })
        }
        :run => look_once()
        :run_until_power_cut(operation) =>
          link.receive(pause_at(operation, try_once, collect_and_cut_power).1 else [])
      }

      link.send()
      expect versions.has(link.far_end.files["office/film.mp4"])
      scenarios.main_host().run_function(() => io.sync_tree("."))
      wait(if step is :run | :run_until_power_cut(_) { 24h } else { 1s })
    }

    reconfigure(settings => settings.smallest_piece = 500)
    link.finish_film(versions)
  })
}
