// A run gives the live site the permissions of its own umask.
import file_details
import system
import server/scenarios { main_host }
import ./helpers/generated { Flags }
import ./helpers/machine { build_site, modes, on_disk, real_files, run, set_umask }
import ./helpers/portals { put, with_helpline, with_two_pages }

test "a wrong umask doesn't outlast its run" with scenarios {
  with_two_pages(() => {
    set_umask(0o077)
    build_site()
    expect modes("site")["live/hi/index.html"] == 0o600

    set_umask(0o022)
    build_site()
    after = modes("site")
    expect after["live/hi/index.html"] == 0o644 and after["live/hi/tax"] == 0o755
    expect after["live"] == 0o755 and after[""] == 0o700
  })
}

type Umask = Int where 0 <= it <= 0o077
type Mode = Int where 0 <= it <= 0o7777

// One run. Before it, someone may have set the permissions of a live file by hand.
data Visit { umask: Umask, flags: Flags, set_by_hand: Mode?, cant_swap: Bool }
type Visits = List<Visit> where it.size <= 4

test "whatever came before, a run leaves a first run's permissions, or else changes none" (
  first_umask: Umask,
  visits: Visits,
) with scenarios {
  set_time_limit(180s)
  with_helpline(() => {
    set_umask(first_umask)
    for language in ["en", "hi"] { put("content/{language}/css/style.css", "p \{}") }
    build_site("--repoint")
    for at, visit in visits {
      if visit.set_by_hand is some(mode) {
        on_disk(() => file_details.chmod("site/live/en/h.png", mode | 0o400))
      }

      (before, kept, top) = (modes("site/live"), real_files("site/live"), modes("site")[""])
      set_umask(visit.umask)
      main_host().edit_disk(disk => disk.supports_swaps = not visit.cant_swap)
      expect run(visit.flags.options()).exit_code == if visit.cant_swap { 3 } else { 0 }
      build_site(visit.flags.options(), site: "site{at}")  // It's a first run, in another folder.

      after = modes("site/live")
      expect after == if visit.cant_swap { before } else { modes(system.any_path("site{at}/live")) }
      expect modes("site")[""] == top

      // A file keeps its date unless its bytes or its permissions change.
      for path, file in real_files("site/live") {
        if kept.get(path)?.text == file.text and before[path] == after[path] {
          expect file.stat == kept[path].stat
        }
      }
    }
  })
}
