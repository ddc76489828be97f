// An editor changes the portal while a run is under way.
import file_details
import io
import sim
import system
import tasks
import server/scenarios { CommandResult, read_file }
import ./helpers/machine { build_site, listing, on_disk, real_files, run, site_names, stat_of }
import ./helpers/portals {
  figure, put, put_revisions, replace_portal, with_languages, with_photograph, with_two_pages,
}

// Starts a run, and calls `meanwhile` once the source's part of the draft has been written.
fn run_with_late_edit(meanwhile: concurrent fn(), options: Str = "") -> CommandResult {
  (outcome, _) = tasks.all(
    () => run(options),
    () => {
      while stat_of("site/draft/hi") is none { _ = tasks.sleep(1ms) }
      meanwhile()
    },
  )
  outcome
}

// Ways to change a file. The first keeps its size, and the second its date.
type Tampering = rewrite | extend | remove

fn tamper_with(path: Str, how: Tampering) {
  on_disk(() => {
    at = system.any_path("portal/{path}")
    file = io.open_to_write(at)
    seen = file.stat()
    match how {
      :rewrite => file.write_at(0, " ")
      :extend => {
        file.add("\n")
        file_details.set_times(at, seen.modified, seen.modified)
      }
      :remove => io.remove(at)
    }
  })
}

test "a run fails if a revision is raised while its draft is being written" with scenarios {
  with_two_pages(() => {
    build_site()
    before = listing("site")
    outcome = run_with_late_edit(() => put_revisions("en", ["index.html,3", "tax/pan.html,1"]))
    expect outcome.exit_code == 3 and outcome.stderr.contains("portal/revisions/en.csv")
    expect listing("site") == before
  })
}

test "whichever file changes or goes during a run, the run fails and names it" with scenarios {
  set_time_limit(180s)
  with_two_pages(() => {
    put("content/mr/tax/map.png", "mr map")  // It isn't published, and nor is Marathi's page.
    is_first_run = each(false, true)
    if not is_first_run { build_site() }
    before = listing("site/live")

    paths = real_files("portal").keys()
    path = paths[each(0..12)]
    expect paths.size == 12
    how = each(Tampering.all)
    outcome = run_with_late_edit(() => tamper_with(path, how))
    expect outcome.exit_code == 3 and outcome.stderr.contains("portal/{path}:")
    expect listing("site/live") == before and not site_names().has("draft")
  })
}

test "a run fails if the portal's whole folder is replaced under it" with scenarios {
  with_two_pages(() => {
    build_site()
    before = listing("site")
    outcome = run_with_late_edit(() => replace_portal())
    expect outcome.exit_code == 3 and outcome.stderr.contains("portal/languages.json:")
    expect listing("site") == before
  })
}

test "a run fails if either file changes after they've been found identical" with scenarios {
  with_photograph(`{"hi": []}`, () => {
    build_site()
    before = listing("site")
    path = "content/{each("en", "hi")}/img/photo.jpg"
    outcome = run_with_late_edit(() => tamper_with(path, :rewrite), "--link-identical")
    expect outcome.exit_code == 3 and outcome.stderr.contains("portal/{path}:")
    expect listing("site") == before
  })
}

test "new files wait for the next run, and ignored ones may change" with scenarios {
  with_two_pages(() => {
    put("content/hi/.notes", "")
    first = run(site: "wanted")
    outcome = run_with_late_edit(() => {
      put("content/hi/.notes", "changed")
      put("content/en/new.html", "en new")
      put("content/ta/index.html", "ta home")
      put_revisions("ta", ["index.html,2"])
    })

    expect outcome == first and outcome.exit_code == 0
    expect listing("site/live") == listing("wanted/live")
  })
}

test "a page that's saved during a run is never published without its new picture" with scenarios {
  set_time_limit(180s)
  with_languages(`{"hi": []}`, () => {
    for language in ["en", "hi"] {
      put_revisions(language, ["index.html,1"])
      put("content/{language}/index.html", "{language} home")
    }

    put("content/en/map.png", "en map")
    build_site()
    before = listing("site/live")

    // Hindi has no map, so its new page would be shown with the English one.
    operation = each(1..=270)
    (outcome, save) = sim.pause_at_file_operation(
      operation,
      1m,
      () => run(),
      _ => put("content/hi/index.html", "hi home {figure}"),
    )

    if operation == 270 { expect save is none }  // So no operation was left out.

    // The save came before the page was seen, between that and the last check, or after both.
    found = listing("site/live")
    if found == before {
      expect outcome.exit_code == 0
        or (outcome.exit_code == 3 and outcome.stderr.contains("changed"))
    } else {
      expect outcome.exit_code == 0
      expect listing("site/live/hi")
        == ["index.html -> ../en/index.html", "map.png -> ../en/map.png"]
    }
  })
}

test "whenever a list changes before the draft is whole, the run uses it or fails" with scenarios {
  set_time_limit(180s)
  with_languages(`{"hi": []}`, () => {
    for language in ["en", "hi"] {
      put("content/{language}/a.html", language)
      put_revisions(language, ["a.html,1"])
    }

    (path, contents) = each(
      ("languages.json", `{"source": "en", "substitutes": {}}`),
      ("revisions/en.csv", "path,revision\na.html,2\n"),
    )
    operation = each(1..=130)
    (outcome, was_whole) = sim.pause_at_file_operation(
      operation,
      1m,
      () => run(),
      _ => {
        put(path, contents)
        ["draft", "live"].any(top => read_file("site/{top}/hi/a.html") == "hi")
      },
    )

    if operation == 130 { expect was_whole != false }  // So no earlier operation was left out.
    if outcome.exit_code == 0 {
      expect was_whole != false or read_file("site/live/hi/a.html") is none
    } else {
      expect outcome.exit_code == 3 and outcome.stderr.contains("portal/{path}:")
      expect site_names() == [".fill-translations"]
    }
  })
}
