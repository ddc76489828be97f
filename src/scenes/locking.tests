// Runs take turns on a site, and build only in the folder that they have locked.
import io
import sim
import tasks
import server/scenarios { CommandResult, check_concurrent, read_file, write_file }
import ./helpers/machine { build_site, listing, move, on_disk, run, stat_of }
import ./helpers/portals { replace_portal, update_portal, with_two_pages }

// Starts a run while the site is locked, and lets it wait until `meanwhile` has finished.
fn run_after_waiting(meanwhile: concurrent fn()) -> CommandResult {
  (_, outcome, _) = tasks.all(
    () => on_disk(() => {
      _lock = io.lock("site/")
      _ = tasks.sleep(3s)
    }),
    () => {
      _ = tasks.sleep(1s)
      run()
    },
    () => {
      _ = tasks.sleep(2s)
      meanwhile()
    },
  )
  outcome
}

test "two runs at once act as if one ran after the other" (is_first_run: Bool) with scenarios {
  set_time_limit(180s)
  with_two_pages(() => {
    write_file("other/languages.json", `{"source": "hi", "substitutes": {"mr": []}}`)
    write_file("other/revisions/hi.csv", "path,revision\nindex.html,1\n")
    write_file("other/content/hi/index.html", "another home")
    if not is_first_run { build_site() }
    check_concurrent("portal site", "other site")
  })
}

test "a run that had to wait publishes the portal that's there now" with scenarios {
  with_two_pages(() => {
    build_site()
    expect run_after_waiting(() => replace_portal()).exit_code == 0
    expect listing("site/live") == ["en/index.html: en news", "hi/index.html -> ../en/index.html"]
  })
}

test "a site that's moved away while a run waits is left alone" with scenarios {
  with_two_pages(() => {
    build_site()
    before = listing("site")
    update_portal()
    outcome = run_after_waiting(() => move("site", "backup"))
    expect listing("backup") == before
    expect outcome.exit_code == 3 and outcome.stderr.contains("changed")
  })
}

test "whenever SITE is moved, a run builds only in a folder that it has checked" with scenarios {
  set_time_limit(180s)
  with_two_pages(() => {
    is_ours = each(false, true)
    if is_ours { build_site() } else { write_file("site/live/notes.txt", "mine") }
    before = listing("site")
    update_portal()

    operation = each(1..=90)
    (outcome, had_draft) = sim.pause_at_file_operation(
      operation,
      1m,
      () => run(),
      _ => {
        move("site", "moved")
        stat_of("moved/draft") is not none
      },
    )

    // So no operation before the building was left out.
    if operation == 90 {
      expect had_draft == if is_ours { true } else { none }
    }

    // The folder changes only as it would have if the whole run had come before the move.
    if listing(if had_draft is none { "site" } else { "moved" }) != before {
      expect is_ours and outcome.exit_code == 0 and stat_of("site") is none
    } else {
      expect (outcome.exit_code == 0) == (read_file("site/live/en/index.html") == "en news")
    }
  })
}
