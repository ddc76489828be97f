// A kill, a power cut or a failing disk leaves the old site or the new one.
import server/scenarios { CommandResult, main_host, power_loss }
import ./helpers/machine { build_site, listing, modes, run, set_umask, site_names }
import ./helpers/portals {
  figure_of, put, put_languages, put_revisions, update_portal, with_helpline, with_languages,
  with_photograph, with_two_pages,
}

// Runs under simulated faults. What `look` sees of the live site has to be what a sound run gives,
// or else what it saw before, if the run failed. Returns the first of those.
fn check_old_or_new<T: Equal>(options: Str, look: fn(Path) -> T) -> T {
  before = look("site/live")
  build_site(options, site: "wanted")
  wanted = look("wanted/live")

  outcome = simulate(() => run(options))
  found = look("site/live")
  expect found == wanted or (found == before and outcome.exit_code != 0)
  wanted
}

test "whatever fails, the site is the old one or the new one" (is_first_run: Bool) with scenarios {
  set_time_limit(180s)
  with_two_pages(() => {
    if not is_first_run { build_site() }
    update_portal()
    wanted = check_old_or_new("", listing)

    // The next run finishes the work and tidies up, and that lasts.
    build_site()
    power_loss()
    expect listing("site/live") == wanted
    expect site_names() == [".fill-translations", "live"]
  })
}

test "whatever fails while copies are written, the site is the old one or the new one"
    with scenarios {
  set_time_limit(180s)
  with_helpline(() => {
    put_languages(`{"hi": []}`)
    build_site("--repoint")
    put("content/en/b.html", "en news{figure_of("h.png")}")
    _ = check_old_or_new("--repoint", listing)
  })
}

test "whatever fails while files are compared and linked, the site is the old one or the new one"
    with scenarios {
  set_time_limit(180s)
  with_photograph(`{"hi": []}`, () => {
    // One link will give way to a copy, and one copy to a link.
    put("content/hi/style.css", "a \{}")
    build_site("--link-identical")
    put("content/hi/style.css", "p \{}")
    put("content/en/img/photo.jpg", "a pump")
    _ = check_old_or_new("--link-identical", listing)
  })
}

test "whatever fails under a new umask, the permissions are all old or all new" with scenarios {
  set_time_limit(180s)
  with_languages(`{"hi": []}`, () => {
    for page in ["a", "b"] { put("content/en/{page}.html", page) }
    put_revisions("en", ["a.html,1", "b.html,1"])
    set_umask(0o077)
    build_site()
    set_umask(0o022)
    _ = check_old_or_new("", modes)
  })
}

test "a disk that can't swap keeps the old site" with scenarios {
  with_two_pages(() => {
    build_site()
    before = listing("site/live")
    update_portal()
    main_host().edit_disk(disk => disk.supports_swaps = false)
    expect run() == CommandResult {
      exit_code: 3,
      stderr: "fill-translations: SITE has to be on a disk that can swap two folders at once\n",
    }

    expect listing("site/live") == before
  })
}
