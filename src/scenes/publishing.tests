// What a run publishes, and how a later run brings that up to date.
import file_details
import io
import sim
import server/scenarios { main_host, read_file, remove_file, write_file }
import /src/model { Change, Pictures, Sample }
import ./helpers/generated {
  Flags, check_run, expected_listing, portal_files, put_sample, with_sample,
}
import ./helpers/machine {
  build_site, listing, on_disk, report_of, run, served, site_names, stat_of,
}
import ./helpers/portals {
  figure, put, put_languages, put_revisions, update_portal, with_languages, with_two_pages,
}

test "current translations are copied, and the rest is linked" with scenarios {
  with_two_pages(() => {
    build_site()
    expect listing("site/live") == [
      "en/index.html: en home",
      "en/tax/map.png: en map",
      "en/tax/pan.html: en pan {figure}",
      "hi/index.html: hi home",
      "hi/tax/map.png: hi map",
      "hi/tax/pan.html: hi pan {figure}",
      "mr/index.html -> ../hi/index.html",
      "mr/tax/map.png -> ../../hi/tax/map.png",
      "mr/tax/pan.html -> ../../hi/tax/pan.html",
      "ta/index.html -> ../en/index.html",
      "ta/tax/map.png -> ../../en/tax/map.png",
      "ta/tax/pan.html -> ../../en/tax/pan.html",
    ]
  })
}

test "a list may name its own language, the source or one substitute twice" with scenarios {
  with_languages(
    `{"gu": ["gu", "mr", "en", "hi"], "mr": ["hi", "hi"], "hi": [], "pa": ["mr"]}`,
    () => {
      for page in ["en/a", "en/b", "hi/a", "hi/b", "mr/a"] {
        put("content/{page}.html", page.replace("/", " "))
      }

      for language in ["en", "hi"] { put_revisions(language, ["a.html,1", "b.html,1"]) }
      put_revisions("mr", ["a.html,1"])
      expect report_of() == """
        gu: 0 of 2 translated
          a.html: missing; using mr
          b.html: missing; using en
        mr: 1 of 2 translated
          b.html: missing; using hi
        hi: 2 of 2 translated
        pa: 0 of 2 translated
          a.html: missing; using mr
          b.html: missing; using en

        """
    },
  )
}

test "a later run replaces links without writing through them" with scenarios {
  with_two_pages(() => {
    build_site()
    update_portal()
    supplied = listing("portal")
    build_site()
    expect listing("site/live/mr")
      == ["index.html: mr news", "tax/map.png: mr map", "tax/pan.html: mr pan {figure}"]
    expect listing("site/live/hi")
      == ["index.html -> ../mr/index.html", "tax/map.png: hi map", "tax/pan.html: hi pan {figure}"]
    expect listing("portal") == supplied
    expect site_names() == [".fill-translations", "live"]
  })
}

test "a file that hasn't changed is kept as it is" with scenarios {
  with_two_pages(() => {
    build_site()
    before = stat_of("site/live/hi/tax/map.png")
    update_portal()
    build_site()
    expect before is not none and stat_of("site/live/hi/tax/map.png") == before
  })
}

test "an unchanged file is copied again if the disk refuses a hard link" with scenarios {
  with_two_pages(() => {
    put_languages(`{"hi": []}`)
    build_site()
    before = listing("site/live")
    main_host().edit_disk(disk => disk.supports_links = false)
    build_site()
    expect listing("site/live") == before
  })
}

test "any correction is published, even with no new revision" with scenarios {
  with_two_pages(() => {
    build_site()
    corrected = each("hi Home", "hi", "hi home page", " ")
    put("content/hi/index.html", corrected)
    build_site()
    expect read_file("site/live/hi/index.html") == corrected
  })
}

test "a translation that equals what was borrowed still replaces the link" with scenarios {
  with_two_pages(() => {
    build_site()
    put("content/mr/index.html", "hi home")
    put_revisions("mr", ["index.html,2"])
    build_site()
    expect listing("site/live/mr").first() == "index.html: hi home"
  })
}

test "a withdrawn page, or a language that's no longer listed, leaves the site" with scenarios {
  with_two_pages(() => {
    build_site()
    remove_file("portal/content/en/index.html")
    put_revisions("en", ["tax/pan.html,1"])
    put_languages(`{"hi": []}`)
    build_site()
    expect served().keys()
      == ["en/tax/map.png", "en/tax/pan.html", "hi/tax/map.png", "hi/tax/pan.html"]
  })
}

test "a name that was a file can become a folder, and a file again" with scenarios {
  with_two_pages(() => {
    put("content/en/forms", "one form")
    build_site()
    before = listing("site/live")

    remove_file("portal/content/en/forms")
    put("content/en/forms/pan.pdf", "pan form")
    build_site()
    expect listing("site/live/ta/forms") == ["pan.pdf -> ../../en/forms/pan.pdf"]

    on_disk(() => io.remove_tree("portal/content/en/forms"))
    put("content/en/forms", "one form")
    build_site()
    expect listing("site/live") == before
  })
}

test "links that were planted in the site aren't written through" with scenarios {
  with_two_pages(() => {
    build_site()
    write_file("site/elsewhere/index.html", "untouched")
    on_disk(() => {
      io.remove_tree("site/live/mr")
      file_details.make_symlink("../elsewhere", "site/live/mr")
      file_details.make_symlink("elsewhere", "site/draft")
    })

    update_portal()
    build_site()
    expect read_file("site/live/mr/index.html") == "mr news"
    expect listing("site/elsewhere") == ["index.html: untouched"]
  })
}

// The editors make some changes, and the program is run. It may be killed at a file operation.
data Round { changes: List<Change>, flags: Flags, killed_at: Operation? }
type Operation = Int where 1 <= it <= 900  // A whole run takes about 800.
type Rounds = List<Round> where it.size <= 4

test "run after run, the site on the disk matches a plain model" (
  figures: [Pictures; 3],
  rounds: Rounds,
  last_flags: Flags,
) with scenarios {
  set_time_limit(180s)
  with_sample(Sample.new(figures), () => {
    var sample = Sample.new(figures)
    check_run(sample)

    for round in rounds {
      earlier = portal_files(sample)
      for change in round.changes { sample.apply(change) }
      put_sample(sample, earlier)

      some(operation) = round.killed_at else {
        check_run(sample, round.flags)
        continue
      }

      // The next round finds whatever this run left, and a portal that has changed again.
      before = listing("site/live").sorted()
      _ = sim.pause_at_file_operation(
        operation,
        1m,
        () => run(round.flags.options()),
        _ => scenarios.kill(),
      )
      found = listing("site/live").sorted()
      expect found == before
        or (sample.has_whole_source() and found == expected_listing(sample, round.flags))
    }

    check_run(sample, last_flags)
  })
}
