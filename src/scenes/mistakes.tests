// The editors' mistakes stop a run, and leave the site as it was.
import server/scenarios { CommandResult, read_file, remove_file }
import ./helpers/machine { build_site, listing, report_of, run, site_names }
import ./helpers/portals { put, put_revisions, with_languages, with_two_pages }

test "mistakes in the portal are listed, and the site stays as it was" with scenarios {
  with_two_pages(() => {
    build_site()
    remove_file("portal/content/en/index.html")
    remove_file("portal/content/en/tax/map.png")
    expect run() == CommandResult {
      exit_code: 1,
      stderr: """
        fill-translations: content/en/tax/pan.html: its picture tax/map.png is missing
        fill-translations: revisions/en.csv: index.html isn't a file in content/en

        """,
    }

    expect read_file("site/live/en/index.html") == "en home"
  })
}

test "nothing is published if a name is both a file and a folder" with scenarios {
  with_languages(`{"hi": []}`, () => {
    put("content/en/tax/a.html", "en a")
    put("content/hi/tax", "a file")
    put_revisions("en", ["tax/a.html,1"])
    expect run() == CommandResult {
      exit_code: 1,
      stderr: "fill-translations: content/hi/tax is a file, but a folder in en\n",
    }

    expect site_names() == [".fill-translations"]
  })
}

// Hindi's form was made from the source's of 2019.
fn with_old_form(scene: fn()) {
  with_languages(`{"hi": []}`, () => {
    put("content/en/a.html", "en")
    put("content/en/form.pdf", "new")
    put("content/en/logo.png", "en")
    put("content/hi/a.html", "hi")
    put("content/hi/form.pdf", "old")
    put_revisions("hi", ["a.html,1", "form.pdf,2019"])
    scene()
  })
}

test "a source file with a blank revision stops the run" with scenarios {
  with_old_form(() => {
    put_revisions("en", ["a.html,1", "form.pdf,2027"])
    build_site()
    before = listing("site")
    put_revisions("en", ["a.html,1", "form.pdf,"])
    expect run() == CommandResult {
      exit_code: 1,
      stderr: "fill-translations: revisions/en.csv: form.pdf has no revision\n",
    }

    expect listing("site") == before
  })
}

test "a blank row is passed over if its file has another, or isn't there" with scenarios {
  with_old_form(() => {
    put_revisions("en", ["a.html,1", "form.pdf,", "form.pdf,2027", "later.html,", ","])
    expect report_of()
      == "hi: 1 of 2 translated\n  form.pdf: outdated (from revision 2019, now 2027); using en\n"
  })
}
