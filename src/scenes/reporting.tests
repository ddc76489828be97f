// What the report counts, and says that each language lacks.
import server/scenarios
import /src/model { Change, Name, Picture, Pictures, Sample, Work }
import ./helpers/generated { Flags, check_run, with_sample }
import ./helpers/machine { listing, report_of, run }
import ./helpers/portals { put, put_languages, put_revisions, with_languages, with_two_pages }

test "the report says what each language lacks" with scenarios {
  with_two_pages(() => {
    put("content/ta/.draft.html", "")
    expect report_of() == """
      hi: 2 of 2 translated
      mr: 0 of 2 translated
        index.html: outdated (from revision 1, now 2); using hi
        tax/pan.html: missing; using hi
      ta: 0 of 2 translated
        index.html: missing; using en
        tax/pan.html: missing; using en
      ignored: content/ta/.draft.html (hidden, or not a plain file)

      """
  })
}

test "a borrowed file is reported with the first thing that's wrong with it" with scenarios {
  with_languages(`{"hi": []}`, () => {
    for page in ["a", "b", "c"] { put("content/en/{page}.html", "en {page}") }
    for language in ["en", "hi"] { put("content/{language}/form.pdf", "{language} form") }
    for path in ["a.html", "y.png"] { put("content/hi/{path}", "") }
    put("content/hi/b.html", `<figure><img src="y.png"><img src="x.png"></figure>`)
    put("content/hi/c.html", `<figure><embed src="form.pdf"></figure>`)
    put("content/hi/.notes", "mine")
    put_revisions("en", ["a.html,1", "b.html,1", "c.html,2", "form.pdf,1"])
    put_revisions("hi", ["a.html,", "b.html,1", "c.html,1", "form.pdf,1"])
    expect report_of() == """
      hi: 0 of 4 translated
        a.html: not in the revisions file; using en
        b.html: its picture y.png is empty; using en
        c.html: outdated (from revision 1, now 2); using en
        form.pdf: goes with a page that's borrowed; using en
      ignored: content/hi/.notes (hidden, or not a plain file)

      """
  })
}

test "each page in a chain of shared pictures names the next that it waits for" with scenarios {
  with_languages(`{"hi": ["mr"], "mr": []}`, () => {
    for language in ["en", "hi", "mr"] {
      put("content/{language}/a.html", language + `<figure><img src="x.png"></figure>`)
      put(
        "content/{language}/b.html",
        language + `<figure><img src="x.png"><img src="y.png"></figure>`,
      )
      for picture in ["x.png", "y.png"] { put("content/{language}/{picture}", language) }
    }

    for language in ["en", "mr"] {
      put("content/{language}/c.html", language + `<figure><img src="y.png"></figure>`)
      put_revisions(language, ["a.html,1", "b.html,1", "c.html,1"])
    }

    put_revisions("hi", ["a.html,1", "b.html,1"])
    expect report_of() == """
      hi: 0 of 3 translated
        a.html: shares a picture with b.html, and waits for it; using mr
        b.html: shares a picture with c.html, and waits for it; using mr
        c.html: missing; using mr
      mr: 3 of 3 translated

      """
  })
}

test "a form is counted in each tree where no published page captions it" with scenarios {
  with_languages(`{"hi": [], "mr": [], "gu": [], "ta": []}`, () => {
    for language in ["en", "mr"] {
      put("content/{language}/a.html", `<figure><embed src="form.pdf"></figure>`)
      put_revisions(language, ["a.html,1", "form.pdf,2"])
    }

    for language in ["hi", "gu"] {
      put("content/{language}/a.html", `<a href="form.pdf">Form</a>`)
    }

    for language in ["en", "hi", "mr"] { put("content/{language}/form.pdf", language) }
    put_revisions("hi", ["a.html,1", "form.pdf,1"])
    put_revisions("gu", ["a.html,1"])
    expect report_of() == """
      hi: 1 of 2 translated
        form.pdf: outdated (from revision 1, now 2); using en
      mr: 1 of 1 translated
      gu: 1 of 2 translated
        form.pdf: missing; using en
      ta: 0 of 1 translated
        a.html: missing; using en

      """

    put_languages(`{"hi": [], "mr": [], "gu": [], "ta": ["hi"]}`)
    put_revisions("hi", ["a.html,1", "form.pdf,2"])
    expect report_of("--repoint") == """
      hi: 2 of 2 translated
      mr: 1 of 1 translated
      gu: 1 of 2 translated
        form.pdf: missing; using en
      ta: 0 of 2 translated
        a.html: missing; using hi
        form.pdf: missing; using hi

      """
  })
}

test "a form is counted if the borrowed page only links to it" with scenarios {
  with_languages(`{"hi": ["mr"], "mr": []}`, () => {
    put("content/en/a.html", `<figure><embed src="form.pdf"></figure>`)
    put("content/mr/a.html", `<a href="form.pdf">Form</a>`)
    for language in ["en", "hi", "mr"] { put("content/{language}/form.pdf", "{language} form") }
    for language in ["en", "mr"] { put_revisions(language, ["a.html,1", "form.pdf,1"]) }
    put_revisions("hi", ["form.pdf,1"])
    expect report_of("--repoint")
      == "hi: 1 of 2 translated\n  a.html: missing; using mr\nmr: 2 of 2 translated\n"
  })
}

test "a language is reported as complete just if it borrows nothing that the source lists" (
  figures: [Pictures; 3],
  hindi_figures: [Pictures; 3],
  changes: List<Change>,
  hindi_lacks: List<Picture>,
  repoint: Bool,
) with scenarios {
  set_time_limit(180s)
  var sample = Sample.new(figures)
  for at, pictures in hindi_figures { sample.apply(:save(:hi, Name.all[at], Work { pictures })) }
  for change in changes { sample.apply(change) }
  for picture in hindi_lacks { sample.apply(:remove(:hi, picture.file)) }
  with_sample(sample, () => {
    report = run(Flags { repoint }.options()).stdout
    site = listing("site/live")
    listed = sample.names_in(:en).filter(name => name.has_revision)
    for heading in report.lines().filter(line => line.ends_with(" translated")) {
      [label, done, _, total, _] = heading.words().list() else panic("a heading has five words")
      code = label.trim_suffix(":")
      has_its_own = listed.all(name => {
        site.any(line => {
          line == "{code}/{name.path}: "
            or line.starts_with("{code}/{name.path}: {code} ")
            or line.starts_with("{code}/{name.path}: the same")
        })
      })

      expect (done == total) == has_its_own
    }

    check_run(sample, Flags { repoint })
  })
}
