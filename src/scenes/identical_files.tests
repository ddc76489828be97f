// Runs with --link-identical.
import system
import server/scenarios { read_file, remove_file }
import /src/main { with_machine }
import /src/model { Change, Code, Name, Pictures, Sample, Work }
import ./helpers/generated { Flags, check_run, with_sample }
import ./helpers/machine { build_site, listing, real_files, report_of, run, served }
import ./helpers/portals {
  figure_of, put, put_languages, put_revisions, with_helpline, with_languages, with_photograph,
}

test "an identical file is a link until the option goes, or either file is edited" with scenarios {
  with_photograph(`{"hi": [], "ta": []}`, () => {
    page = "a.html: hi{figure_of("img/photo.jpg")}"
    tamil = "ta: 0 of 1 translated\n  a.html: missing; using en\n"
    expect report_of("--link-identical")
      == "hi: 1 of 1 translated\n  identical to en, so linked: 2\n{tamil}"
    expect listing("site/live/hi")
      == [page, "img/photo.jpg -> ../../en/img/photo.jpg", "style.css -> ../en/style.css"]

    if each(true, false) {
      expect report_of() == "hi: 1 of 1 translated\n{tamil}"
      expect listing("site/live/hi") == [page, "img/photo.jpg: a well", "style.css: p \{}"]
    }

    (edited, english, hindi) = each(("en", "a pump", "a well"), ("hi", "a well", "a pump"))
    put("content/{edited}/img/photo.jpg", "a pump")
    expect report_of("--link-identical")
      == "hi: 1 of 1 translated\n  identical to en, so linked: 1\n{tamil}"
    expect listing("site/live/hi")
      == [page, "img/photo.jpg: {hindi}", "style.css -> ../en/style.css"]
    expect listing("site/live/en/img") == ["photo.jpg: {english}"]
  })
}

test "only the same name and bytes are linked, even if empty, and never a page" with scenarios {
  with_languages(`{"hi": [], "mr": []}`, () => {
    for language in ["en", "hi", "mr"] {
      put("content/{language}/a.html", "<p>112</p>")
      put_revisions(language, ["a.html,1"])
    }

    for (path, contents) in [
      ("en/x.png", "map 1"),
      ("en/y.png", "seal"),
      ("en/empty.css", ""),
      ("hi/x.png", "map 2"),
      ("hi/y.png", "seal\n"),
      ("hi/z.png", "seal"),
      ("mr/empty.css", ""),
    ] {
      put("content/{path}", contents)
    }

    expect report_of("--link-identical")
      == "hi: 1 of 1 translated\nmr: 1 of 1 translated\n  identical to en, so linked: 1\n"
    expect listing("site/live/hi") == [
      "a.html: <p>112</p>",
      "empty.css -> ../en/empty.css",
      "x.png: map 2",
      "y.png: seal\n",
      "z.png: seal",
    ]
    expect listing("site/live/mr")[..2] == ["a.html: <p>112</p>", "empty.css -> ../en/empty.css"]
  })
}

test "an identical file counts only if its own tree would have had a copy" with scenarios {
  with_languages(`{"hi": []}`, () => {
    for language in ["en", "hi"] {
      put("content/{language}/a.html", language + figure_of("photo.jpg"))
      put("content/{language}/photo.jpg", "a well")
      put("content/{language}/new.pdf", "form A")
      put("content/{language}/old.pdf", "form B")
    }

    put("content/hi/gone.html", "<p>gone</p>")
    put("content/hi/new.pdf.bak", "form A")
    put_revisions("en", ["a.html,2", "new.pdf,2", "old.pdf,2"])
    put_revisions("hi", ["a.html,1", "new.pdf,2", "old.pdf,1", "gone.html,1"])
    expect report_of("--link-identical") == """
      hi: 1 of 3 translated
        a.html: outdated (from revision 1, now 2); using en
        old.pdf: outdated (from revision 1, now 2); using en
        gone.html: not in the source, so not published
        identical to en, so linked: 1
      ignored: content/hi/new.pdf.bak (a backup)

      """
  })
}

test "files are compared with the source's alone, whichever language that is" with scenarios {
  with_machine(() => {
    put("languages.json", `{"source": "hi", "substitutes": {"mr": [], "gu": []}}`)
    for language in ["hi", "mr", "gu"] {
      put("content/{language}/a.html", language)
      put(
        "content/{language}/logo.png",
        if language == "hi" { "Hindi logo" } else { "western logo" },
      )
      put_revisions(language, ["a.html,1"])
    }

    for language in ["hi", "mr"] { put("content/{language}/style.css", "p \{}") }
    expect report_of("--link-identical")
      == "mr: 1 of 1 translated\n  identical to hi, so linked: 1\ngu: 1 of 1 translated\n"
    for language in ["mr", "gu"] {
      expect listing(system.any_path("site/live/{language}"))
        == ["a.html: {language}", "logo.png: western logo", "style.css -> ../hi/style.css"]
    }
  })
}

test "a tree that borrows a linked file links straight to the source's" with scenarios {
  with_photograph(`{"hi": ["mr"], "mr": ["hi"]}`, () => {
    expect report_of("--link-identical") == """
      hi: 1 of 1 translated
        identical to en, so linked: 2
      mr: 0 of 1 translated
        a.html: missing; using hi

      """

    expect listing("site/live/mr") == [
      "a.html -> ../hi/a.html",
      "img/photo.jpg -> ../../en/img/photo.jpg",
      "style.css -> ../en/style.css",
    ]
  })
}

test "a page is repointed even if the picture that displaced its own is linked" with scenarios {
  with_helpline(() => {
    put_languages(`{"hi": []}`)
    put("content/hi/h.png", "en")
    expect report_of("--repoint --link-identical")
      == "hi: 1 of 2 translated\n  b.html: missing; using en, repointed\n  identical to en, so linked: 1\n"
    expect listing("site/live/hi") == [
      "a.html: hi a{figure_of("h.png")}",
      "b.html: en b{figure_of("../en/h.png")}",
      "h.png -> ../en/h.png",
    ]
  })
}

test "an identical picture is a real file while a repointed page leads to it" with scenarios {
  with_photograph(`{"hi": [], "mr": ["hi"]}`, () => {
    put("content/mr/img/photo.jpg", "a pump")
    expect report_of("--repoint --link-identical") == """
      hi: 1 of 1 translated
        identical to en, so linked: 1
      mr: 0 of 1 translated
        a.html: missing; using hi, repointed

      """
    expect read_file("site/live/mr/a.html") == "hi{figure_of("../hi/img/photo.jpg")}"
    expect listing("site/live/hi/img") == ["photo.jpg: a well"]

    remove_file("portal/content/mr/img/photo.jpg")
    build_site("--repoint --link-identical")
    expect listing("site/live/hi/img") == ["photo.jpg -> ../../en/img/photo.jpg"]
  })
}

// Every link, and every address that goes through a language's folder, leads to a real file.
fn check_nothing_leads_to_a_link() {
  real = real_files("site/live")
  for line in listing("site/live") {
    if line.cut_text(" -> ").1 is some(target) { expect real.has(target.replace("../", "")) }
    for image in line.split_text("<img src=").list()[1..] {
      address = image.cut('>').0.replace("../", "")
      if Code.from_name(address.cut('/').0) is not none { expect real.has(address) }
    }
  }
}

test "every address gives the same bytes with --link-identical, and none by way of two links" (
  figures: [Pictures; 3],
  changes: List<Change>,
  marathi_lacks: List<Name>,
  repoint: Bool,
) with scenarios {
  set_time_limit(180s)

  // Everyone starts with the same files, and Marathi has to borrow some of Hindi's.
  var sample = Sample.new(figures)
  for code in [Code.en, :hi, :mr] {
    for name in Name.all {
      sample.apply(:save(code, name, Work { ..sample.files[(code, name)], wording: :common }))
    }
  }

  for name in marathi_lacks { sample.apply(:remove(:mr, name)) }
  for change in changes { sample.apply(change) }

  with_sample(sample, () => {
    if run(Flags { repoint }.options()).exit_code != 0 {
      expect not sample.has_whole_source()
      return
    }

    without = served()
    check_run(sample, Flags { repoint, link_identical: true })
    expect served() == without
    check_nothing_leads_to_a_link()
  })
}
