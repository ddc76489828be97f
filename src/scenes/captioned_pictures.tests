// Which pictures a page captions, and that they go where it goes.
import server/scenarios { CommandResult }
import /src/model { Code, Name, Picture, Pictures, Sample, Work }
import ./helpers/generated { check_run, contents_of, served_to, with_sample }
import ./helpers/machine { listing, report_of, run }
import ./helpers/portals { figure_of, put, put_revisions, with_languages }

test "a picture may be addressed by its language's folder" with scenarios {
  with_languages(`{"hi": ["mr"], "mr": ["hi"]}`, () => {
    for language in ["en", "hi"] {
      put("content/{language}/a.html", figure_of("/{language}/m.png"))
      put("content/{language}/m.png", language)
      put_revisions(language, ["a.html,1"])
    }

    expect report_of()
      == "hi: 1 of 1 translated\nmr: 0 of 1 translated\n  a.html: missing; using hi\n"

    expect listing("site/live/mr") == ["a.html -> ../hi/a.html", "m.png -> ../hi/m.png"]
  })
}

test "an address may climb back into its own language, but not into another" with scenarios {
  with_languages(`{"hi": ["mr"], "mr": ["hi"], "gu": ["mr", "hi"]}`, () => {
    put("content/en/tax/a.html", figure_of("../../en/img/m.png"))
    put("content/hi/tax/a.html", figure_of("../../hi/img/m.png"))
    put("content/mr/tax/a.html", figure_of("/en/img/m.png"))
    put("content/gu/tax/a.html", `<img src="/gu/img/m.png">`)
    for language in ["en", "hi", "mr"] { put("content/{language}/img/m.png", language) }
    for language in ["en", "hi", "mr", "gu"] { put_revisions(language, ["tax/a.html,1"]) }
    expect report_of() == """
      hi: 1 of 1 translated
      mr: 0 of 1 translated
        tax/a.html: its picture en/img/m.png is missing; using hi
      gu: 0 of 1 translated
        tax/a.html: its picture img/m.png is missing; using hi

      """
  })
}

test "a language's code has to be a whole name, and may be in the base element" with scenarios {
  with_languages(`{"hi": ["mr"], "mr": ["hi"]}`, () => {
    put("content/en/a.html", figure_of("/m.png"))
    put("content/en/m.png", "en")
    put("content/hi/a.html", figure_of("/history/m.png"))
    put("content/hi/history/m.png", "hi")
    put("content/mr/a.html", `<base href="/mr/">` + figure_of("m.png"))
    put("content/mr/m.png", "mr")
    for language in ["en", "hi", "mr"] { put_revisions(language, ["a.html,1"]) }
    expect report_of() == "hi: 1 of 1 translated\nmr: 1 of 1 translated\n"
  })
}

test "a folder's address is a page in an object or embed, but not in an img" with scenarios {
  with_languages(`{"hi": []}`, () => {
    put("content/en/a.html", `<figure><object type="text/html" data="map/"></object></figure>`)
    put("content/en/map/index.html", "en")
    put(
      "content/hi/a.html",
      `<figure><embed src="map"><embed src="/hi/"><object data="later/"></object></figure>`,
    )
    put_revisions("en", ["a.html,1", "map/index.html,1"])
    put_revisions("hi", ["a.html,1"])
    expect report_of() == "hi: 1 of 2 translated\n  map/index.html: missing; using en\n"

    put("content/en/a.html", figure_of("map/"))
    expect run() == CommandResult {
      exit_code: 1,
      stderr: "fill-translations: content/en/a.html: its picture map/ is missing\n",
    }
  })
}

test "a figure may embed a page that isn't there, but not such a picture" with scenarios {
  with_languages(`{"hi": []}`, () => {
    for page in ["a", "b", "c"] { put("content/en/{page}.html", "en {page}") }
    put("content/en/map", "en map")
    put("content/hi/map/.keep", "")

    frames = `<iframe src="service"></iframe><iframe src="later.html"></iframe>`
    others = `<object data="later.html"></object><img src="later.htm">`
    put("content/hi/a.html", "<figure>{frames}{others}</figure>")
    put("content/hi/b.html", `<figure><iframe src="chart.svg"></iframe></figure>`)
    put("content/hi/c.html", `<figure><object data="map"></object></figure>`)
    for language in ["en", "hi"] {
      put_revisions(language, ["a.html,1", "b.html,1", "c.html,1"])
    }

    expect report_of() == """
      hi: 1 of 3 translated
        b.html: its picture chart.svg is missing; using en
        c.html: its picture map is missing; using en
      ignored: content/hi/map/.keep (hidden, or not a plain file)

      """
  })
}

// Hindi's current a.html shows its own picture outside a figure, and `captioner` captions it.
fn check_own_picture_is_published(captioner: Str, report: Str) {
  put("content/en/a.html", "en")
  put("content/hi/a.html", `<img src="own.png">`)
  put("content/hi/{captioner}", figure_of("own.png"))
  put("content/hi/own.png", "hi")
  expect report_of() == report
  expect listing("site/live/hi").has("own.png: hi")
  expect listing("site/live/mr").has("own.png -> ../hi/own.png")
}

test "a current page keeps a picture that only an outdated page captions" with scenarios {
  with_languages(`{"hi": ["mr"], "mr": ["hi"]}`, () => {
    put("content/en/b.html", "en")
    put_revisions("en", ["a.html,1", "b.html,2"])
    put_revisions("hi", ["a.html,1", "b.html,1"])
    check_own_picture_is_published(
      "b.html",
      """
        hi: 1 of 2 translated
          b.html: outdated (from revision 1, now 2); using en
        mr: 0 of 2 translated
          a.html: missing; using hi
          b.html: missing; using en

        """,
    )
  })
}

test "a current page keeps a picture that only a withdrawn page captions" with scenarios {
  with_languages(`{"hi": ["mr"], "mr": ["hi"]}`, () => {
    put_revisions("en", ["a.html,1"])
    put_revisions("hi", ["a.html,1", "gone.html,1", "own.png,1"])
    check_own_picture_is_published(
      "gone.html",
      """
        hi: 1 of 1 translated
          gone.html: not in the source, so not published
        mr: 0 of 1 translated
          a.html: missing; using hi

        """,
    )
  })
}

// What becomes of a page after Hindi has translated it.
type Fate = current | outdated | withdrawn

test "wherever a Hindi page is published, so are the pictures that Hindi added to it" (
  pages: [(Fate, Pictures, Bool); 3],
  marathi_has: Pictures,
) with scenarios {
  set_time_limit(180s)
  var sample = Sample.new([[], [], []])
  for name in Name.all { sample.apply(:remove(:mr, name)) }
  for picture in marathi_has { sample.apply(:save(:mr, picture.file, Work {})) }
  for picture in Picture.all { sample.apply(:remove(:en, picture.file)) }
  for at, (fate, pictures, has_figure) in pages {
    sample.apply(:save(:hi, Name.all[at], Work { pictures, has_figure }))
    match fate {
      :current => {}
      :outdated => sample.apply(:revise(Name.all[at]))
      :withdrawn => sample.apply(:remove(:en, Name.all[at]))
    }
  }

  with_sample(sample, () => {
    _ = run()
    for reader in Code.all {
      sent = Map.of(Name.all, name => (name, served_to(reader, name)))
      expect not sample.has_whole_source()
        or sample.names_in(:en).all(name => sent[name] is not none)
      for page in sample.names_in(:hi)
          .filter(name => sent[name] == contents_of(sample, :hi, name)) {
        for picture in sample.shown(:hi, page) {
          if sample.in_any_figure(:hi, picture) {
            expect sent[picture] == contents_of(sample, :hi, picture)
          } else {
            expect sent[picture] is not none or picture.has_revision  // It may be withdrawn.
          }
        }
      }
    }

    check_run(sample)
  })
}
