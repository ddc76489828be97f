// A file with no bytes doesn't pass for a translation.
import system
import server/scenarios
import /src/model { Change, Code, Name, Pictures, Sample, Work }
import ./helpers/generated { Flags, check_run, with_sample }
import ./helpers/machine { build_site, listing, report_of, run, served }
import ./helpers/portals { figure_of, put, put_revisions, with_languages, with_two_pages }

test "an empty page is neither published nor lent" with scenarios {
  with_languages(`{"hi": ["mr"], "mr": [], "ta": ["hi", "mr"]}`, () => {
    for language in ["en", "hi", "mr"] {
      put("content/{language}/a.html", if language == "hi" { "" } else { language })
      put_revisions(language, ["a.html,1"])
    }

    expect report_of() == """
      hi: 0 of 1 translated
        a.html: empty; using mr
      mr: 1 of 1 translated
      ta: 0 of 1 translated
        a.html: missing; using mr

      """

    for language in ["hi", "ta"] {
      expect listing(system.any_path("site/live/{language}")) == ["a.html -> ../mr/a.html"]
    }
  })
}

test "a live page that's emptied gives way, unless the source's is emptied too" with scenarios {
  with_two_pages(() => {
    build_site()
    put("content/hi/index.html", "")
    is_source_emptied = each(false, true)
    if is_source_emptied { put("content/en/index.html", "") }
    build_site()
    expect listing("site/live/hi").first()
      == if is_source_emptied { "index.html: " } else { "index.html -> ../en/index.html" }
  })
}

test "an empty picture or form isn't published, but an empty style sheet is" with scenarios {
  with_languages(`{"hi": []}`, () => {
    for language in ["en", "hi"] {
      put("content/{language}/a.html", figure_of("m.png"))
      put("content/{language}/c.html", "")
    }

    for path in ["m.png", "b.html", "form.pdf", "style.css"] {
      put("content/en/{path}", "en")
      put("content/hi/{path}", "")
    }

    put_revisions("en", ["a.html,1", "b.html,2", "c.html,1", "form.pdf,1"])
    put_revisions("hi", ["a.html,1", "b.html,1", "c.html,1", "form.pdf,1"])
    expect report_of("--repoint") == """
      hi: 1 of 4 translated
        a.html: its picture m.png is empty; using en
        b.html: outdated (from revision 1, now 2); using en
        form.pdf: empty; using en

      """

    expect listing("site/live/hi") == [
      "a.html -> ../en/a.html",
      "b.html -> ../en/b.html",
      "c.html: ",
      "form.pdf -> ../en/form.pdf",
      "m.png -> ../en/m.png",
      "style.css: ",
    ]
  })
}

test "whichever files are empty, no page, captioned picture or form is, unless the source's is" (
  figures: [Pictures; 3],
  emptied: List<(Code, Name)>,
  changes: List<Change>,
  flags: Flags,
) with scenarios {
  set_time_limit(180s)
  var sample = Sample.new(figures)
  for change in changes { sample.apply(change) }
  for (code, name) in emptied { sample.apply(:save(code, name, Work { wording: :empty })) }
  with_sample(sample, () => {
    if run(flags.options()).exit_code == 0 {
      site = served()
      for reader in Code.all {
        for name in sample.names_in(:en).filter(name => name.has_revision) {
          text = site["{reader.name}/{name.path}"]
          expect text != "" or sample.is_empty(:en, name)

          // An address that's repointed starts with a language's code.
          for image in (text.cut_text("<figure>").1 else "").split_text("<img src=").list()[1..] {
            address = image.cut('>').0.replace("../", "")
            picture = site.get(address) else site["{reader.name}/{address}"]
            original = Name.all.first_where(other => address.ends_with(other.path))
            expect picture != "" or (original is some(other) and sample.is_empty(:en, other))
          }
        }
      }
    }

    check_run(sample, flags)
  })
}
