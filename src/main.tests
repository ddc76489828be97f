// These tests run the real main on a simulated machine.
import file_details
import system
import server/scenarios { CommandResult, read_file, remove_file, run_command, write_file }
import ./model { Change, Code, Name, Picture, Pictures, Row, Sample, Work }
import ./scenes/helpers/generated {
  Flags, check_run, contents_of, not_published, served_to, with_sample,
}
import ./scenes/helpers/machine { build_site, listing, on_disk, report_of, run, served, stat_of }
import ./scenes/helpers/portals {
  figure_of, put, put_languages, put_revisions, with_helpline, with_languages, with_two_pages,
}

// Starts a machine that has the program, and nothing on its disk.
pub fn with_machine(scene: fn()) { scenarios.run(main, autostart: false, scene) }

test "a live page that's emptied gives way, unless the source's is emptied too" with scenarios {
  with_two_pages(() => {
    build_site()
    put("content/hi/index.html", "")
    is_source_emptied = each(false, true)
    if is_source_emptied { put("content/en/index.html", "") }
    build_site()
    expect listing("site/live/hi").first()
      == if is_source_emptied { "index.html: " } else { "index.html -> ../en/index.html" }
  })
}

test "someone else's folder is left alone" with scenarios {
  with_two_pages(() => {
    write_file("site/live/notes.txt", "mine")
    expect run() == CommandResult {
      exit_code: 2,
      stderr: "fill-translations: site has other files in it: name an empty folder\n",
    }

    expect listing("site") == ["live/notes.txt: mine"]
  })
}

test "the two folders can't overlap" with scenarios {
  with_two_pages(() => {
    expect run_command("portal {each("portal", "portal/content/en/out", ".")}") == CommandResult {
      exit_code: 2,
      stderr: "fill-translations: neither PORTAL nor SITE may be inside the other\n",
    }
  })
}

test "the report says what each language lacks" with scenarios {
  with_two_pages(() => {
    put("content/ta/.draft.html", "")
    expect report_of() == """
      hi: 2 of 2 translated
      mr: 0 of 2 translated
        index.html: outdated (from revision 1, now 2); using hi
        tax/pan.html: missing; using hi
      ta: 0 of 2 translated
        index.html: missing; using en
        tax/pan.html: missing; using en
      ignored: content/ta/.draft.html (hidden, or not a plain file)

      """
  })
}

test "mistakes in the portal are listed, and the site stays as it was" with scenarios {
  with_two_pages(() => {
    build_site()
    remove_file("portal/content/en/index.html")
    remove_file("portal/content/en/tax/map.png")
    expect run() == CommandResult {
      exit_code: 1,
      stderr: """
        fill-translations: content/en/tax/pan.html: its picture tax/map.png is missing
        fill-translations: revisions/en.csv: index.html isn't a file in content/en

        """,
    }

    expect read_file("site/live/en/index.html") == "en home"
  })
}

test "a portal that isn't there is reported" with scenarios {
  with_two_pages(() => {
    expect run_command("nowhere site") == CommandResult {
      exit_code: 3,
      stderr: "fill-translations: nowhere: no such file or folder\n",
    }

    expect stat_of("site") is none
  })
}

test "a picture may be addressed by its language's folder" with scenarios {
  with_languages(`{"hi": ["mr"], "mr": ["hi"]}`, () => {
    for language in ["en", "hi"] {
      put("content/{language}/a.html", figure_of("/{language}/m.png"))
      put("content/{language}/m.png", language)
      put_revisions(language, ["a.html,1"])
    }

    expect report_of()
      == "hi: 1 of 1 translated\nmr: 0 of 1 translated\n  a.html: missing; using hi\n"

    expect listing("site/live/mr") == ["a.html -> ../hi/a.html", "m.png -> ../hi/m.png"]
  })
}

test "an address may climb back into its own language, but not into another" with scenarios {
  with_languages(`{"hi": ["mr"], "mr": ["hi"], "gu": ["mr", "hi"]}`, () => {
    put("content/en/tax/a.html", figure_of("../../en/img/m.png"))
    put("content/hi/tax/a.html", figure_of("../../hi/img/m.png"))
    put("content/mr/tax/a.html", figure_of("/en/img/m.png"))
    put("content/gu/tax/a.html", `<img src="/gu/img/m.png">`)
    for language in ["en", "hi", "mr"] { put("content/{language}/img/m.png", language) }
    for language in ["en", "hi", "mr", "gu"] { put_revisions(language, ["tax/a.html,1"]) }
    expect report_of() == """
      hi: 1 of 1 translated
      mr: 0 of 1 translated
        tax/a.html: its picture en/img/m.png is missing; using hi
      gu: 0 of 1 translated
        tax/a.html: its picture img/m.png is missing; using hi

      """
  })
}

test "a language's code has to be a whole name, and may be in the base element" with scenarios {
  with_languages(`{"hi": ["mr"], "mr": ["hi"]}`, () => {
    put("content/en/a.html", figure_of("/m.png"))
    put("content/en/m.png", "en")
    put("content/hi/a.html", figure_of("/history/m.png"))
    put("content/hi/history/m.png", "hi")
    put("content/mr/a.html", `<base href="/mr/">` + figure_of("m.png"))
    put("content/mr/m.png", "mr")
    for language in ["en", "hi", "mr"] { put_revisions(language, ["a.html,1"]) }
    expect report_of() == "hi: 1 of 1 translated\nmr: 1 of 1 translated\n"
  })
}

// Hindi's current a.html shows its own picture outside a figure, and `captioner` captions it.
fn check_own_picture_is_published(captioner: Str, report: Str) {
  put("content/en/a.html", "en")
  put("content/hi/a.html", `<img src="own.png">`)
  put("content/hi/{captioner}", figure_of("own.png"))
  put("content/hi/own.png", "hi")
  expect report_of() == report
  expect listing("site/live/hi").has("own.png: hi")
  expect listing("site/live/mr").has("own.png -> ../hi/own.png")
}

test "a current page keeps a picture that only an outdated page captions" with scenarios {
  with_languages(`{"hi": ["mr"], "mr": ["hi"]}`, () => {
    put("content/en/b.html", "en")
    put_revisions("en", ["a.html,1", "b.html,2"])
    put_revisions("hi", ["a.html,1", "b.html,1"])
    check_own_picture_is_published(
      "b.html",
      """
        hi: 1 of 2 translated
          b.html: outdated (from revision 1, now 2); using en
        mr: 0 of 2 translated
          a.html: missing; using hi
          b.html: missing; using en

        """,
    )
  })
}

test "a current page keeps a picture that only a dropped page captions" with scenarios {
  with_languages(`{"hi": ["mr"], "mr": ["hi"]}`, () => {
    put_revisions("en", ["a.html,1"])
    put_revisions("hi", ["a.html,1", "gone.html,1", "own.png,1"])
    check_own_picture_is_published(
      "gone.html",
      """
        hi: 1 of 1 translated
          gone.html: not in the source, so not published
        mr: 0 of 1 translated
          a.html: missing; using hi

        """,
    )
  })
}

// What becomes of a page after Hindi has translated it.
type Fate = current | outdated | dropped

test "wherever a Hindi page is published, so are the pictures that Hindi added to it" (
  pages: [(Fate, Pictures, Bool); 3],
  marathi_has: Pictures,
) with scenarios {
  set_time_limit(180s)
  var sample = Sample.new([[], [], []])
  for name in Name.all { sample.apply(:remove(:mr, name)) }
  for picture in marathi_has { sample.apply(:save(:mr, picture.file, Work {})) }
  for picture in Picture.all { sample.apply(:remove(:en, picture.file)) }
  for at, (fate, pictures, has_figure) in pages {
    sample.apply(:save(:hi, Name.all[at], Work { pictures, has_figure }))
    match fate {
      :current => {}
      :outdated => sample.apply(:revise(Name.all[at]))
      :dropped => sample.apply(:remove(:en, Name.all[at]))
    }
  }

  with_sample(sample, () => {
    _ = run()
    for reader in Code.all {
      sent = Map.of(Name.all, name => (name, served_to(reader, name)))
      expect not sample.has_whole_source()
        or sample.names_in(:en).all(name => sent[name] is not none)
      for page in sample.names_in(:hi)
          .filter(name => sent[name] == contents_of(sample, :hi, name)) {
        for picture in sample.shown(:hi, page) {
          if sample.in_any_figure(:hi, picture) {
            expect sent[picture] == contents_of(sample, :hi, picture)
          } else {
            expect sent[picture] is not none or picture.has_revision  // It may be withdrawn.
          }
        }
      }
    }

    check_run(sample)
  })
}

// Hindi's form was made from the source's of 2019.
fn with_old_form(scene: fn()) {
  with_languages(`{"hi": []}`, () => {
    put("content/en/a.html", "en")
    put("content/en/form.pdf", "new")
    put("content/en/logo.png", "en")
    put("content/hi/a.html", "hi")
    put("content/hi/form.pdf", "old")
    put_revisions("hi", ["a.html,1", "form.pdf,2019"])
    scene()
  })
}

test "a source file with a blank revision stops the run" with scenarios {
  with_old_form(() => {
    put_revisions("en", ["a.html,1", "form.pdf,2027"])
    build_site()
    before = listing("site")
    put_revisions("en", ["a.html,1", "form.pdf,"])
    expect run() == CommandResult {
      exit_code: 1,
      stderr: "fill-translations: revisions/en.csv: form.pdf has no revision\n",
    }

    expect listing("site") == before
  })
}

test "a blank row is passed over if its file has another, or isn't there" with scenarios {
  with_old_form(() => {
    put_revisions("en", ["a.html,1", "form.pdf,", "form.pdf,2027", "later.html,", ","])
    expect report_of()
      == "hi: 1 of 2 translated\n  form.pdf: outdated (from revision 2019, now 2027); using en\n"
  })
}

test "backups and unlisted languages are reported, and not published" with scenarios {
  with_languages(`{"hi": ["mr"], "mr": ["hi"], "ta": []}`, () => {
    for language in ["en", "hi", "Ta"] {
      put("content/{language}/a.html", language)
      put_revisions(language, ["a.html,2"])
    }

    for path in ["en/a.html.orig", "hi/a.html~", "mr/old.bak/a.html"] {
      put("content/{path}", "old")
    }

    for path in ["hi/bakery.png", "kok/a.html", ".git/HEAD", "notes.txt"] {
      put("content/{path}", "x")
    }

    expect report_of() == """
      hi: 1 of 1 translated
      mr: 0 of 1 translated
        a.html: missing; using hi
      ta: 0 of 1 translated
        a.html: missing; using en
      ignored: content/en/a.html.orig (a backup)
      ignored: content/hi/a.html~ (a backup)
      ignored: content/mr/old.bak (a backup)
      ignored: content/Ta (not a listed language)
      ignored: content/kok (not a listed language)

      """

    expect listing("site/live") == [
      "en/a.html: en",
      "hi/a.html: hi",
      "hi/bakery.png: x",
      "mr/a.html -> ../hi/a.html",
      "mr/bakery.png -> ../hi/bakery.png",
      "ta/a.html -> ../en/a.html",
    ]
  })
}

const hidden = "hidden, or not a plain file"

// Names in a language's folder, each with the reason that the report should give for ignoring it.
table Extra | text: Str  | reason: Str? {
  tilde     | "a.html~"  | "a backup"
  bak       | "x.bak"    | "a backup"
  orig      | "x.y.orig" | "a backup"
  bare      | "~"        | "a backup"
  dotted    | ".x"       | hidden
  both      | ".x.bak"   | hidden
  capitals  | "x.BAK"    | none
  no_dot    | "xorig"    | none
  inner     | "x.bak.js" | none
  leading   | "~x"       | none
}

// Folders in content/ that are no listed language's. They're in byte order.
table Unlisted | text: Str {
  capital      | "Hi"
  hindi_copy   | "hi (copy)"
  backup       | "hi.bak"
  konkani      | "kok"
  konkani_copy | "kok (copy)"
  not_utf8     | "\u{10fe80}"
  devanagari   | "हिन्दी"
}

test "whatever else content holds is either published or reported, as its name says" (
  extras: List<(Extra?, Extra)>,
  is_in_source: Bool,
  unlisted: List<Unlisted>,
) with scenarios {
  set_time_limit(180s)
  with_languages(`{"hi": []}`, () => {
    put("content/en/a.html", "en")
    put_revisions("en", ["a.html,1"])

    language = if is_in_source { "en" } else { "hi" }
    var published = Set<Text>(), ignored = Set<Text>()
    for (folder, file) in extras {
      parent = "{language}/{if folder is some(named) { "in/{named.text}" } else { "top" }}"
      put("content/{parent}/{file.text}", "extra")
      if folder is some(named) and named.reason is some(reason) {
        ignored.add("ignored: content/{parent} ({reason})")
      } else if file.reason is some(reason) {
        ignored.add("ignored: content/{parent}/{file.text} ({reason})")
      } else {
        published.add("{parent}/{file.text}: extra")
      }
    }

    folders = Unlisted.all.filter(folder => unlisted.has(folder))
    for folder in folders {
      put("content/{folder.text}/a.html", "extra")
      on_disk(() => file_details.chmod("portal/content/{folder.text}", 0))
    }

    outcome = run()
    expect outcome.exit_code == 0
    expect Set.of(listing("site/live").filter(line => line.ends_with(": extra"))) == published
    lines =
      outcome.stdout.lines().filter(line => line.starts_with("ignored: ")).map(line => copy line)
    expect lines.size == ignored.size + folders.size and Set.of(lines[..ignored.size]) == ignored
    ending = folders.map(folder => "ignored: content/{folder.text} (not a listed language)\n")
    expect outcome.stdout.ends_with(ending.join("").replace(Unlisted.not_utf8.text, "\u{fffd}"))
  })
}

test "the help explains --repoint" with scenarios {
  with_helpline(() => {
    help = run_command("--help").stdout
    expect help.contains("--repoint") and help.contains("shares a picture")
  })
}

test "the help explains --link-identical" with scenarios {
  with_helpline(() => {
    help = run_command("--help").stdout
    expect help.contains("--link-identical") and help.contains("an identical copy")
  })
}

test "a withdrawn form doesn't stay up as another language's draft" with scenarios {
  with_languages(`{"hi": ["mr"], "mr": []}`, () => {
    for language in ["en", "hi", "mr"] { put("content/{language}/a.html", language) }
    put("content/hi/form.pdf", "hi form")
    put("content/mr/form.pdf", "mr draft")
    put("content/mr/font.woff2", "font")
    for language in ["en", "mr"] { put_revisions(language, ["a.html,1"]) }
    put_revisions("hi", ["a.html,1", "form.pdf,2"])
    expect report_of() == """
      hi: 1 of 1 translated
        form.pdf: {not_published}
      mr: 1 of 1 translated
        form.pdf: {not_published}

      """

    expect listing("site/live/hi") == ["a.html: hi", "font.woff2 -> ../mr/font.woff2"]
    expect listing("site/live/mr") == ["a.html: mr", "font.woff2: font"]
  })
}

test "a blank row withdraws a file, and a borrowed picture doesn't hide one" with scenarios {
  with_languages(`{"hi": ["mr"], "mr": [], "ta": []}`, () => {
    for path in ["en/a.html", "hi/chart.png", "mr/chart.png", "ta/a.html"] {
      put("content/{path}", path[..2])
    }

    put("content/mr/a.html", figure_of("chart.png"))
    for language in ["mr", "ta"] { put("content/{language}/form.pdf", "{language} draft") }
    for language in ["en", "ta"] { put_revisions(language, ["a.html,1"]) }
    put_revisions("hi", ["chart.png,1"])
    put_revisions("mr", ["a.html,1", "form.pdf,"])
    expect report_of() == """
      hi: 0 of 1 translated
        a.html: missing; using mr
        chart.png: {not_published}
      mr: 1 of 1 translated
        form.pdf: {not_published}
      ta: 1 of 1 translated
        form.pdf: {not_published}

      """

    expect listing("site/live/hi") == ["a.html -> ../mr/a.html", "chart.png -> ../mr/chart.png"]
    expect listing("site/live/ta") == ["a.html: ta"]
  })
}

// What a language has of a file that the source lacks.
data Holding { has_copy: Bool, row: Row, has_page: Bool, page_captions_it: Bool }

test "a file that the source lacks is served as an addition or a page's picture, or reported" (
  holdings: [Holding; 3],
  flags: Flags,
) with scenarios {
  set_time_limit(180s)
  translations = [Code.hi, :mr, :ta]
  var sample = Sample.new([[], [], []])
  for code in Code.all { sample.apply(:remove(code, :x)) }
  for at, holding in holdings {
    code = translations[at]
    sample.apply(:save(code, :a, Work {
      pictures: if holding.page_captions_it { [:x] } else { [] },
    }))

    if not holding.has_page { sample.apply(:remove(code, :a)) }
    if holding.has_copy { sample.apply(:save(code, :x, Work {})) }
    sample.apply(:record(code, :x, holding.row))
  }

  with_sample(sample, () => {
    report = run(flags.options()).stdout
    is_named = holdings.any(holding => holding.row is not :absent)
    var left_out = 0
    for at, reader in translations {
      (file, page) = (served_to(reader, :x), served_to(reader, :a) else panic("a page is lost"))
      if file is some(text) and is_named {
        expect page.starts_with(text[..2]) and page.contains("x.png")  // They start with a code.
      }

      if holdings[at].has_copy and file != contents_of(sample, reader, :x) { left_out += 1 }
    }

    expect report.count("x.png: {not_published}") == left_out and (is_named or left_out == 0)
    check_run(sample, flags)
  })
}

test "an empty page is neither published nor lent" with scenarios {
  with_languages(`{"hi": ["mr"], "mr": [], "ta": ["hi", "mr"]}`, () => {
    for language in ["en", "hi", "mr"] {
      put("content/{language}/a.html", if language == "hi" { "" } else { language })
      put_revisions(language, ["a.html,1"])
    }

    expect report_of() == """
      hi: 0 of 1 translated
        a.html: empty; using mr
      mr: 1 of 1 translated
      ta: 0 of 1 translated
        a.html: missing; using mr

      """

    for language in ["hi", "ta"] {
      expect listing(system.any_path("site/live/{language}")) == ["a.html -> ../mr/a.html"]
    }
  })
}

test "nor is an empty picture or form, but an empty style sheet is" with scenarios {
  with_languages(`{"hi": []}`, () => {
    for language in ["en", "hi"] {
      put("content/{language}/a.html", figure_of("m.png"))
      put("content/{language}/c.html", "")
    }

    for path in ["m.png", "b.html", "form.pdf", "style.css"] {
      put("content/en/{path}", "en")
      put("content/hi/{path}", "")
    }

    put_revisions("en", ["a.html,1", "b.html,2", "c.html,1", "form.pdf,1"])
    put_revisions("hi", ["a.html,1", "b.html,1", "c.html,1", "form.pdf,1"])
    expect report_of("--repoint") == """
      hi: 1 of 4 translated
        a.html: its picture m.png is empty; using en
        b.html: outdated (from revision 1, now 2); using en
        form.pdf: empty; using en

      """

    expect listing("site/live/hi") == [
      "a.html -> ../en/a.html",
      "b.html -> ../en/b.html",
      "c.html: ",
      "form.pdf -> ../en/form.pdf",
      "m.png -> ../en/m.png",
      "style.css: ",
    ]
  })
}

test "whichever files are empty, no page, captioned picture or form is, unless the source's is" (
  figures: [Pictures; 3],
  emptied: List<(Code, Name)>,
  changes: List<Change>,
  flags: Flags,
) with scenarios {
  set_time_limit(180s)
  var sample = Sample.new(figures)
  for change in changes { sample.apply(change) }
  for (code, name) in emptied { sample.apply(:save(code, name, Work { wording: :empty })) }
  with_sample(sample, () => {
    if run(flags.options()).exit_code == 0 {
      site = served()
      for reader in Code.all {
        for name in sample.names_in(:en).filter(name => name.has_revision) {
          text = site["{reader.name}/{name.path}"]
          expect text != "" or sample.is_empty(:en, name)

          // An address that's repointed starts with a language's code.
          for image in (text.cut_text("<figure>").1 else "").split_text("<img src=").list()[1..] {
            address = image.cut('>').0.replace("../", "")
            picture = site.get(address) else site["{reader.name}/{address}"]
            original = Name.all.first_where(other => address.ends_with(other.path))
            expect picture != "" or (original is some(other) and sample.is_empty(:en, other))
          }
        }
      }
    }

    check_run(sample, flags)
  })
}

test "a form is counted in each tree where no published page captions it" with scenarios {
  with_languages(`{"hi": [], "mr": [], "gu": [], "ta": []}`, () => {
    for language in ["en", "mr"] {
      put("content/{language}/a.html", `<figure><embed src="form.pdf"></figure>`)
      put_revisions(language, ["a.html,1", "form.pdf,2"])
    }

    for language in ["hi", "gu"] {
      put("content/{language}/a.html", `<a href="form.pdf">Form</a>`)
    }

    for language in ["en", "hi", "mr"] { put("content/{language}/form.pdf", language) }
    put_revisions("hi", ["a.html,1", "form.pdf,1"])
    put_revisions("gu", ["a.html,1"])
    expect report_of() == """
      hi: 1 of 2 translated
        form.pdf: outdated (from revision 1, now 2); using en
      mr: 1 of 1 translated
      gu: 1 of 2 translated
        form.pdf: missing; using en
      ta: 0 of 1 translated
        a.html: missing; using en

      """

    put_languages(`{"hi": [], "mr": [], "gu": [], "ta": ["hi"]}`)
    put_revisions("hi", ["a.html,1", "form.pdf,2"])
    expect report_of("--repoint") == """
      hi: 2 of 2 translated
      mr: 1 of 1 translated
      gu: 1 of 2 translated
        form.pdf: missing; using en
      ta: 0 of 2 translated
        a.html: missing; using hi
        form.pdf: missing; using hi

      """
  })
}

test "a language is reported as complete just if it borrows nothing that the source lists" (
  figures: [Pictures; 3],
  hindi_figures: [Pictures; 3],
  changes: List<Change>,
  hindi_lacks: List<Picture>,
  repoint: Bool,
) with scenarios {
  set_time_limit(180s)
  var sample = Sample.new(figures)
  for at, pictures in hindi_figures { sample.apply(:save(:hi, Name.all[at], Work { pictures })) }
  for change in changes { sample.apply(change) }
  for picture in hindi_lacks { sample.apply(:remove(:hi, picture.file)) }
  with_sample(sample, () => {
    report = run(Flags { repoint }.options()).stdout
    site = listing("site/live")
    listed = sample.names_in(:en).filter(name => name.has_revision)
    for heading in report.lines().filter(line => line.ends_with(" translated")) {
      [label, done, _, total, _] = heading.words().list() else panic("a heading has five words")
      code = label.trim_suffix(":")
      has_its_own = listed.all(name => {
        site.any(line => {
          line == "{code}/{name.path}: "
            or line.starts_with("{code}/{name.path}: {code} ")
            or line.starts_with("{code}/{name.path}: the same")
        })
      })

      expect (done == total) == has_its_own
    }

    check_run(sample, Flags { repoint })
  })
}

test "a folder's address is a page in an object or embed, but not in an img" with scenarios {
  with_languages(`{"hi": []}`, () => {
    put("content/en/a.html", `<figure><object type="text/html" data="map/"></object></figure>`)
    put("content/en/map/index.html", "en")
    put(
      "content/hi/a.html",
      `<figure><embed src="map"><embed src="/hi/"><object data="later/"></object></figure>`,
    )
    put_revisions("en", ["a.html,1", "map/index.html,1"])
    put_revisions("hi", ["a.html,1"])
    expect report_of() == "hi: 1 of 2 translated\n  map/index.html: missing; using en\n"

    put("content/en/a.html", figure_of("map/"))
    expect run() == CommandResult {
      exit_code: 1,
      stderr: "fill-translations: content/en/a.html: its picture map/ is missing\n",
    }
  })
}
