// Runs with --repoint.
import server/scenarios { CommandResult, read_file, remove_file, write_file }
import ./helpers/machine { build_site, listing, report_of, run, site_names, stat_of }
import ./helpers/portals {
  figure_of, put, put_languages, put_revisions, with_helpline, with_languages,
}

const all_in_english: List<Text> = [
  "a.html -> ../en/a.html",
  "b.html -> ../en/b.html",
  "h.png -> ../en/h.png",
]

test "with --repoint, no translation waits for a shared picture" with scenarios {
  with_helpline(() => {
    expect report_of("--repoint") == """
      hi: 1 of 2 translated
        b.html: missing; using en, repointed
      mr: 0 of 2 translated
        a.html: missing; using hi
        b.html: missing; using en, repointed
      ta: 0 of 2 translated
        a.html: missing; using en
        b.html: missing; using en

      """

    copied = "b.html: en b{figure_of("../en/h.png")}"
    expect listing("site/live/hi") == ["a.html: hi a{figure_of("h.png")}", copied, "h.png: hi"]
    expect listing("site/live/mr") == ["a.html -> ../hi/a.html", copied, "h.png -> ../hi/h.png"]
    expect listing("site/live/ta") == all_in_english
    expect read_file("site/live/en/b.html") == "en b{figure_of("h.png")}"
  })
}

test "each later run, with the option or without, gives what a first run would" with scenarios {
  with_helpline(() => {
    build_site("--repoint")
    expect report_of() == """
      hi: 0 of 2 translated
        a.html: shares a picture with b.html, and waits for it; using en
        b.html: missing; using en
      mr: 0 of 2 translated
        a.html: missing; using en
        b.html: missing; using en
      ta: 0 of 2 translated
        a.html: missing; using en
        b.html: missing; using en

      """

    expect listing("site/live/hi") == all_in_english

    put("content/mr/b.html", "mr b{figure_of("h.png")}")
    put("content/mr/h.png", "mr")
    put_revisions("mr", ["b.html,1"])
    expect report_of("--repoint") == """
      hi: 1 of 2 translated
        b.html: missing; using mr, repointed
      mr: 1 of 2 translated
        a.html: missing; using hi, repointed
      ta: 0 of 2 translated
        a.html: missing; using en
        b.html: missing; using en

      """

    expect read_file("site/live/hi/b.html") == "mr b{figure_of("../mr/h.png")}"
    expect read_file("site/live/mr/a.html") == "hi a{figure_of("../hi/h.png")}"
  })
}

test "a copy keeps its date until the lender's page is edited" with scenarios {
  with_helpline(() => {
    build_site("--repoint")
    before = stat_of("site/live/hi/b.html")
    build_site("--repoint")
    expect before is not none and stat_of("site/live/hi/b.html") == before

    put("content/en/b.html", "en B{figure_of("h.png")}")
    build_site("--repoint")
    expect read_file("site/live/hi/b.html") == "en B{figure_of("../en/h.png")}"
  })
}

test "a page that can't be copied exactly stops the run, if it needs repointing" with scenarios {
  with_helpline(() => {
    build_site("--repoint")
    before = listing("site")
    wide = concat([[0xff, 0xfe], figure_of("h.png").bytes.flat_map(byte => [byte, 0])])
    write_file("portal/content/en/b.html", wide)
    expect run("--repoint") == CommandResult {
      exit_code: 1,
      stderr: "fill-translations: content/en/b.html can't be repointed: save it as UTF-8\n",
    }

    expect listing("site") == before and site_names() == [".fill-translations", "live"]

    remove_file("portal/content/hi/a.html")
    remove_file("portal/content/hi/h.png")
    build_site("--repoint")
    expect listing("site/live/hi") == all_in_english
  })
}

test "a page is repointed only if one of its addresses has to change" with scenarios {
  with_languages(`{"hi": []}`, () => {
    unchanged =
      `<!-- <img src="../img/h.png"> --><a href="../a.html">a</a><figure><img src="g.png" `
    pages: Map<Text, Text> = Map.of_pairs([
      ("a.html", figure_of("img/h.png")),
      ("b.html", figure_of("/en/img/h.png")),
      ("c.html", `<base href="/en/">` + figure_of("img/h.png")),
      ("d.html", figure_of("../en/img/h.png") + `<img src="img/h.png">`),
      ("e.html", `<img src="img/h.png">`),
      ("f.html", figure_of("/img/h.png")),
      ("tax/g.html", unchanged + `srcset="g.png 1x, ../img/h.png?v=2 2x"></figure>`),
    ])

    for path, page in pages { put("content/en/{path}", page) }
    for path in ["img/h.png", "tax/g.png"] { put("content/en/{path}", "en") }
    put("revisions/en.csv", "path,revision\n{pages.map((path, _) => "{path},1\n").join("")}")
    put("content/hi/a.html", figure_of("img/h.png"))
    put("content/hi/img/h.png", "hi")
    put_revisions("hi", ["a.html,1"])
    expect report_of("--repoint") == """
      hi: 1 of 7 translated
        b.html: missing; using en
        c.html: missing; using en
        d.html: missing; using en, repointed
        e.html: missing; using en
        f.html: missing; using en, repointed
        tax/g.html: missing; using en, repointed

      """

    expect listing("site/live/hi") == [
      "a.html: {figure_of("img/h.png")}",
      "b.html -> ../en/b.html",
      "c.html -> ../en/c.html",
      "d.html: {figure_of("../en/img/h.png")}<img src=\"../en/img/h.png\">",
      "e.html -> ../en/e.html",
      "f.html: {figure_of("../en/img/h.png")}",
      "img/h.png: hi",
      "tax/g.html: {unchanged}srcset=\"g.png 1x, ../../en/img/h.png?v=2 2x\"></figure>",
      "tax/g.png -> ../../en/tax/g.png",
    ]
  })
}

test "each tree repoints the real translation, and never borrows a copy" with scenarios {
  with_languages(`{"hi": ["mr"], "mr": [], "gu": ["mr", "hi"], "pa": ["gu"]}`, () => {
    for page in ["en/a", "en/b", "en/c", "hi/a", "hi/b", "hi/c", "mr/b"] {
      put("content/{page}.html", figure_of("h.png"))
    }

    for language in ["en", "hi", "mr"] { put("content/{language}/h.png", language) }
    put_revisions("en", ["a.html,1", "b.html,1", "c.html,2"])
    put_revisions("hi", ["a.html,1", "b.html,1", "c.html,1"])
    put_revisions("mr", ["b.html,1"])
    expect report_of("--repoint") == """
      hi: 2 of 3 translated
        c.html: outdated (from revision 1, now 2); using en, repointed
      mr: 1 of 3 translated
        a.html: missing; using en, repointed
        c.html: missing; using en, repointed
      gu: 0 of 3 translated
        a.html: missing; using hi, repointed
        b.html: missing; using mr
        c.html: missing; using en, repointed
      pa: 0 of 3 translated
        a.html: missing; using en
        b.html: missing; using en
        c.html: missing; using en

      """

    expect read_file("site/live/gu/a.html") == figure_of("../hi/h.png")
    expect listing("site/live/pa").has("c.html -> ../en/c.html")
  })
}

test "with --repoint, a page still needs its own current pictures" with scenarios {
  with_helpline(() => {
    put_languages(`{"hi": ["mr"], "mr": ["hi"]}`)
    put("content/mr/b.html", figure_of("h.png"))
    put_revisions("en", ["a.html,1", "b.html,1", "h.png,2"])
    put_revisions("hi", ["a.html,1", "h.png,1"])
    put_revisions("mr", ["b.html,1"])
    expect report_of("--repoint") == """
      hi: 0 of 2 translated
        a.html: its picture h.png is outdated (from revision 1, now 2); using en
        b.html: missing; using en
      mr: 0 of 2 translated
        a.html: missing; using en
        b.html: its picture h.png is missing; using en

      """

    remove_file("portal/content/en/h.png")
    outcome = run("--repoint")
    expect outcome.exit_code == 1 and outcome.stdout == ""
    expect outcome.stderr.contains("content/en/a.html: its picture h.png is missing")
  })
}

test "a file that stands alone takes its name, and borrowed pages are repointed" with scenarios {
  with_languages(`{"hi": ["mr"], "mr": []}`, () => {
    put("content/en/a.html", figure_of("x.png"))
    put("content/mr/b.html", `<figure><embed src="form.pdf"></figure>`)
    for path in ["en/b.html", "en/x.png", "en/form.pdf", "hi/x.png", "hi/form.pdf", "mr/form.pdf"] {
      put("content/{path}", path[..2])
    }

    put_revisions("en", ["a.html,1", "b.html,1", "form.pdf,1"])
    put_revisions("hi", ["form.pdf,1"])
    put_revisions("mr", ["b.html,1", "form.pdf,1"])
    expect report_of("--repoint") == """
      hi: 1 of 3 translated
        a.html: missing; using en, repointed
        b.html: missing; using mr, repointed
      mr: 2 of 3 translated
        a.html: missing; using en

      """

    expect listing("site/live/hi") == [
      "a.html: {figure_of("../en/x.png")}",
      `b.html: <figure><embed src="../mr/form.pdf"></figure>`,
      "form.pdf: hi",
      "x.png: hi",
    ]
  })
}
