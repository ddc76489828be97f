import ./samples { editions_of }

fn hindi_report(english: Str, hindi: Str) -> List<Text> {
  languages = Languages { source: "en", substitutes: Map() }
  editions = editions_of(english, [("hi", hindi)])
  describe("hi", plan.trees_for(languages, editions)["hi"], languages, editions)
}

test "each borrowed page has its reason" {
  expect hindi_report(
    "a.html@2 b.html@2 c.html@2 d.html@2 e.html@2:x.png x.png f.html@2:y.png y.png@7",
    "a.html@2 c.html d.html@1 e.html@2:x.png f.html@2:y.png y.png@6",
  )
    == [
      "hi: 1 of 6 translated",
      "  b.html: missing; using en",
      "  c.html: not in the revisions file; using en",
      "  d.html: outdated (from revision 1, now 2); using en",
      "  e.html: its picture x.png is missing; using en",
      "  f.html: its picture y.png is outdated (from revision 6, now 7); using en",
    ]
}

test "a file is called empty only if nothing else is wrong with it" {
  expect hindi_report(
    "a.html@2 b.html@2 c.html@2 d.html@2 e.html@2 f.html@2 x.png@7",
    "!a.html@2 !b.html !c.html@1 d.html@2:own.png !own.png e.html@2:x.png !x.png@6 f.html@2",
  )
    == [
      "hi: 1 of 7 translated",
      "  a.html: empty; using en",
      "  b.html: not in the revisions file; using en",
      "  c.html: outdated (from revision 1, now 2); using en",
      "  d.html: its picture own.png is empty; using en",
      "  e.html: its picture x.png is outdated (from revision 6, now 7); using en",
      "  x.png: outdated (from revision 6, now 7); using en",
    ]
}

test "a page that's held back names the one that it waits for" {
  expect hindi_report("a.html@1:x.png b.html@1:x.png x.png", "a.html@1:x.png x.png") == [
    "hi: 0 of 2 translated",
    "  a.html: shares a picture with b.html, and waits for it; using en",
    "  b.html: missing; using en",
  ]
}

test "another file is lacking only if the source gives it a revision" {
  expect hindi_report("a.html@1 form.pdf@1 logo.png", "a.html@1")
    == ["hi: 1 of 2 translated", "  form.pdf: missing; using en"]
}

test "a file that only the translation captions goes with its page" {
  expect hindi_report("a.html@2 form.pdf@1", "a.html@1:form.pdf form.pdf@1").last()
    == "  form.pdf: goes with a page that's borrowed; using en"
}

test "a listed picture is part of a page only where the tree's page captions it too" {
  english = "a.html@1:map.png map.png@2"
  expect hindi_report(english, "a.html@1:map.png map.png@2") == ["hi: 1 of 1 translated"]
  expect hindi_report(english, "a.html@1 map.png@2") == ["hi: 2 of 2 translated"]
  expect hindi_report(english, "a.html@1 !map.png@2")
    == ["hi: 1 of 2 translated", "  map.png: empty; using en"]
  expect hindi_report(english, "a.html@0 map.png@2")
    == ["hi: 0 of 1 translated", "  a.html: outdated (from revision 0, now 1); using en"]
}

test "a page that the source doesn't have is pointed out" {
  expect hindi_report("a.html@1", "a.html@1 b.html@1")
    == ["hi: 1 of 1 translated", "  b.html: not in the source, so not published"]
}

expect to_text(["a\nb", "हिन्दी"]) == "a\u{fffd}b\nहिन्दी\n"

test "a withdrawn form is pointed out, but not a picture that a translation adds" {
  expect hindi_report("a.html@1", "a.html@1:own.png own.png@1 form.pdf@1")
    == ["hi: 1 of 1 translated", "  form.pdf: not in the source, so not published"]
}

test "a withdrawn page doesn't hold back a file that the source kept" {
  expect hindi_report("a.html@1 map.png@1", "a.html@1 gone.html@1:map.png map.png@1")
    == ["hi: 2 of 2 translated", "  gone.html: not in the source, so not published"]
}

test "a form that waits for a page is named, if the borrowed page doesn't caption it" {
  languages = Languages { source: "en", substitutes: Map.of_pairs([("hi", ["mr"])]) }
  editions = editions_of("a.html@1:form.pdf form.pdf@1", [
    ("hi", "form.pdf@1"),
    ("mr", "a.html@1 form.pdf@1"),
  ])
  expect describe("hi", plan.trees_for(languages, editions)["hi"], languages, editions) == [
    "hi: 0 of 2 translated",
    "  a.html: missing; using mr",
    "  form.pdf: shares a picture with a.html, and waits for it; using mr",
  ]
}
