import ./samples { edition_of, editions_of }

const english_files = "a.html@2:map.png map.png form.pdf@5 logo.png"

fn english() -> Edition { edition_of(english_files) }

fn from_english() -> Languages { Languages { source: "en", substitutes: Map() } }

fn ready(files: Str, marathi: Str = "") -> List<Text> {
  editions = editions_of(english_files, [("hi", files), ("mr", marathi)])
  editions["hi"].ready_units(from_english(), editions)
}

test "a translation has to be of the current revision" {
  expect edition_of("a.html@2").flaw_in("a.html", english()) is none
  expect edition_of("").flaw_in("a.html", english()) == Flaw { problem: :missing }
  expect edition_of("a.html").flaw_in("a.html", english()) == Flaw { problem: :no_revision }
  expect edition_of("a.html@1").flaw_in("a.html", english())
    == Flaw { problem: :outdated("1", "2") }
  expect edition_of("a.html@3").flaw_in("a.html", english())
    == Flaw { problem: :outdated("3", "2") }
}

test "a page's own flaw comes first, and then its pictures' in their order" {
  expect edition_of("a.html@1:x.png").flaw_in("a.html", english())
    == Flaw { problem: :outdated("1", "2") }
  expect edition_of("a.html@2:map.png,y.png,x.png map.png !y.png").flaw_in("a.html", english())
    == Flaw { problem: :empty, picture: "y.png" }
}

test "a page is ready only with all of its captioned pictures" {
  expect ready("a.html@2:map.png map.png") == ["a.html"]
  expect ready("a.html@2:map.png,key.png map.png") == []
  expect ready("a.html@2:form.pdf form.pdf@4") == []
}

test "an outdated page takes its pictures with it" {
  expect ready("a.html@1:own.png own.png") == []
}

test "other files stand alone, and need a revision only if the source gives them one" {
  expect ready("form.pdf@5 logo.png font.woff2") == ["form.pdf", "logo.png", "font.woff2"]
  expect ready("form.pdf logo.png@1") == ["logo.png"]
}

test "a page that the source no longer has isn't published" { expect ready("gone.html@1") == [] }

test "a listed file that the source no longer has isn't published" {
  expect ready("old-form.pdf@1") == []
}

test "any translation's row withdraws a file, even if it's blank or has no file" {
  marathi = each("old.pdf@1", "old.pdf@", "-old.pdf@1", "-old.pdf@")
  expect ready("old.pdf font.woff2", marathi) == ["font.woff2"]
}

test "a blank row in the source's own revisions withdraws nothing" {
  editions = editions_of("a.html@1 -font.woff2@", [("hi", "font.woff2")])
  expect not is_withdrawn("font.woff2", from_english(), editions)
}

test "a withdrawn page takes with it only the pictures that the source doesn't have" {
  expect ready("gone.html@1:own.png,logo.png own.png logo.png") == ["logo.png"]
}
