import ./samples { edition_of }

// Plans for English and these languages, each given as its code, its substitutes and its files.
fn planned(english: Str, others: [(Str, Str, Str)]) -> Map<Language, Tree> {
  var languages = Languages { source: "en", substitutes: Map() }
  var editions = Map<Language, Edition>()
  editions["en"] = edition_of(english)
  for (language, substitutes, files) in others {
    languages.substitutes[language] = substitutes.words().map(word => copy word)
    editions[language] = edition_of(files)
  }

  trees_for(languages, editions)
}

fn Tree.shown(self) -> Text {
  @origins.keys().sorted().map(path => "{@origins[path]}/{path}").join(" ")
}

test "each page comes from the first language on the list that has it current" {
  trees = planned("a.html@2 b.html@2 c.html@2 d.html@2", [
    ("mr", "gu hi", "a.html@2 b.html@1"),
    ("gu", "", "a.html@2 b.html@2 c.html@1"),
    ("hi", "", "a.html@2 b.html@2 c.html@2"),
  ])
  expect trees["mr"].shown() == "mr/a.html gu/b.html hi/c.html en/d.html"
  expect trees["gu"].shown() == "gu/a.html gu/b.html en/c.html en/d.html"
  expect trees["en"].shown() == "en/a.html en/b.html en/c.html en/d.html"
}

test "lists that refer to each other still end at a real file" {
  trees = planned("a.html@1 b.html@1", [("hi", "mr", "a.html@1"), ("mr", "hi", "")])
  expect trees[each("hi", "mr")].shown() == "hi/a.html en/b.html"
}

test "a page without its picture is borrowed whole, and so is a picture without its page" {
  trees = planned("a.html@1:x.png x.png", [
    ("mr", "hi", each("a.html@1:x.png", "x.png")),
    ("hi", "", "a.html@1:x.png x.png"),
  ])
  expect trees["mr"].shown() == "hi/a.html hi/x.png"
}

test "a translation brings pictures and files that the source doesn't have" {
  trees = planned("a.html@1:x.png x.png", [
    ("mr", "hi", ""),
    ("hi", "", "a.html@1:y.png y.png font.woff2"),
  ])
  expect trees["mr"].shown() == "hi/a.html hi/font.woff2 en/x.png hi/y.png"
}

test "pages that share pictures move together" {
  trees = planned("a.html@1:x.png b.html@1:x.png,y.png c.html@1:y.png x.png y.png", [
    ("mr", "hi", "a.html@1:x.png b.html@1:x.png,y.png x.png y.png"),
    ("hi", "", "a.html@1:x.png b.html@1:x.png,y.png c.html@1:y.png x.png y.png"),
  ])
  expect trees["mr"].shown() == "hi/a.html hi/b.html hi/c.html hi/x.png hi/y.png"
  expect trees["mr"].held_back == Map.of_pairs([("a.html", "b.html"), ("b.html", "c.html")])
}

test "a page that's held back isn't lent, since its own tree has only a link" {
  trees = planned("a.html@1:x.png b.html@1:x.png x.png", [
    ("mr", "hi", "b.html@1:own.png own.png"),
    ("hi", "", "a.html@1:x.png x.png"),
  ])
  expect trees["mr"].shown() == "en/a.html mr/b.html mr/own.png en/x.png"
}

test "a substitute's page is passed over if its picture's name is taken" {
  trees = planned("a.html@1 b.html@1", [
    ("mr", "hi", "a.html@1:x.png x.png"),
    ("hi", "", "b.html@1:x.png x.png"),
  ])
  expect trees["mr"].shown() == "mr/a.html en/b.html mr/x.png"
}
