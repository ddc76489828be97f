import ./languages { Languages }
import ./plan
import ./samples { editions_of }

// Plans with repointing for English, for Hindi, and for Marathi, which borrows from Hindi.
fn planned(english: Str, hindi: Str, marathi: Str = "") -> Map<Language, Tree> {
  languages = Languages { source: "en", substitutes: Map.of_pairs([("hi", []), ("mr", ["hi"])]) }
  editions = editions_of(english, [("hi", hindi), ("mr", marathi)])
  plan.repointed_trees_for(languages, editions)
}

fn linkable_in(trees: Map<Language, Tree>) -> Text {
  linkable(trees, "en").map(((language, path)) => "{language}/{path}").sorted().join(" ")
}

test "any file but a page can be linked, if the source has one of that name" {
  files = "a.html@1:x.png b.HTM@1 x.png form.pdf@1 style.css"
  expect linkable_in(planned(files, "{files} font.woff2")) == "hi/form.pdf hi/style.css hi/x.png"
}

test "a file that its own tree doesn't use isn't linked" {
  trees = planned("a.html@2:x.png x.png form.pdf@2", "a.html@1:x.png x.png form.pdf@1")
  expect linkable_in(trees) == ""
}

test "only a picture that a changed address leads to has to stay real" {
  trees = planned(
    "a.html@1 x.png y.png z.png",
    "a.html@1:x.png,y.png,/z.png x.png y.png z.png",
    "x.png z.png",
  )
  expect trees["mr"].repointed == Map.of_pairs([("a.html", ["x.png"])])
  expect linkable_in(trees) == "hi/y.png hi/z.png mr/x.png mr/z.png"
}

test "a duplicate gives way to the source's file in every tree that has it" {
  files = "a.html@1:x.png x.png y.png z.png"
  trees = planned(files, files, "y.png")
  stored = link(trees, Set.of([("hi", "x.png"), ("hi", "y.png")]), "en")
  paths = ["a.html", "x.png", "y.png", "z.png"]
  expect paths.map(path => copy stored["hi"].origins[path]) == ["hi", "en", "en", "hi"]
  expect paths.map(path => copy stored["mr"].origins[path]) == ["hi", "en", "mr", "hi"]
  expect stored["en"] == trees["en"]
}
