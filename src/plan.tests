import ./model { Change, Code, Name, Pictures, Sample, Work, translations }
import ./samples { editions_of }

// Plans for English and these languages, each given as its code, its substitutes and its files.
fn plan_of_files(
  english: Str,
  others: [(Str, Str, Str)],
  repoint: Bool = false,
) -> Map<Language, Tree> {
  var languages = Languages { source: "en", substitutes: Map() }
  for (language, substitutes, _) in others {
    languages.substitutes[language] = substitutes.words().map(word => copy word)
  }

  editions = editions_of(english, others.map(((language, _, files)) => (language, files)))
  if repoint { repointed_trees_for(languages, editions) } else { trees_for(languages, editions) }
}

fn Tree.shown(self) -> Text {
  @origins.keys().sorted().map(path => "{@origins[path]}/{path}").join(" ")
}

test "each page comes from the first language on the list that has it current" {
  trees = plan_of_files("a.html@2 b.html@2 c.html@2 d.html@2", [
    ("mr", "gu hi", "a.html@2 b.html@1"),
    ("gu", "", "a.html@2 b.html@2 c.html@1"),
    ("hi", "", "a.html@2 b.html@2 c.html@2"),
  ])
  expect trees["mr"].shown() == "mr/a.html gu/b.html hi/c.html en/d.html"
  expect trees["gu"].shown() == "gu/a.html gu/b.html en/c.html en/d.html"
  expect trees["en"].shown() == "en/a.html en/b.html en/c.html en/d.html"
}

test "lists that refer to each other still end at a real file" {
  trees = plan_of_files("a.html@1 b.html@1", [("hi", "mr", "a.html@1"), ("mr", "hi", "")])
  expect trees[each("hi", "mr")].shown() == "hi/a.html en/b.html"
}

test "a page without its picture is borrowed whole, and so is a picture without its page" {
  trees = plan_of_files("a.html@1:x.png x.png", [
    ("mr", "hi", each("a.html@1:x.png", "x.png")),
    ("hi", "", "a.html@1:x.png x.png"),
  ])
  expect trees["mr"].shown() == "hi/a.html hi/x.png"
}

test "a translation brings pictures and files that the source doesn't have" {
  trees = plan_of_files("a.html@1:x.png x.png", [
    ("mr", "hi", ""),
    ("hi", "", "a.html@1:y.png y.png font.woff2"),
  ])
  expect trees["mr"].shown() == "hi/a.html hi/font.woff2 en/x.png hi/y.png"
}

test "pages that share pictures move together" {
  trees = plan_of_files("a.html@1:x.png b.html@1:x.png,y.png c.html@1:y.png x.png y.png", [
    ("mr", "hi", "a.html@1:x.png b.html@1:x.png,y.png x.png y.png"),
    ("hi", "", "a.html@1:x.png b.html@1:x.png,y.png c.html@1:y.png x.png y.png"),
  ])
  expect trees["mr"].shown() == "hi/a.html hi/b.html hi/c.html hi/x.png hi/y.png"
  expect trees["mr"].held_back == Map.of_pairs([("a.html", "b.html"), ("b.html", "c.html")])
}

test "a page that's held back isn't lent, since its own tree has only a link" {
  trees = plan_of_files("a.html@1:x.png b.html@1:x.png x.png", [
    ("mr", "hi", "b.html@1:own.png own.png"),
    ("hi", "", "a.html@1:x.png x.png"),
  ])
  expect trees["mr"].shown() == "en/a.html mr/b.html mr/own.png en/x.png"
}

test "a substitute's page is passed over if its picture's name is taken" {
  trees = plan_of_files("a.html@1 b.html@1", [
    ("mr", "hi", "a.html@1:x.png x.png"),
    ("hi", "", "b.html@1:x.png x.png"),
  ])
  expect trees["mr"].shown() == "mr/a.html en/b.html mr/x.png"
}

// Lists the repointed pages, each with the pictures that it shows from the lender's folder.
fn Tree.copies(self) -> Text {
  @repointed.map((page, pictures) => "{page}:{pictures.join(",")}").sorted().join(" ")
}

test "with repointing, no page waits for another, and each is lent" {
  trees = plan_of_files(
    "a.html@1:x.png b.html@1:x.png,y.png x.png y.png",
    [("mr", "hi", ""), ("hi", "", "a.html@1:x.png x.png")],
    repoint: true,
  )
  tree = trees[each("hi", "mr")]
  expect tree.shown() == "hi/a.html en/b.html hi/x.png en/y.png"
  expect tree.copies() == "b.html:x.png" and tree.held_back.is_empty()
}

test "with repointing, a substitute's page is used though its picture's name is taken" {
  trees = plan_of_files(
    "a.html@1 b.html@1",
    [("mr", "hi", "a.html@1:x.png x.png"), ("hi", "", "b.html@1:x.png x.png")],
    repoint: true,
  )
  expect trees["mr"].shown() == "mr/a.html hi/b.html mr/x.png"
  expect trees["mr"].copies() == "b.html:x.png"
}

test "with repointing, a substitute's page that isn't needed brings no picture" {
  trees = plan_of_files(
    "a.html@1 b.html@1:x.png x.png",
    [("mr", "hi", "a.html@1"), ("hi", "", "a.html@1:x.png x.png")],
    repoint: true,
  )
  expect trees["mr"].shown() == "mr/a.html en/b.html en/x.png" and trees["mr"].copies() == ""
}

test "an anchored picture needs no repointing" {
  trees = plan_of_files(
    "a.html@1:/x.png b.html@1:/x.png,y.png x.png y.png",
    [("hi", "", "x.png y.png")],
    repoint: true,
  )
  expect trees["hi"].shown() == "en/a.html en/b.html hi/x.png hi/y.png"
  expect trees["hi"].copies() == "b.html:y.png"
}

// One language's files, as `edition_of` takes them.
fn files_in(sample: Sample, code: Code) -> Text {
  Name.all
    .map(name => {
      mark = if not sample.files.has((code, name)) {
        "-"
      } else if sample.is_empty(code, name) {
        "!"
      } else {
        ""
      }

      revision = sample.label(code, name).map(label => "@{label}") else ""
      pictures = sample.captioned(code, name).map(picture => picture.path).join(",")
      "{mark}{name.path}{revision}:{pictures}"
    })
    .join(" ")
}

fn plan_of_sample(sample: Sample, repoint: Bool = false) -> Map<Language, Tree> {
  lists = translations.map(code => sample.substitutes[code].map(other => other.name).join(" "))
  files = translations.map(code => files_in(sample, code))
  others = [0, 1, 2].map(at => (translations[at].name, lists[at][..], files[at][..]))
  plan_of_files(files_in(sample, :en), others, repoint)
}

// The pages that are tied to this one by a chain of the source's shared pictures.
fn tied_to(page: Name, sample: Sample) -> List<Name> {
  var tied: List<Name> = [page]
  for _ in Name.all {
    in_common = tied.flat_map(other => sample.captioned(:en, other))
    for other in Name.all {
      if sample.captioned(:en, other).any(picture => in_common.has(picture)) {
        tied.push_unique(other)
      }
    }
  }

  tied
}

// What may become of a translated file, without changing any page's figures.
type Setback = outdated | lost

test "where translations keep the source's figures, pages that are tied together move as one" (
  figures: [Pictures; 3],
  lists: [List<Code>; 3],
  setbacks: List<(Code, Name, Setback)>,
) {
  var sample = Sample.new(figures)
  sample.apply(:catch_up(:ta))
  for at, code in translations { sample.apply(:reorder(code, lists[at])) }
  check_tied_pages(sample)

  for (code, name, setback) in setbacks {
    if code is :en { continue }
    match setback {
      :outdated => sample.made_from[(code, name)] = 0
      :lost => sample.apply(:remove(code, name))
    }

    check_tied_pages(sample)
  }
}

// Each page comes from the reader's first language that has ready all the pages tied to it.
fn check_tied_pages(sample: Sample) {
  trees = plan_of_sample(sample)
  for reader in translations {
    order = [reader] + sample.substitutes[reader]
    for page in Name.all.filter(name => name.is_page) {
      tied = tied_to(page, sample)
      best = order.first_where(code => tied.all(other => sample.is_ready(code, other)))
      expect trees[reader.name].origins[page.path] == (best?.name else "en")
    }
  }
}

test "whatever figures translations have, each tree is complete, direct and of whole units" (
  figures: [Pictures; 3],
  their_figures: [[Pictures; 3]; 3],
  changes: List<Change>,
) {
  var sample = Sample.new(figures)
  sample.apply(:catch_up(:ta))
  for at, code in translations {
    for page, pictures in their_figures[at] {
      sample.apply(:save(code, Name.all[page], Work { pictures }))
    }
  }

  check_rules(sample)
  for change in changes {
    sample.apply(change)
    if sample.has_whole_source() { check_rules(sample) }
  }
}

fn check_rules(sample: Sample) {
  trees = plan_of_sample(sample)
  for _, tree in trees {
    for path, origin in tree.origins { expect trees[origin].origins[path] == origin }
    for name in sample.names_in(:en) {
      origin = Code.from_name(tree.origins[name.path]) else panic("it's no language of the sample")
      if name.is_page { expect sample.is_ready(origin, name) }
      for picture in sample.captioned(origin, name) {
        expect tree.origins[picture.path] == origin.name
      }
    }
  }
}

fn origins_of(tree: Map<Name, Code>) -> Origins {
  Map.of_pairs(tree.map((name, origin) => (copy name.path, copy origin.name)))
}

test "whatever figures translations have, the choice matches a plain model" (
  figures: [Pictures; 3],
  changes: List<Change>,
) {
  var sample = Sample.new(figures)
  for change in changes {
    sample.apply(change)
    if not sample.has_whole_source() { continue }
    trees = plan_of_sample(sample)
    for reader in Code.all {
      expect trees[reader.name].origins == origins_of(sample.tree(reader))
    }
  }
}

test "with repointing, the choice matches a plain model" (
  figures: [Pictures; 3],
  changes: List<Change>,
) {
  var sample = Sample.new(figures)
  for change in changes {
    sample.apply(change)
    if not sample.has_whole_source() { continue }
    trees = plan_of_sample(sample, repoint: true)
    for reader in Code.all {
      tree = sample.repointed_tree(reader)
      expect trees[reader.name].origins == origins_of(tree)

      displaced = tree.map((page, _) => {
        (copy page.path, sample.displaced(tree, page).map(picture => copy picture.path))
      })

      expect trees[reader.name].repointed
        == Map.of_pairs(displaced.filter(((_, pictures)) => not pictures.is_empty()))
    }
  }
}
