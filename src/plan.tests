import ./model { Change, Code, Name, Pictures, Sample }
import ./samples { editions_of }

// Plans for English and these languages, each given as its code, its substitutes and its files.
fn planned(english: Str, others: [(Str, Str, Str)], repoint: Bool = false) -> Map<Language, Tree> {
  var languages = Languages { source: "en", substitutes: Map() }
  for (language, substitutes, _) in others {
    languages.substitutes[language] = substitutes.words().map(word => copy word)
  }

  editions = editions_of(english, others.map(((language, _, files)) => (language, files)))
  if repoint { repointed_trees_for(languages, editions) } else { trees_for(languages, editions) }
}

fn Tree.shown(self) -> Text {
  @origins.keys().sorted().map(path => "{@origins[path]}/{path}").join(" ")
}

test "each page comes from the first language on the list that has it current" {
  trees = planned("a.html@2 b.html@2 c.html@2 d.html@2", [
    ("mr", "gu hi", "a.html@2 b.html@1"),
    ("gu", "", "a.html@2 b.html@2 c.html@1"),
    ("hi", "", "a.html@2 b.html@2 c.html@2"),
  ])
  expect trees["mr"].shown() == "mr/a.html gu/b.html hi/c.html en/d.html"
  expect trees["gu"].shown() == "gu/a.html gu/b.html en/c.html en/d.html"
  expect trees["en"].shown() == "en/a.html en/b.html en/c.html en/d.html"
}

test "lists that refer to each other still end at a real file" {
  trees = planned("a.html@1 b.html@1", [("hi", "mr", "a.html@1"), ("mr", "hi", "")])
  expect trees[each("hi", "mr")].shown() == "hi/a.html en/b.html"
}

test "a page without its picture is borrowed whole, and so is a picture without its page" {
  trees = planned("a.html@1:x.png x.png", [
    ("mr", "hi", each("a.html@1:x.png", "x.png")),
    ("hi", "", "a.html@1:x.png x.png"),
  ])
  expect trees["mr"].shown() == "hi/a.html hi/x.png"
}

test "a translation brings pictures and files that the source doesn't have" {
  trees = planned("a.html@1:x.png x.png", [
    ("mr", "hi", ""),
    ("hi", "", "a.html@1:y.png y.png font.woff2"),
  ])
  expect trees["mr"].shown() == "hi/a.html hi/font.woff2 en/x.png hi/y.png"
}

test "pages that share pictures move together" {
  trees = planned("a.html@1:x.png b.html@1:x.png,y.png c.html@1:y.png x.png y.png", [
    ("mr", "hi", "a.html@1:x.png b.html@1:x.png,y.png x.png y.png"),
    ("hi", "", "a.html@1:x.png b.html@1:x.png,y.png c.html@1:y.png x.png y.png"),
  ])
  expect trees["mr"].shown() == "hi/a.html hi/b.html hi/c.html hi/x.png hi/y.png"
  expect trees["mr"].held_back == Map.of_pairs([("a.html", "b.html"), ("b.html", "c.html")])
}

test "a page that's held back isn't lent, since its own tree has only a link" {
  trees = planned("a.html@1:x.png b.html@1:x.png x.png", [
    ("mr", "hi", "b.html@1:own.png own.png"),
    ("hi", "", "a.html@1:x.png x.png"),
  ])
  expect trees["mr"].shown() == "en/a.html mr/b.html mr/own.png en/x.png"
}

test "a substitute's page is passed over if its picture's name is taken" {
  trees = planned("a.html@1 b.html@1", [
    ("mr", "hi", "a.html@1:x.png x.png"),
    ("hi", "", "b.html@1:x.png x.png"),
  ])
  expect trees["mr"].shown() == "mr/a.html en/b.html mr/x.png"
}

// Lists the repointed pages, each with the pictures that it shows from the lender's folder.
fn Tree.copies(self) -> Text {
  @repointed.map((page, pictures) => "{page}:{pictures.join(",")}").sorted().join(" ")
}

test "with repointing, no page waits for another, and each is lent" {
  trees = planned(
    "a.html@1:x.png b.html@1:x.png,y.png x.png y.png",
    [("mr", "hi", ""), ("hi", "", "a.html@1:x.png x.png")],
    repoint: true,
  )
  tree = trees[each("hi", "mr")]
  expect tree.shown() == "hi/a.html en/b.html hi/x.png en/y.png"
  expect tree.copies() == "b.html:x.png" and tree.held_back.is_empty()
}

test "with repointing, a substitute's page is used though its picture's name is taken" {
  trees = planned(
    "a.html@1 b.html@1",
    [("mr", "hi", "a.html@1:x.png x.png"), ("hi", "", "b.html@1:x.png x.png")],
    repoint: true,
  )
  expect trees["mr"].shown() == "mr/a.html hi/b.html mr/x.png"
  expect trees["mr"].copies() == "b.html:x.png"
}

test "with repointing, a substitute's page that isn't needed brings no picture" {
  trees = planned(
    "a.html@1 b.html@1:x.png x.png",
    [("mr", "hi", "a.html@1"), ("hi", "", "a.html@1:x.png x.png")],
    repoint: true,
  )
  expect trees["mr"].shown() == "mr/a.html en/b.html en/x.png" and trees["mr"].copies() == ""
}

test "an anchored picture needs no repointing" {
  trees = planned(
    "a.html@1:/x.png b.html@1:/x.png,y.png x.png y.png",
    [("hi", "", "x.png y.png")],
    repoint: true,
  )
  expect trees["hi"].shown() == "en/a.html en/b.html hi/x.png hi/y.png"
  expect trees["hi"].copies() == "b.html:y.png"
}

// Generated portals are small, so that pages often share a picture and lists often form a loop.
type Other = hi | mr | ta
type Page = a | b | c
type Picture = x | y | z
type Version = current | outdated | absent

// One language's work. Unless it says otherwise, it has every page current and every picture.
data Work {
  substitutes: List<Other>,
  versions: List<(Page, Version)>,
  lost_pictures: List<Picture>,
  figures: List<(Page, Picture)>,
}

fn Work.version(self, page: Page) -> Version {
  @versions.first_where(entry => entry.0 == page)?.1 else :current
}

fn pictures_in(figures: [(Page, Picture)], page: Page) -> List<Picture> {
  figures.filter(figure => figure.0 == page).map(figure => figure.1)
}

fn Work.files(self) -> Text {
  var files = ""
  for page in Page.all {
    if @version(page) is :absent { continue }
    revision = if @version(page) is :current { 2 } else { 1 }
    pictures = pictures_in(@figures, page).map(picture => picture.name).join(",")
    files.add("{page.name}.html@{revision}:{pictures} ")
  }

  files + Picture.all.filter(p => not @lost_pictures.has(p)).map(p => p.name).join(" ")
}

fn Work.is_ready(self, page: Page) -> Bool {
  @version(page) is :current and not pictures_in(@figures, page).any(p => @lost_pictures.has(p))
}

fn source_with(figures: [(Page, Picture)]) -> Work {
  Work { substitutes: [], versions: [], lost_pictures: [], figures: copy figures }
}

fn planned_from(source: Work, works: [Work]) -> Map<Language, Tree> {
  lists = works.map(work => work.substitutes.map(other => other.name).join(" "))
  files = works.map(work => work.files())
  planned(source.files(), Other.all.map(o => (o.name, lists[Int(o)][..], files[Int(o)][..])))
}

// The pages that are tied to this one by a chain of shared pictures.
fn tied_to(page: Page, figures: [(Page, Picture)]) -> List<Page> {
  var tied: List<Page> = [page]
  for _ in Page.all {
    for (first, picture) in figures {
      for (second, same) in figures {
        if picture == same and tied.has(first) { tied.push_unique(second) }
      }
    }
  }

  tied
}

test "where translations keep the source's figures, the choice matches a plain model" (
  figures: List<(Page, Picture)>,
  drawn: [Work; 3],
) {
  works = drawn.map(work => Work { ..work, figures })
  trees = planned_from(source_with(figures), works)
  for reader in Other.all {
    for page in Page.all {
      order = [reader] + works[Int(reader)].substitutes
      best = order.first_where(o => tied_to(page, figures).all(p => works[Int(o)].is_ready(p)))
      expect trees[reader.name].origins["{page.name}.html"] == (best?.name else "en")
    }
  }
}

test "whatever figures translations have, the rules hold" (
  figures: List<(Page, Picture)>,
  works: [Work; 3],
) {
  source = source_with(figures)
  trees = planned_from(source, works)
  for _, tree in trees {
    for path, origin in tree.origins { expect trees[origin].origins[path] == origin }
    for picture in Picture.all { expect tree.origins.has(picture.name) }
    for page in Page.all {
      origin = tree.origins["{page.name}.html"]
      work = if Other.from_name(origin) is some(other) { works[Int(other)] } else { source }
      expect work.is_ready(page)
      for picture in pictures_in(work.figures, page) { expect tree.origins[picture.name] == origin }
    }
  }
}

// One language's files, as `edition_of` takes them.
fn files_in(sample: Sample, code: Code) -> Text {
  Name.all
    .map(name => {
      mark = if not sample.files.has((code, name)) {
        "-"
      } else if sample.is_empty(code, name) {
        "!"
      } else {
        ""
      }

      revision = sample.label(code, name).map(label => "@{label}") else ""
      pictures = sample.captioned(code, name).map(picture => picture.path).join(",")
      "{mark}{name.path}{revision}:{pictures}"
    })
    .join(" ")
}

fn planned_for(sample: Sample, repoint: Bool = false) -> Map<Language, Tree> {
  others = [Code.hi, :mr, :ta]
  lists = others.map(code => sample.substitutes[code].map(other => other.name).join(" "))
  files = others.map(code => files_in(sample, code))
  planned(
    files_in(sample, :en),
    [0, 1, 2].map(at => (others[at].name, lists[at][..], files[at][..])),
    repoint,
  )
}

fn origins_of(tree: Map<Name, Code>) -> Origins {
  Map.of_pairs(tree.map((name, origin) => (copy name.path, copy origin.name)))
}

test "whatever figures translations have, the choice matches a plain model" (
  figures: [Pictures; 3],
  changes: List<Change>,
) {
  var sample = Sample.new(figures)
  for change in changes {
    sample.apply(change)
    if not sample.has_whole_source() { continue }
    trees = planned_for(sample)
    for reader in Code.all {
      expect trees[reader.name].origins == origins_of(sample.tree(reader))
    }
  }
}

test "with repointing, the choice matches a plain model" (
  figures: [Pictures; 3],
  changes: List<Change>,
) {
  var sample = Sample.new(figures)
  for change in changes {
    sample.apply(change)
    if not sample.has_whole_source() { continue }
    trees = planned_for(sample, repoint: true)
    for reader in Code.all {
      tree = sample.repointed_tree(reader)
      expect trees[reader.name].origins == origins_of(tree)

      displaced = tree.map((page, _) => {
        (copy page.path, sample.displaced(tree, page).map(picture => copy picture.path))
      })

      expect trees[reader.name].repointed
        == Map.of_pairs(displaced.filter(((_, pictures)) => not pictures.is_empty()))
    }
  }
}
