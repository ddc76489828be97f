// Puts a generated portal on the disk, and compares a run on it with the plain model.
import io
import system
import server/scenarios { remove_file }
import /src/main { with_machine }
import /src/model { Code, Name, Sample, translations }
import ./machine { RealFile, listing, on_disk, real_files, run, site_names }
import ./portals { put }

// The options of one run.
pub data Flags { repoint: Bool = false, link_identical: Bool = false }

pub fn Flags.options(self) -> Text {
  repoint = if @repoint { "--repoint" } else { "" }
  link_identical = if @link_identical { "--link-identical" } else { "" }
  "{repoint} {link_identical}"
}

pub const not_published = "not in the source, so not published"

pub fn with_sample(sample: Sample, scene: fn()) {
  with_machine(() => {
    put_sample(sample, earlier: Map())
    scene()
  })
}

// Writes the sample over the portal's `earlier` files, and leaves alone those that are the same.
pub fn put_sample(sample: Sample, earlier: Map<Text, Text>) {
  files = portal_files(sample)
  for path, _ in earlier {
    if not files.has(path) { remove_file("portal/{path}") }
  }

  for path, contents in files {
    if earlier.get(path) != contents { put(path, contents) }
  }
}

// What the editors' folder holds for a generated portal, by each file's path.
pub fn portal_files(sample: Sample) -> Map<Text, Text> {
  var files = Map<Text, Text>()
  lists = sample.substitutes.map((code, list) => {
    "\"{code.name}\": [{list.map(other => "\"{other.name}\"").join(", ")}]"
  })

  files["languages.json"] = `{"source": "en", "substitutes": {` + lists.join(", ") + "}}"
  for code in Code.all {
    var rows = "path,revision\n"
    for name in sample.names_in(code) {
      files["content/{code.name}/{name.path}"] = contents_of(sample, code, name)
    }

    for name in Name.all {
      if sample.label(code, name) is some(label) { rows.add("{name.path},{label}\n") }
    }

    files["revisions/{code.name}.csv"] = rows
  }

  files
}

// The `displaced` pictures are addressed through the language's folder, as in a repointed copy.
pub fn contents_of(sample: Sample, code: Code, name: Name, displaced: [Name] = []) -> Text {
  work = sample.files[(code, name)]
  words = match work.wording {
    :first => "{code.name} {name.name} 1"
    :corrected => "{code.name} {name.name} 2"
    :common => "the same everywhere"
    :empty => return ""
  }

  if not name.is_page { return words }
  images = work.pictures
    .map(picture => {
      detour = if displaced.has(picture.file) { "../{code.name}/" } else { "" }
      "<img src={way_up(name)}{detour}{picture.file.path}>"
    })
    .join("")
  if work.has_figure { "{words} <figure>{images}</figure>" } else { "{words} {images}" }
}

// The way from a file's folder to the top of its tree.
fn way_up(name: Name) -> Text { name.path.split('/').list()[1..].map(_ => "../").join("") }

// What a web server would send, following any link.
pub fn served_to(reader: Code, name: Name) -> Text? {
  path = system.any_path("site/live/{reader.name}/{name.path}")
  on_disk(() => if io.exists(path) { io.read_text(path) } else { none })
}

// Runs the program on the sample, which is on the disk, and checks all that it leaves there.
pub fn check_run(sample: Sample, flags: Flags = Flags {}) {
  (supplied, before, kept) = (real_files("portal"), listing("site/live"), real_files("site/live"))
  outcome = run(flags.options())
  expect real_files("portal") == supplied
  if not sample.has_whole_source() {
    expect outcome.exit_code == 1 and listing("site/live") == before
    return
  }

  expect outcome.exit_code == 0
  check_site(sample, flags)

  published = real_files("site/live")
  check_dates(published, kept)
  check_none_is_shared(published.values() + supplied.values())
  for reader in translations { check_report(outcome.stdout, sample, reader, flags) }
}

fn check_site(sample: Sample, flags: Flags) {
  expect listing("site/live").sorted() == expected_listing(sample, flags)
  expect site_names() == [".fill-translations", "live"]
}

// An unchanged file is kept with its date, and any other is new, so none was written over.
fn check_dates(published: Map<Text, RealFile>, earlier: Map<Text, RealFile>) {
  for path, file in published {
    if earlier.get(path)?.text == file.text {
      expect file.stat == earlier[path].stat
    } else {
      expect not earlier.any((_, other) => other.stat.is_same_file(file.stat))
    }
  }
}

// No file is shared between two languages, or with the editors.
fn check_none_is_shared(files: [RealFile]) {
  expect Set.of(files.map(file => file.stat.inode)).size == files.size
}

// Checks one language's part of the report.
fn check_report(report: Str, sample: Sample, reader: Code, flags: Flags) {
  section = report.cut_text("{reader.name}: ").1 else panic("a language isn't reported")
  lines = (section.cut_text("\n").1?.cut_text(" translated\n").0 else "").lines()
  tree = expected_tree(sample, reader, flags.repoint)
  counted = sample.counted(tree)
  own = counted.count(name => tree[name] == reader)
  expect section.starts_with("{own} of {counted.size} translated\n")

  // It names the language that each borrowed file is really in, and marks the copies.
  for name in sample.names_in(:en) {
    is_copy = flags.repoint and not sample.displaced(tree, name).is_empty()
    ending = "{tree[name].name}{if is_copy { ", repointed" } else { "" }}"
    said = lines.first_where(line => line.starts_with("  {name.path}: "))
    is_lacking = counted.has(name) and tree[name] != reader
    expect said?.cut_text("; using ").1 == if is_lacking { ending[..] } else { none }
  }

  // It names each of the language's withdrawn files that's left out.
  left_out =
    sample.names_in(reader).filter(name => sample.is_withdrawn(name) and tree.get(name) != reader)
  expect lines.filter_map(line => line.strip_suffix(": {not_published}")?.trim()).sorted()
    == left_out.map(name => name.path).sorted()

  // It also counts the language's own files that are links.
  linked = Name.all.count(name => is_linked(sample, reader, name, flags))
  counts = lines.filter_map(line => line.strip_prefix("  identical to en, so linked: "))
  expect counts.join(" ") == if linked == 0 { "" } else { "{linked}" }
}

// What `listing` should say of the live site, in sorted order.
pub fn expected_listing(sample: Sample, flags: Flags) -> List<Text> {
  var lines = List<Text>()
  for reader in Code.all {
    tree = expected_tree(sample, reader, flags.repoint)
    for name, origin in tree {
      displaced = if flags.repoint { sample.displaced(tree, name) } else { [] }
      holder = if is_linked(sample, origin, name, flags) { Code.en } else { origin }
      lines.push(
        if holder == reader or not displaced.is_empty() {
          "{reader.name}/{name.path}: {contents_of(sample, origin, name, displaced)}"
        } else {
          "{reader.name}/{name.path} -> {way_up(name)}../{holder.name}/{name.path}"
        }
      )
    }
  }

  lines.sorted()
}

fn expected_tree(sample: Sample, reader: Code, repoint: Bool) -> Map<Name, Code> {
  if repoint { sample.repointed_tree(reader) } else { sample.tree(reader) }
}

fn is_linked(sample: Sample, code: Code, name: Name, flags: Flags) -> Bool {
  flags.link_identical and sample.is_linked(code, name, flags.repoint)
}
