import file_details
import system { FakeDisk }
import ./compare { piece_size }

const figure = "<figure><img src=map.png></figure>"

fn disk_with_source() -> FakeDisk {
  var disk = FakeDisk.new()
  disk.write_file("portal/languages.json", `{"source": "en", "substitutes": {"hi": []}}`)
  disk.write_file("portal/revisions/en.csv", "path,revision\ntax/pan.html,2\n")
  disk.write_file("portal/content/en/tax/pan.html", "{figure}<img src=../logo.png>")
  disk.write_file("portal/content/en/tax/map.png", "map")
  disk
}

with Fs, Disk, FileInfo, FileControl = disk_with_source()

fn put(path: Str, contents: Str) { Fs.write_file("portal/{path}", contents) }

fn loaded() -> Portal { load("portal") }

fn mistakes() -> List<Text> {
  _ = loaded() catch Mistakes { messages } { return messages }
  []
}

test "the source's files, pictures and revisions are read" {
  portal = loaded()
  expect portal.source().files.keys() == ["tax/map.png", "tax/pan.html"]
  expect portal.source().pictures_of("tax/pan.html") == ["tax/map.png"]
  expect portal.source().listing.revisions["tax/pan.html"] == "2"
}

test "a language that nobody has started has no files" {
  expect loaded().editions["hi"].files.is_empty()
}

test "a folder that can't be read isn't taken for an empty one" {
  put("content/hi/tax/pan.html", "")
  put("revisions/hi.csv", "path,revision\n")
  file_details.chmod(each("portal/content/hi", "portal/content/hi/tax", "portal/revisions"), 0)
  expect loaded() fails io.Error { reason: :denied, .. }
}

test "a picture stays captioned if the translator drops its figure" {
  put("content/hi/tax/pan.html", "<img src=map.png><img src=../logo.png>")
  expect loaded().editions["hi"].pictures_of("tax/pan.html") == ["tax/map.png"]
}

test "a page's anchored pictures are noted if they're captioned" {
  put("content/hi/tax/pan.html", "<img src=/hi/tax/map.png><img src=/hi/logo.png>")
  expect loaded().editions["hi"].anchored["tax/pan.html"] == ["tax/map.png"]
  expect loaded().source().anchored.is_empty()
}

test "another page's figure captions only a picture that the language has and the source lacks" {
  images = "<img src=own.png><img src=lost.png><img src=tax/map.png>"
  put("content/hi/a.html", "{images}<img src=plain.png>")
  put("content/hi/b.html", "<figure>{images}</figure>")
  for picture in ["own.png", "plain.png", "tax/map.png"] { put("content/hi/{picture}", "") }
  expect loaded().editions["hi"].pictures_of("a.html") == ["own.png"]
}

test "links and hidden names aren't translations" {
  put("content/hi/.git/config", "")
  file_details.make_symlink("../en/tax", "portal/content/hi/tax")
  portal = loaded()
  expect portal.editions["hi"].files.is_empty()
  expect portal.ignored.keys() == ["content/hi/.git", "content/hi/tax"]
}

test "a backup is no file of its language, for a figure or for the revisions" {
  put("content/en/tax/pan.html", "<figure><img src=map.png.bak></figure>")
  for path in ["tax/map.png.bak", "form.pdf~", "form.pdf.orig"] { put("content/en/{path}", "") }
  put("revisions/en.csv", "path,revision\ntax/pan.html,2\nform.pdf~,1\nform.pdf.orig,\n")
  expect mistakes() == [
    "content/en/tax/pan.html: its picture tax/map.png.bak is missing",
    "revisions/en.csv: form.pdf~ isn't a file in content/en",
  ]
}

test "a link is a backup if it's named as one, and never an unlisted language" {
  file_details.make_symlink("tax", "portal/content/en/tax.bak")
  file_details.make_symlink("en", "portal/content/english")
  expect loaded().ignored.map((path, why) => (copy path, why)) == [("content/en/tax.bak", :backup)]
}

test "every gap in the source is reported" {
  put("content/en/new.html", figure)
  put("revisions/en.csv", "path,revision\ntax/pan.html,2\nfrom.pdf,1\n")
  expect mistakes() == [
    "revisions/en.csv: new.html has no revision",
    "content/en/new.html: its picture map.png is missing",
    "revisions/en.csv: from.pdf isn't a file in content/en",
  ]
}

test "an empty source can't empty the site" {
  io.remove_tree("portal/content")
  io.remove_tree("portal/revisions")
  expect mistakes() == ["content/en: the source has no pages"]
}

test "a name can't be a file in one language and a folder in another" {
  put("content/hi/tax", "")
  expect mistakes() == ["content/hi/tax is a file, but a folder in en"]
}

test "a damaged list is named" {
  put("revisions/hi.csv", "path,revision\na.html,1\na.html,1\n")
  expect mistakes() == ["revisions/hi.csv: a.html has two revisions"]
  put("languages.json", `{"source": "en", "substitutes": {"hi": ["xx"]}}`)
  expect mistakes() == ["languages.json: hi borrows from xx, which isn't a listed language"]
}

test "a file that an editor saves during a run isn't passed off as the one that was planned" {
  portal = loaded()
  var contents = List<u8>()
  portal.read_with("en", "tax/map.png", chunk => contents.extend(chunk))
  expect contents == "map".bytes

  io.save("portal/content/en/tax/map.png", "new")
  expect portal.read_with("en", "tax/map.png", _ => {}) fails io.Error { reason: :changed, .. }
}

test "a file that changes while it's being read isn't passed off as the one that was planned" {
  expect loaded().read_with("en", "tax/map.png", _ => {
    io.open_to_write("portal/content/en/tax/map.png").add("more")
  }) fails io.Error { reason: :changed, .. }
}

// What a row of the source's revisions may name.
table Listed | path: Str      | is_source_file: Bool {
  page       | "tax/pan.html" | true
  picture    | "tax/map.png"  | true
  form       | "form.pdf"     | true
  folder     | "tax"          | false
  hidden     | ".form.pdf"    | false
  hindi_only | "font.woff2"   | false
  nothing    | ""             | false
}

table Blank | cell: Str {
  empty     | ""
  spaces    | "  "
  quoted    | `""`
}

test "no translation of a listed file passes as current unless its revision is the source's" (
  blank_rows: List<(Listed, Blank)>,
  revised: List<Listed>,
  are_blanks_first: Bool,
) {
  files = Listed.all.filter(file => file.is_source_file)
  for file in files { put("content/hi/{file.path}", "old") }
  for path in ["en/form.pdf", "en/.form.pdf", "hi/font.woff2"] { put("content/{path}", "") }
  put("revisions/hi.csv", "path,revision\n{files.map(file => "{file.path},2019\n").join("")}")

  blanks = blank_rows.map(((file, blank)) => " {file.path} ,{blank.cell}\n").join("")
  labels = files.filter(file => revised.has(file)).map(file => "{file.path},2027\n").join("")
  put(
    "revisions/en.csv",
    "path,revision\n{if are_blanks_first { blanks + labels } else { labels + blanks }}",
  )

  listed =
    files.filter(file => file is :page or revised.has(file) or blank_rows.any(row => row.0 == file))
  unrevised = listed.filter(file => not revised.has(file))
  expect mistakes().sorted()
    == unrevised.map(file => "revisions/en.csv: {file.path} has no revision").sorted()
  if not unrevised.is_empty() { return }

  portal = loaded()
  for file in files {
    expect (portal.editions["hi"].flaw_in(file.path, portal.source()) is none)
      == not listed.has(file)
  }
}

test "a file matches the source's only if it has the same bytes" {
  contents = each("map", "Map", "maP", "ma", "map\n", "")
  put("content/hi/tax/map.png", contents)
  expect loaded().matches_source("hi", "tax/map.png") == (contents == "map")
}

test "a file of any size is compared from its first byte to its last" {
  size = each(0, 1, piece_size - 1, piece_size, piece_size + 1, 2 * piece_size + 7)
  var film = List.filled_by(size, at => u8(at % 251))
  for language in ["en", "hi"] { Fs.write_file("portal/content/{language}/film.mp4", film) }
  expect loaded().matches_source("hi", "film.mp4")

  if size == 0 { return }
  film[each(0, size / 2, size - 1)] += 1
  Fs.write_file("portal/content/hi/film.mp4", film)
  expect not loaded().matches_source("hi", "film.mp4")
}

test "a file that has changed since the portal was loaded isn't taken to match or to differ" {
  put("content/hi/tax/map.png", "map")
  portal = loaded()
  put("content/{each("en", "hi")}/tax/map.png", "a new map")
  expect portal.matches_source("hi", "tax/map.png") fails io.Error { reason: :changed, .. }
}

// Each way for a figure to name something, with @ where the address goes.
table Element | markup: Str                  | shows_pages: Bool {
  object      | "<object data='@'></object>" | true
  embed       | "<EMBED src='@'>"            | true
  lazy_embed  | "<embed data-src='@'>"       | true
  img         | "<img src='@'>"              | false
  video       | "<video poster='@'></video>" | false
}

// What an address in tax/pan.html may lead to.
type Reached = any_folder | folder_if_there | file

table Target | address: Str     | path: Str      | reached: Reached {
  slash      | "maps/"          | "tax/maps/"    | :any_folder
  query      | "maps/?at=a.png" | "tax/maps/"    | :any_folder
  backslash  | `maps\`          | "tax/maps/"    | :any_folder
  dotted     | "map.png/"       | "tax/map.png/" | :any_folder
  here       | "."              | "tax/"         | :any_folder
  up         | "../"            | ""             | :any_folder
  root       | "/"              | ""             | :any_folder
  outside    | "../../"         | "../"          | :any_folder
  bare_here  | "../tax"         | "tax"          | :any_folder
  bare       | "maps"           | "tax/maps"     | :folder_if_there
  bare_top   | "/tax/maps#top"  | "tax/maps"     | :folder_if_there
  lost       | "lost"           | "tax/lost"     | :file
  same_start | "map"            | "tax/map"      | :file
  picture    | "map.png"        | "tax/map.png"  | :file
}

// What a language has under the name tax/maps.
type Maps = nothing | bare_folder | folder_with_page

test "a figure captions all that it names, except a folder in an element that can show a page" (
  shown: List<(Element, Target)>,
  maps: [Maps; 2],
  is_in_source: Bool,
) {
  var rows = "path,revision\ntax/pan.html,2\n"
  for at, language in ["en", "hi"] {
    if maps[at] is :bare_folder { put("content/{language}/tax/maps/.keep", "") }
    if maps[at] is :folder_with_page { put("content/{language}/tax/maps/old/index.html", "page") }
  }

  if maps[0] is :folder_with_page { rows.add("tax/maps/old/index.html,1\n") }
  put("revisions/en.csv", rows)
  markup = shown.map(((element, target)) => element.markup.replace("@", target.address)).join("")
  put("content/{if is_in_source { "en" } else { "hi" }}/tax/pan.html", "<figure>{markup}")

  is_there = maps[0] is not :nothing or (not is_in_source and maps[1] is not :nothing)
  var captioned = List<Text>()
  for (element, target) in shown {
    is_folder = target.reached is :any_folder or (target.reached is :folder_if_there and is_there)
    if not (is_folder and element.shows_pages) { captioned.push_unique(target.path) }
  }

  if is_in_source {
    expect mistakes() == captioned
      .filter(path => path != "tax/map.png")
      .map(path => "content/en/tax/pan.html: its picture {path} is missing")
  } else {
    expect loaded().editions["hi"].pictures_of("tax/pan.html") == captioned
  }
}

test "a folder with nothing to publish doesn't hide the other language's picture of that name" {
  (with_file, with_folder) = each(("en", "hi"), ("hi", "en"))
  put("content/{with_file}/tax/chart", "chart")
  put("content/{with_folder}/tax/chart/.keep", "")
  put("content/hi/tax/pan.html", "<figure><object data=chart>")
  expect loaded().editions["hi"].pictures_of("tax/pan.html") == ["tax/chart"]
}
