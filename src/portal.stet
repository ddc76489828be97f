// Reads the editors' folder, and notices if it changes during a run.
//
//     languages.json      the source language, and each other language's substitutes
//     content/hi/…        a language's pages and other files
//     revisions/hi.csv    the source revision behind each of them
import io
import system
import ./checks { mistakes_in }
import ./compare { have_same_bytes }
import ./edition { Edition }
import ./languages { Language, Languages }
import ./mistake { Mistake, Mistakes }
import ./names { content_path, is_backup, is_name, is_plain, leads_down }
import ./pictures { Pictures, is_page }
import ./revisions { Listing }

pub type Portal {
  pub readonly languages: Languages,
  pub readonly editions: Map<Language, Edition> = Map(),
  pub readonly ignored: Map<Text, Ignored> = Map(),  // by their paths in the portal
  location: Path,
  folder: io.Folder,
  stats: Map<Text, io.Stat> = Map(),  // each file as it was first seen, by its path in the portal
}
  // Each language's code is the name of one folder.
  claim every language, _ in @editions { is_name(language) }

// Why something in content/ is neither read nor published.
pub table Ignored | reason: Str {
  not_plain       | "hidden, or not a plain file"
  backup          | "a backup"
  unlisted        | "not a listed language"
}

// Fails with the editors' mistakes, unless a complete site can be built from the folder.
pub fn load(take location: Path) -> Portal {
  // It reads the folder that has that name now.
  claim if succeeds {
    any io.Folder.open_to_read(_) returned opened { result.is_in(opened) }
  }

  folder = io.Folder.open_to_read(location)
  var stats = Map<Text, io.Stat>()
  listed = languages.parse(
    read_list(folder, "languages.json", edit stats)
  ) catch Mistake { message } {
    fail Mistakes { messages: ["languages.json: {message}"] }
  }

  var portal = Portal { languages: listed, location, folder, stats }
  in_source = portal.read_source()
  for language in portal.languages.translations() { portal.read_translation(language, in_source) }

  messages = mistakes_in(portal.editions, portal.languages.source)
  if not messages.is_empty() { fail Mistakes { messages } }

  for name in portal.unlisted_folders() { portal.ignored["content/{name}"] = :unlisted }
  portal
}

pub fn Portal.source(self) -> read Edition { @editions[@languages.source] }

pub spec fn Portal.is_in(self, folder: io.Folder) -> Bool { @folder == folder }

// Each file has been looked up again, and was as it had first been seen.
pub spec fn Portal.was_found_unchanged(self) -> Bool {
  every path, seen in @stats {
    any io.Folder.stat(_, at) returned found { at == path and found == seen }
  }
}

// Fails if a file has changed or gone since it was first seen. The portal's folder is opened again,
// as another may have taken its place.
pub fn Portal.check_unchanged(self) {
  claim if succeeds { @was_found_unchanged() }

  folder = io.Folder.open_to_read(@location)
  for path, seen in @stats {
    found = folder.stat(path) else fail folder.error(path, :missing)
    if found != seen { fail folder.error(path, :changed) }
  }
}

// Passes one of a language's files to `use`, a piece at a time. It fails if the file has changed
// since the portal was loaded, as a page might now be half written or have other pictures.
pub fn Portal.read_with<E>(self, language: Str, path: Str, use: fn([u8]) fails E | io.Error) {
  file = @folder.open(content_path(language, path))
  file.read_with(use)
  @check_as_seen(file, content_path(language, path))
}

// Whether a language's file has exactly the bytes of the source's file of the same name. It fails
// if it has read one that has changed since the portal was loaded.
pub fn Portal.matches_source(self, language: Str, path: Str) -> Bool {
  (own_path, source_path) = (content_path(language, path), content_path(@languages.source, path))
  if @stats[own_path].size != @stats[source_path].size { return false }

  (own, original) = (@folder.open(own_path), @folder.open(source_path))
  is_same = have_same_bytes(own, original)
  @check_as_seen(own, own_path)
  @check_as_seen(original, source_path)
  is_same
}

fn Portal.check_as_seen(self, file: io.File, path: Str) {
  if file.stat() != @stats[path] { fail file.error(:changed) }
}

// The size and date are noted before the reading, so that any later change shows.
fn read_list(folder: io.Folder, path: Str, edit stats: Map<Text, io.Stat>) -> List<u8> {
  file = folder.open(path)
  stats[path] = file.stat()
  file.read_all()
}

// A language's revisions, and what's in its folder and isn't ignored, by its path from there.
data Contents { listing: Listing, files: Set<Text> = Set(), folders: Set<Text> = Set() }

fn Portal.read_source(edit self) -> Contents {
  proved require is_name(@languages.source)

  found = @read_contents(@languages.source)
  shown = @read_pictures(@languages.source, found.files, found.folders)
  @add_edition(@languages.source, found, shown)
  found
}

fn Portal.read_translation(edit self, language: Str, in_source: Contents) {
  proved require is_name(language)

  found = @read_contents(language)
  var shown = @read_pictures(language, found.files, embeddable_folders(found, in_source))
  extend_captions(edit shown, @source())
  @add_edition(language, found, shown)
}

// The folders that a translation's pages can embed: its own and the source's. One that's empty
// isn't published, so it gives way to the other language's file of that name.
fn embeddable_folders(translation: Contents, source: Contents) -> Set<Text> {
  translation.folders.difference(source.files).union(source.folders.difference(translation.files))
}

fn Portal.add_edition(edit self, language: Str, take found: Contents, shown: Map<Text, Pictures>) {
  proved require is_name(language) and every path in found.files { leads_down(path) }

  var edition = Edition.new(take found.listing)
  for path in found.files {
    named = shown[path]
    anchored = named.anchored.intersection(named.captioned)
    is_empty = @stats[content_path(language, path)].size == 0
    edition.add(path, named.captioned.keys(), anchored.keys(), is_empty)
  }

  @editions[language] = edition
}

// Also notes each file's size and date, and what's ignored. A language that has no folder has no
// files yet.
fn Portal.read_contents(edit self, language: Str) -> Contents {
  claim if succeeds {
    every path in result.files { leads_down(path) }
  }

  // Revisions come first, so that a page which is replaced meanwhile can't pass for a newer one.
  var found = Contents { listing: @read_revisions(language) }
  top = "content/{language}"
  if not @folder.exists(top) { return found }
  for entry in @folder.walk(top, path => is_plain(path) and not is_backup(path)) {
    path = content_path(language, entry.name)
    if is_plain(entry.name) and is_backup(entry.name) {
      @ignored[path] = :backup
    } else if not is_plain(entry.name) or entry.stat.kind is not :file | :folder {
      @ignored[path] = :not_plain
    } else if entry.stat.kind is :file {
      @stats[path] = entry.stat
      found.files.add(entry.name)
    } else {
      found.folders.add(entry.name)
    }
  }

  found
}

fn Portal.read_revisions(edit self, language: Str) -> Listing {
  path = "revisions/{language}.csv"
  bytes = read_list(@folder, path, edit @stats) catch io.Error { reason: :missing, .. } {
    return Listing {}
  }

  revisions.parse(bytes) catch Mistake { message } {
    fail Mistakes { messages: ["{path}: {message}"] }
  }
}

// Returns what each of the files shows.
fn Portal.read_pictures(
  self,
  language: Str,
  files: Set<Text>,
  folders: Set<Text>,
) -> Map<Text, Pictures> {
  var shown = Map<Text, Pictures>()
  for path in files {
    shown[path] = if is_page(path) {
      pictures.shown_by(language, path, @folder.read(content_path(language, path)), folders)
    } else {
      Pictures()
    }
  }

  shown
}

// Takes all of a translation's files. A picture that one shows outside a figure is captioned too if
// the source's page captions it, or if the translation added it and any of its pages captions it.
// Such a picture goes only where a page takes it, and the source has none to put in its place.
fn extend_captions(edit files: Map<Text, Pictures>, source: Edition) {
  var added = Set<Text>()
  for _, shown in files {
    added.add_all(shown.captioned.filter(path => files.has(path) and not source.files.has(path)))
  }

  for path, edit shown in files {
    shown.caption(Set.of(source.pictures_of(path)))
    shown.caption(added)
  }
}

// Returns the folders in content/ that are neither hidden nor a language's, in byte order.
fn Portal.unlisted_folders(self) -> List<Text> {
  @folder.list("content")
    .filter(
      entry => entry.stat.kind is :folder and is_plain(entry.name) and not @editions.has(entry.name)
    )
    .map(entry => copy entry.name)
    .sorted_by(name => system.raw_name_bytes(name))
}
