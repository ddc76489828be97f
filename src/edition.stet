// What the editors have supplied in one language, and which of it is fit to publish.
import ./languages { Language, Languages }
import ./names { leads_down }
import ./pictures { is_page }
import ./revisions { Listing }

// Every path here starts at the top of the language's folder.
pub type Edition {
  pub readonly listing: Listing,
  pub readonly files: Set<Text> = Set(),
  pub readonly empty: Set<Text> = Set(),                  // the files that have no bytes
  pub readonly captioned: Map<Text, List<Text>> = Map(),  // each page's captioned pictures
  // Those that a page addresses only through this language's folder, for the pages that have any.
  pub readonly anchored: Map<Text, List<Text>> = Map(),
}
  // Only pages have pictures, and no picture is a page.
  claim every page, pictures in @captioned {
    is_page(page) and every picture in pictures { not is_page(picture) }
  }
  claim every page, _ in @captioned { @files.has(page) }
  // No file's path leads out of the language's folder.
  claim every path in @files { leads_down(path) }

// Why a unit can't be published. The problem is with one of its pictures, or else with its first
// file.
pub data Flaw { problem: Problem, picture: Text? = none }

pub type Problem = missing | no_revision | outdated(has: Text, current: Text) | empty

pub fn Edition.new(take listing: Listing) -> Edition { Edition { listing } }

// Adds a file. Only a page has pictures.
pub fn Edition.add(
  edit self,
  path: Str,
  captioned: [Text] = [],
  anchored: [Text] = [],
  is_empty: Bool = false,
) {
  proved require leads_down(path) and every picture in captioned { not is_page(picture) }

  @files.add(path)
  if is_empty { @empty.add(path) }
  if is_page(path) {
    @captioned[path] = captioned
    if not anchored.is_empty() { @anchored[path] = anchored }
  }
}

pub fn Edition.pictures_of(self, path: Str) -> [Text] { @captioned.get(path) else [] }

// Whether the page shows this language's own picture in whichever tree it's served.
pub fn Edition.is_anchored(self, page: Str, picture: Str) -> Bool {
  @anchored.get(page) is some(pictures) and pictures.has(picture)
}

// A unit is what has to come from one language: a page with its captioned pictures, or any other
// file by itself. It's named by the path of its first file.
pub fn Edition.files_of(self, unit: Str) -> List<Text> {
  claim result == @paths_in(unit)

  [copy unit] + @pictures_of(unit)
}

// The same, for claims, so that a slip in the code can't change them too.
pub spec fn Edition.paths_in(self, unit: Str) -> [Text] {
  claim every path: Text { result.has(path) == (path == unit or @captions(unit, path)) }

  if @captioned.get(unit) is some(pictures) { [copy unit] + pictures } else { [copy unit] }
}

pub spec fn Edition.captions(self, page: Str, picture: Str) -> Bool {
  @captioned.get(page) is some(pictures) and pictures.has(picture)
}

// Returns the first thing that's wrong with a unit's files.
pub fn Edition.flaw_in(self, unit: Str, source: Edition) -> Flaw? {
  claim (result is none) == @has_whole(unit, source)

  if @problem_with(unit, source) is some(problem)
      and not (problem is :empty and may_be_empty(unit, source)) {
    return Flaw { problem }
  }

  for picture in @pictures_of(unit) {
    if @problem_with(picture, source) is some(problem) { return Flaw { problem, picture } }
  }

  none
}

// A file that has no revision in the source, such as a logo, can't be outdated.
fn Edition.problem_with(self, path: Str, source: Edition) -> Problem? {
  if not @files.has(path) { return :missing }
  if source.listing.revisions.get(path) is some(current) {
    has = @listing.revisions.get(path) else return :no_revision
    if has != current { return :outdated(has, current) }
  }

  if @empty.has(path) and not source.empty.has(path) { :empty } else { none }
}

// A file that stands alone and needs no translating, such as a style sheet, needs no bytes either.
fn may_be_empty(unit: Str, source: Edition) -> Bool {
  not is_page(unit) and not source.listing.revisions.has(unit)
}

// The file has bytes, or else the source's has none either.
pub spec fn Edition.has_content(self, path: Str, source: Edition) -> Bool {
  not @empty.has(path) or source.empty.has(path)
}

// The file is here, and was made from the source's present revision if that has one. A page or a
// listed file also has content.
pub spec fn Edition.has_current(self, path: Str, source: Edition) -> Bool {
  @files.has(path)
    and (not source.listing.revisions.has(path)
      or @listing.revisions.get(path) == source.listing.revisions.get(path))
    and (@has_content(path, source) or not (is_page(path) or source.listing.revisions.has(path)))
}

// All of the unit's files are here and current, and its pictures have content.
pub spec fn Edition.has_whole(self, unit: Str, source: Edition) -> Bool {
  @has_current(unit, source) and every picture in @pictures_of(unit) {
    @has_current(picture, source) and @has_content(picture, source)
  }
}

// Whether a file translates something that the source no longer has. A page does if the source
// lacks it. Any other file may be a language's own addition, such as a font, unless some
// translation's revisions name it.
pub fn is_withdrawn(path: Str, languages: Languages, editions: Map<Language, Edition>) -> Bool {
  claim result == counts_as_withdrawn(path, languages, editions)

  if editions[languages.source].files.has(path) { return false }
  is_page(path) or editions.any((language, edition) => {
    language != languages.source and edition.listing.has_row(path)
  })
}

// The same, for claims.
pub spec fn counts_as_withdrawn(
  path: Str,
  languages: Languages,
  editions: Map<Language, Edition>,
) -> Bool {
  opaque

  claim if editions.get(languages.source) is some(source) {
    if source.files.has(path) { not result } else if is_page(path) { result }
  }

  editions.has(languages.source)
    and not editions[languages.source].files.has(path)
    and (is_page(path) or any language, edition in editions {
      language != languages.source
        and (edition.listing.revisions.has(path) or edition.listing.blank.has(path))
    })
}

// A captioned picture goes only where its page does, unless the source has withdrawn the page and
// kept the picture.
pub spec fn Edition.is_tied_to_page(
  self,
  path: Str,
  languages: Languages,
  editions: Map<Language, Edition>,
) -> Bool {
  editions.has(languages.source) and any page, pictures in @captioned {
    pictures.has(path)
      and not (counts_as_withdrawn(page, languages, editions)
        and editions[languages.source].files.has(path))
  }
}

// The unit is whole and current, isn't part of a page, and isn't withdrawn.
pub spec fn Edition.has_ready(
  self,
  unit: Str,
  languages: Languages,
  editions: Map<Language, Edition>,
) -> Bool {
  editions.has(languages.source)
    and @has_whole(unit, editions[languages.source])
    and not @is_tied_to_page(unit, languages, editions)
    and not counts_as_withdrawn(unit, languages, editions)
}

// Returns the units that are fit to publish.
pub fn Edition.ready_units(
  self,
  languages: Languages,
  editions: Map<Language, Edition>,
) -> List<Text> {
  claim every unit in result {
    every path in @paths_in(unit) { @has_current(path, editions[languages.source]) }
  }

  claim every unit: Text { result.has(unit) == @has_ready(unit, languages, editions) }

  source = editions[languages.source]
  in_pages = @tied_to_pages(languages, editions)
  @files.keys().filter(unit => {
    not in_pages.has(unit)
      and not is_withdrawn(unit, languages, editions)
      and @flaw_in(unit, source) is none
  })
}

fn Edition.tied_to_pages(
  self,
  languages: Languages,
  editions: Map<Language, Edition>,
) -> Set<Text> {
  claim every path: Text {
    result.has(path) == @is_tied_to_page(path, languages, editions)
  }

  source = editions[languages.source]
  var tied = Set<Text>()
  for page, pictures in @captioned {
    is_page_withdrawn = is_withdrawn(page, languages, editions)
    tied.extend(pictures.filter(path => not (is_page_withdrawn and source.files.has(path))))
  }

  tied
}

pub fn Edition.has_its_pictures(self) -> Bool {
  @captioned.all((_, pictures) => pictures.all(picture => @files.has(picture)))
}

pub fn Edition.all_captioned(self) -> Set<Text> {
  claim every path: Text {
    result.has(path) == any _, pictures in @captioned { pictures.has(path) }
  }

  var all = Set<Text>()
  for _, pictures in @captioned { all.extend(pictures) }
  all
}
