// Finds what the editors have to mend before a complete site can be built from their editions.
import ./edition { Edition }
import ./languages { Language }
import ./names { content_path }
import ./pictures { is_page }

// Returns a message for each mistake.
pub fn mistakes_in(editions: Map<Language, Edition>, source: Str) -> List<Text> {
  gaps_in_source(editions[source], source) + name_clashes(editions)
}

// The source is every language's last resort, so it has to be whole.
fn gaps_in_source(source: Edition, language: Str) -> List<Text> {
  (top, list) = ("content/{language}", "revisions/{language}.csv")
  var gaps = List<Text>()
  if source.captioned.is_empty() { gaps.push("{top}: the source has no pages") }
  for path in source.files {
    if (is_page(path) or source.listing.blank.has(path))
        and not source.listing.revisions.has(path) {
      gaps.push("{list}: {path} has no revision")
    }

    for picture in source.pictures_of(path) {
      if not source.files.has(picture) {
        gaps.push("{top}/{path}: its picture {picture} is missing")
      }
    }
  }

  for path, _ in source.listing.revisions {
    if not source.files.has(path) { gaps.push("{list}: {path} isn't a file in {top}") }
  }

  gaps
}

// Any two languages' files may end up in one tree, where a name can't be both a file and a folder.
fn name_clashes(editions: Map<Language, Edition>) -> List<Text> {
  var folders = Map<Text, Language>()
  for language, edition in editions {
    for path in edition.files {
      var rest = path[..]
      while rest.cut_last('/') is (parent, some(_)) and not folders.has(parent) {
        folders[parent] = language
        rest = parent
      }
    }
  }

  var clashes = List<Text>()
  for language, edition in editions {
    for path in edition.files {
      other = folders.get(path) else continue
      clashes.push("{content_path(language, path)} is a file, but a folder in {other}")
    }
  }

  clashes
}
