// A short way to write editions in tests.
import ./edition { Edition }
import ./languages { Language }
import ./revisions { Listing }

// Each word is a file. "a.html@2:x.png,y.png" is a page at revision 2 that captions two pictures.
// One that's written "/x.png" is anchored. "x.png@" has a blank revision, "-x.png@2" is a row with
// no file, and "!x.png" is empty.
pub fn edition_of(files: Str) -> Edition {
  var listing = Listing {}
  for word in files.words() {
    (path, some(revision)) =
      word.trim_prefix("-").trim_prefix("!").cut(':').0.cut('@') else continue
    if revision == "" { listing.blank.add(path) } else { listing.revisions[path] = revision }
  }

  var edition = Edition.new(listing)
  for word in files.words() {
    if word.starts_with("-") { continue }
    (file, pictures) = word.trim_prefix("!").cut(':')
    captioned = (pictures else "").split(',').map(name => copy name).filter(name => name != "")
    anchored = captioned.filter_map(name => name.strip_prefix("/").map(rest => copy rest))
    paths = captioned.map(name => copy name.trim_prefix("/"))
    edition.add(file.cut('@').0, paths, anchored, is_empty: word.starts_with("!"))
  }

  edition
}

// The editions of a portal whose source is English, from each other language's code and files.
pub fn editions_of(english: Str, others: [(Str, Str)]) -> Map<Language, Edition> {
  var editions = Map<Language, Edition>()
  editions["en"] = edition_of(english)
  for (language, files) in others { editions[language] = edition_of(files) }
  editions
}
