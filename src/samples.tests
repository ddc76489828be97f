// A short way to write editions in tests.
import ./edition { Edition }
import ./revisions { Revisions }

// Each word is a file. "a.html@2:x.png,y.png" is a page at revision 2 that captions two pictures.
// One that's written "/x.png" is anchored.
pub fn edition_of(files: Str) -> Edition {
  var revisions = Revisions()
  for word in files.words() {
    if word.cut(':').0.cut('@') is (path, some(revision)) { revisions[path] = revision }
  }

  var edition = Edition.new(revisions)
  for word in files.words() {
    (file, pictures) = word.cut(':')
    captioned = (pictures else "").split(',').map(name => copy name).filter(name => name != "")
    anchored = captioned.filter_map(name => name.strip_prefix("/").map(rest => copy rest))
    edition.add(file.cut('@').0, captioned.map(name => copy name.trim_prefix("/")), anchored)
  }

  edition
}
