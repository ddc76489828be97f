// A language's revisions file, which names the source revision behind each translated file. The
// source's own names the current ones.
import csv
import ./mistake { Mistake }

// Each file's revision, by its path. A revision is any label, and is only compared for equality.
pub type Revisions = Map<Text, Text>

// What a revisions file says. `blank` has the path in each row that gives no revision.
pub data Listing { revisions: Revisions = Revisions(), blank: Set<Text> = Set() }

pub fn Listing.has_row(self, path: Str) -> Bool { @revisions.has(path) or @blank.has(path) }

data Row { path: Text, revision: Text }

Row is csv.Csv

pub fn parse(bytes: [u8]) -> Listing {
  text = bytes.utf8() else fail Mistake { message: "it isn't UTF-8" }
  rows = csv.decode<Row>(text, ',') catch e { fail Mistake { message: "{e}" } }
  var listing = Listing {}
  for row in rows {
    (path, revision) = (row.path.trim(), row.revision.trim())
    if revision.is_empty() {
      listing.blank.add(path)
      continue
    }

    if listing.revisions.has(path) { fail Mistake { message: "{path} has two revisions" } }
    listing.revisions[path] = revision
  }

  listing
}

test "a spreadsheet's export is read" {
  export = "\u{feff}path,translator,revision\r\n\"a,b.html\",Asha, 7 \r\n,,\r\nc.html,Ravi,\r\n"
  expect parse(export).revisions == Map.of_pairs([("a,b.html", "7")])
  expect parse(export).blank.keys() == ["", "c.html"]
}

test "a file can't have two revisions" {
  expect parse("path,revision\na.html,1\na.html,2\n") fails Mistake {
    message: "a.html has two revisions",
  }
}

test "a damaged file is a mistake" {
  expect parse(each("", "a.html,1\n", "path,revision\n\"a.html,1\n")) fails Mistake { .. }
  expect parse([0xff]) fails Mistake { message: "it isn't UTF-8" }
}
