// A language's revisions file, which names the source revision behind each translated file. The
// source's own names the current ones.
import csv
import ./mistake { Mistake }

// Each file's revision, by its path. A revision is any label, and is only compared for equality.
pub type Revisions = Map<Text, Text>

data Row { path: Text, revision: Text }

Row is csv.Csv

pub fn parse(bytes: [u8]) -> Revisions {
  text = bytes.utf8() else fail Mistake { message: "it isn't UTF-8" }
  rows = csv.decode<Row>(text, ',') catch e { fail Mistake { message: "{e}" } }
  var revisions = Revisions()
  for row in rows {
    (path, revision) = (row.path.trim(), row.revision.trim())
    if revision.is_empty() { continue }  // The translation isn't ready yet.
    if revisions.has(path) { fail Mistake { message: "{path} has two revisions" } }
    revisions[path] = revision
  }

  revisions
}

test "a spreadsheet's export is read" {
  export = "\u{feff}path,translator,revision\r\n\"a,b.html\",Asha, 7 \r\n,,\r\nc.html,Ravi,\r\n"
  expect parse(export) == Map.of_pairs([("a,b.html", "7")])
}

test "a file can't have two revisions" {
  expect parse("path,revision\na.html,1\na.html,2\n") fails Mistake {
    message: "a.html has two revisions",
  }
}

test "a damaged file is a mistake" {
  expect parse(each("", "a.html,1\n", "path,revision\n\"a.html,1\n")) fails Mistake { .. }
  expect parse([0xff]) fails Mistake { message: "it isn't UTF-8" }
}
