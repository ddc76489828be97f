// Repoints img/h.png in English's tax/b.html.
fn repointed(page: [u8]) -> List<u8> { copy_of("en", "tax/b.html", page, ["img/h.png"]) }

// The page has `from` in place of each @, and its copy should have `to` there.
fn check(page: [u8], from: [u8], to: [u8]) {
  expect repointed(page.replace("@", from)) == page.replace("@", to)
}

const old_path = "../img/h.png"
const lent_path = "../../en/img/h.png"

test "an address leads to the lender's folder, and keeps its query and fragment" {
  ending = each("", "?v=2", "#top", "?a=1&amp;b=../img/h.png#c", "&#63;v=2", "&num;top")
  check(`<img src="@` + ending + `">`, each(old_path, "/img/h.png", `..\img/%68.png`), lent_path)
}

test "every address of the picture changes, in a figure or outside one" {
  page = "<img data-src=@ SRC = '@'><figure><video poster=\" @\n\"></video><object data=@></object>"
    + "<source srcset='g.png 1x,@ 2x,\r\n@, @?a,b 4x' src=@><svg><image xlink:href=@ /></svg>"
  check(page, old_path, lent_path)
}

test "comments, scripts, links and other pictures stay" {
  others = "<!-- <img src=../img/h.png> --><script>'<img src=../img/h.png>'</script>"
    + "<a href=../img/h.png>../img/h.png</a><img src=h.png alt=../img/h.png><img src=../img/g.png>"
  check(
    "{others}<img title='src=../img/h.png' src=@ src=../img/h.png>{others}",
    old_path,
    lent_path,
  )
}

test "an address that goes through the lender's folder stays" {
  check("<img src=/en/img/h.png><img src=@><img src=../../en/img/h.png>", old_path, lent_path)
  check("<base href=/en/><img src=img/h.png><img src=@>", "/img/h.png", "../en/img/h.png")
}

test "the new address starts from the base element" {
  (base, from, to) = each(
    ("../img/", "h.png", lent_path),
    ("..", "img/h.png", "../en/img/h.png"),
    ("/", "img/h.png", "en/img/h.png"),
    ("/img//index.html", "../h.png", lent_path),
    ("/../img/", "h.png", "../en/img/h.png"),
    ("../../", "/img/h.png", "en/img/h.png"),
    ("../../../../a/", "/img/h.png", "../en/img/h.png"),
  )
  check("<base href='{base}'><img src=@>", from, to)
}

test "character references, line breaks and empty tags don't move an address" {
  check(
    "</></><img srcset='a&amp;\u{0}\r\nb 1x&comma;&#32;@&#x20;2x'>",
    "..&sol;img/h&#46png",
    lent_path,
  )
  check("<svg></><![CDATA[]]></><image href='@'>", "../im\r\ng/h.png", lent_path)
  check("<base href=/><img src='&#x20@'>", "img/h.png", "./en/img/h.png")
}

test "a name is escaped to suit any attribute" {
  expect copy_of("en", "a.html", `<img src="a b,'क%23%FF.png">`, ["a b,'क#\u{10feff}.png"])
    == `<img src="../en/a%20b%2C%27%E0%A4%95%23%FF.png">`.bytes
}

test "UTF-8 and Windows-1252 are kept byte for byte, stray bytes included" {
  start = each("", "\u{feff}", "<meta charset=utf-8>", "<meta charset=windows-1252>")
  odd: List<u8> = each([0xe9], [0x81, 0x8d], [0xe0, 0xa4], [0xe0, 0xa4, 0x95], [0xf0, 0, 0xff])
  page = concat([start, odd, "<img alt=", odd, " src='@?", odd, "'>", odd, "<img src=@>", odd])
  check(page, concat([odd, "/../", old_path]), lent_path)
}

test "a name in Windows-1252 is asked for in UTF-8, as a browser does" {
  expect copy_of("en", "a.html", concat(["<img src=", [0xe9], ".png?", [0xe9], ">"]), ["é.png"])
    == concat(["<img src=../en/%C3%A9.png?", [0xe9], ">"])
}

test "another encoding is copied only if its bytes below 128 are all ASCII" {
  image = "<img src=@>"
  check(concat(["<meta charset=koi8-r>", [0xc1, 0xc2], image]), old_path, lent_path)

  shown = image.replace("@", old_path)
  wide = concat([[0xff, 0xfe], shown.bytes.flat_map(byte => [byte, 0])])
  japanese = concat(["<meta charset=shift_jis>", [0x83, 0x41], shown])
  expect repointed(each(wide, japanese)) fails CantRepoint { lender: "en", path: "tax/b.html" }
}

// The folders that a page may be in, and that a base element may pass through.
table Step | name: Str {
  lender   | "en"
  other    | "img"
  doubled  | ""
  up       | ".."
  stay     | "."
}

// Where a browser is after these steps from a folder of the site, which has nothing above its top.
fn browse(folder: [Str], steps: [Str]) -> List<Str> {
  var reached = copy folder
  for step in steps {
    if step == ".." { _ = reached.pop() } else if step != "." { reached.push(step) }
  }

  reached
}

test "from any page and base, a browser follows the new address to the lender's file" (
  page_folders: List<Step>,
  base: (Bool, List<Step>)?,
) {
  folders = page_folders.filter(step => step is :lender | :other).map(step => step.name)
  var head = "", start: List<Str> = ["hi"] + folders
  if base is some((is_from_top, steps)) {
    names = steps.map(step => step.name)
    head = "<base href='{(([if is_from_top { "/." } else { "." }] + names) + [""]).join("/")}'>"
    start = browse(if is_from_top { [] } else { start }, names)
  }

  page = (folders + ["a.html"]).join("/")
  copied = copy_of("en", page, "{head}<img src=/img/h.png>", ["img/h.png"]).utf8_lossy()
  address = copied.strip_prefix("{head}<img src=")?.strip_suffix(">") else panic("{copied}")
  expect not address.starts_with("/")
  expect browse(start, address.split('/').list()).filter(name => name != "")
    == ["en", "img", "h.png"]
}

// Parts of a page that are whole in themselves. Each @ is an address that has to change.
table Part | markup: Str {
  plain    | "<img src=@>"
  quoted   | "<IMG alt='>' Src\r\n=\r\n' @?v=1&amp;w#x '>"
  listed   | "<source srcset=\"g.png?a&lt;,b 1x&#44; @, @ 2x\" data-src=@>"
  framed   | "<iframe src=@><img src=../img/h.png></iframe>"
  drawn    | "<svg><![CDATA[<img src=../img/h.png>]]><image src=@ href=@ /></svg>"
  anchored | "<img src=/en/img/h.png>"
  comment  | "<!--<img src=../img/h.png>-->"
  script   | "<script><img src=../img/h.png></script>"
  figure   | "<figure>"
  empty    | "</>"
  text     | "&amp; <\u{0}\r\n"
  marked   | "\u{feff}"
  utf_8    | "<meta charset=utf-8>"
  western  | "<meta charset=windows-1252>"
}

test "whatever else a page holds, only the addresses change" (parts: List<(Part, List<u8>)>) {
  page = parts.flat_map(((part, stray)) => concat([part.markup, stray.map(byte => byte | 0x80)]))
  check(page, each(old_path, "&#47;img/ह/../h%2Epng"), lent_path)
}

// What a page's markup is made of, to be put together in any order.
const scraps: Text =
  "<img |<svg>|</>|<|>|<!--|-->|<base href=|src=|srcset=|'|\"| |,|&|&#x20|&#44|?|"
    + "\r|\n|\u{0}|é|/|../img/h.png|/img/h.png|g.png|<img src=../img/h.png|<img srcset='/img/h.png "

test "even in broken markup, the copy shows the same pictures, and the lender's from any tree" (
  chosen: List<u8>,
) {
  pieces = scraps.split('|').list()
  page = chosen.map(at => pieces[Int(at) % pieces.size]).join("")
  copied = repointed(page)
  before = pictures.addresses_in("en", "tax/b.html", page)
  after = pictures.addresses_in("en", "tax/b.html", pictures.text_of(copied))
  expect after.map(address => copy address.picture) == before.map(address => copy address.picture)
  expect after.all(address => address.picture != "img/h.png" or address.is_anchored)
  expect repointed(copied) == copied
}
