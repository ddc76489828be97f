fn captioned(page: Str) -> List<Text> { shown_by("hi", "tax/pan.html", page).captioned.keys() }

fn in_figure(address: Str) -> List<Text> { captioned("<figure><img src='{address}'></figure>") }

expect is_page("a/index.html") and is_page("OLD.HTM")
expect not is_page("html") and not is_page("a.html/map.png")

test "only a picture inside a figure is captioned" {
  page = "<img src=a.png><FIGURE><figure><img src=b.png></figure><IMG SRC=c.png></FIGURE>"
    + "</figure><img src=d.png><figure><img src=e.png>"
  found = shown_by("hi", "index.html", page)
  expect found.captioned.keys() == ["b.png", "c.png", "e.png"]
  expect found.uncaptioned.keys() == ["a.png", "d.png"]
}

test "comments, scripts and links show no pictures" {
  expect captioned("<figure><!-- <img src=a.png> --><script>'<img src=b.png>'</script>") == []
  expect captioned("<figure><a href=c.png>large</a></figure>") == []
}

test "every way to show a picture counts" {
  page = "<figure><picture><source srcset='a.webp 1x,b,c.webp 2x, d.webp, e.webp'></picture>"
    + "<object data=f.svg></object><embed src=g.svg><svg><image href=h.png /></svg>"
    + "<video src=i.mp4 poster=j.png></video></figure>"
  expect shown_by("hi", "index.html", page).captioned.keys().join(" ")
    == "a.webp b,c.webp d.webp e.webp f.svg g.svg h.png i.mp4 j.png"
}

test "a picture that a script loads later is captioned" {
  expect captioned("<figure><img data-src=a.png data-srcset='b.png 2x'>")
    == ["tax/a.png", "tax/b.png"]
}

test "an address is read as a browser reads it" {
  address = each("map.png", "./map.png", " map.png?v=2#top ", "../tax/map.png", "/tax//map.png")
  expect in_figure(address) == ["tax/map.png"]
  expect in_figure(`..\img\a%20b&amp;c.png`) == ["img/a b&c.png"]
  expect in_figure("%E0%A4%95.png") == ["tax/क.png"]
  expect in_figure("100%.png") == ["tax/100%.png"]
}

test "an address that leaves the language's folder stays outside it" {
  expect in_figure("../../en/tax/map.png") == ["../en/tax/map.png"]
  expect in_figure("../../../map.png") == ["../../map.png"]
}

test "pictures that aren't in the portal are left out" {
  expect in_figure(each("https://a.example/m.png", "//a.example/m.png", "data:,x", "", "#")) == []
}

test "the first base element says where addresses start" {
  figure = "<figure><img src=map.png></figure>"
  expect captioned("<base href='../img/'><base href='/'>{figure}") == ["img/map.png"]
  expect captioned("<base href='..'>{figure}") == ["map.png"]
  expect captioned("<base href='https://a.example/'>{figure}") == []
}

test "a picture is anchored if all its addresses go through the language's folder" {
  page = "<img src=/hi/a.png><img src=../../hi/b.png><img src=/c.png><img src=hi/d.png>"
    + "<img src=../e.png><img src=/hi/e.png><img srcset='/hi/f.png, ../f.png 2x'>"
    + "<base href=/hi/><img src=g.png>"
  expect shown_by("hi", "tax/pan.html", page).anchored == Set.of(["a.png", "b.png", "g.png"])
}

test "a page in UTF-16 is read too" {
  wide = "<figure><img src=map.png>".bytes.flat_map(byte => [byte, 0])
  expect shown_by("hi", "index.html", concat([[0xff, 0xfe], wide])).captioned.keys() == ["map.png"]
}

test "no address can crash the reader, or leave a dot or a gap in a path" (address: Text) {
  for picture in captioned("<figure><img src='{address}' srcset='{address}'>") {
    expect address.contains("%") or not "/{picture}".contains("/./")
    expect address.contains("%") or not "/{picture}".contains("//")
  }
}

test "a colon begins another site's address only after a scheme" {
  name = each("10:30.png", "चित्र:1.png", "Screenshot 10:30.png")
  expect in_figure(name) == ["tax/{name}"]
  expect in_figure(each("HTTPS://a.example/m.png", "web+a-1.b:m.png")) == []
}

test "a stray percent sign leaves the other escapes working" {
  expect in_figure("50%%20off.png") == ["tax/50% off.png"]
}

test "an address may be broken across lines" {
  expect in_figure("img/\n\tmap.png") == ["tax/img/map.png"]
  expect in_figure(each("/\n/a.example/m.png", "ht\ntps://a.example/m.png")) == []
}

test "two dots after a doubled slash only undo that slash" {
  expect in_figure("img//../map.png") == ["tax/img/map.png"]
}

test "a picture counts even if the base element names it too" {
  expect captioned("<base href=map.png><figure><img src=map.png><img src=''>") == ["tax/map.png"]
}

// What a file's name may be made of. Some pieces mean something else in an address unless escaped.
table Piece | text: Str | escaped: Str | needs_escape: Bool | fits_scheme: Bool {
  letter    | "m"       | "%6D"        | false              | true
  digit     | "1m"      | "%31m"       | false              | true
  plus      | "+"       | "%2b"        | false              | true
  hindi     | "क"       | "%E0%A4%95"  | false              | false
  space     | "m m"     | "m%20m"      | false              | false
  colon     | ":"       | "%3A"        | false              | false
  percent   | "%m"      | "%25m"       | false              | false
  escape    | "%20"     | "%2520"      | true               | false
  question  | "?"       | "%3F"        | true               | false
  hash      | "#"       | "%23"        | true               | false
}

// Ways from the folder tax back to itself.
table Detour | text: Str {
  stay       | "./"
  up         | "../tax/"
  down       | `img\..\`
  escaped    | "img/%2e%2E/"
  doubled    | ".//../"
  outside    | "../../hi/tax/"
}

// Ways to the folder tax from a Hindi page that's in it.
table Start | text: Str {
  here      | ""
  top       | "/tax/"
  language  | "/hi/tax/"
  escaped   | `\%68i/tax/`
}

// One of the many ways to write the address of a file in the page's own folder.
data Spelling {
  pieces: List<(Piece, Bool)>,  // each with whether it's escaped even if it needn't be
  detours: List<Detour>,
  start: Start,
  line_break_at: u8?,
}

fn Spelling.file(self) -> Text { "tax/{@pieces.map(piece => piece.0.text).join("")}.png" }

fn Spelling.folder(self) -> Text { @start.text + @detours.map(detour => detour.text).join("") }

fn Spelling.name(self) -> Text {
  var name = "", could_be_scheme = @pieces.first()?.0 == :letter
  for (piece, wants_escape) in @pieces {
    is_escaped = wants_escape or piece.needs_escape or (piece is :colon and could_be_scheme)
    name.add(if is_escaped { piece.escaped } else { piece.text })
    could_be_scheme = could_be_scheme and piece.fits_scheme and not is_escaped
  }

  "{name}.png"
}

fn Spelling.address(self) -> Text {
  whole = @folder() + @name()
  start = whole.first_bytes(Int(@line_break_at else return whole) % whole.size)
  "{start}\r\n\t{whole[start.size..]}"
}

test "however a picture's address is written, that file is found" (spelling: Spelling) {
  (before, after) = each(("", ""), (" \u{1}", "\u{1} "), ("", "?v=a:b/../c#top"))
  expect in_figure("{before}{spelling.address()}{after}") == [spelling.file()]
  for base in [spelling.folder(), spelling.address()] {
    expect captioned("<base href='{base}'><figure><img src='{spelling.name()}'>")
      == [spelling.file()]
  }
}

test "a picture in a frame, an old image tag or a lazy element is captioned" {
  element =
    each("<iframe src=map.svg></iframe>", "<image src=map.svg>", "<video data-src=map.svg></video>")
  expect captioned("<figure>{element}</figure>") == ["tax/map.svg"]
}

test "a frame that shows a page or a service has no picture" {
  expect captioned("<figure><iframe src='{each("chart.html", "maps/", "/embed?of=a.png")}'>") == []
}

test "an embedded page isn't a picture, whichever element names it" {
  element = each("<img src=b.html>", "<embed src=b.HTM>", "<object data=b.html></object>")
  expect captioned("<figure>{element}<img src=x.png>") == ["tax/x.png"]
}

test "a base element that a browser ignores hides no picture" {
  around = each("template", "svg")
  expect captioned("<{around}><base href=//a.example/></{around}><figure><img src=map.png>")
    == ["tax/map.png"]
}

// Each element that shows a picture, with @ where the attribute that names the file goes.
const ways_to_show: [(Str, Str)] = [
  ("<img @>", "src"),
  ("<img @>", "srcset"),
  ("<image @>", "src"),
  ("<image @>", "srcset"),
  ("<picture><source @><img></picture>", "srcset"),
  ("<video @></video>", "src"),
  ("<video @></video>", "poster"),
  ("<video><source @></video>", "src"),
  ("<iframe @></iframe>", "src"),
  ("<embed @>", "src"),
  ("<object @></object>", "data"),
  ("<svg><image @ /></svg>", "href"),
  ("<svg><image @ /></svg>", "xlink:href"),
]

// Markup that changes nothing about the pictures that a browser shows after it.
table Inert | markup: Str {
  comment   | "<!-- </figure><base href=//a.example/> -->"
  script    | "<script>'</figure><base href=//a.example/>'</script>"
  text_area | "<textarea></figure><base href=//a.example/></textarea>"
  template  | "<template><template></template><base href=//a.example/></template>"
  drawing   | "<svg><template /><base href=//a.example/ /></svg>"
  formula   | "<math><base href=//a.example/ /></math>"
  target    | "<base target=_blank>"
  stray_end | "</template>"
  figure    | "<figure></figure>"
}

test "however a figure shows a picture, and whatever comes first, it's found" (inert: List<Inert>) {
  before = inert.map(piece => piece.markup).join("")
  for (element, usual) in ways_to_show {
    for attribute in [usual, "data-src", "data-srcset"] {
      figure = "<figure>{before}{element.replace("@", "{attribute}='map.svg'")}</figure>"
      expect captioned(figure) == ["tax/map.svg"]
      expect captioned("{before}<base href=/img/>{figure}") == ["img/map.svg"]
    }
  }
}

// The folders that an address may pass through. Hindi may have subfolders with any of these names.
table Step | text: Str {
  own      | "hi/"
  other    | "en/"
  longer   | "history/"
  up       | "../"
  stay     | "./"
}

// A way through the served site, from its top or from a Hindi page's folder.
data Route {
  page_folders: List<Step>,
  is_from_top: Bool,
  steps: List<Step>,
  in_base: u8?,  // how many of the steps are in a base element, if there is one
}

test "any route that a browser follows into the page's language finds that file" (route: Route) {
  folders = route.page_folders.filter(step => step is not :up | :stay)
  var reached: List<Step> = if route.is_from_top { [] } else { [Step.own] + folders }
  var written = List<Str>()
  for step in route.steps {
    if step is :up and reached.pop() is none { continue }  // There's nothing above the site.
    if step is not :up | :stay { reached.push(step) }
    written.push(step.text)
  }

  start = if route.is_from_top { "/" } else { "./" }
  page = if route.in_base is some(count) {
    at = Int(count) % (written.size + 1)
    "<base href={start}{written[..at].join("")}><figure><img src={written[at..].join("")}m.png>"
  } else {
    "<figure><img src={start}{written.join("")}m.png>"
  }

  requested = "{reached.map(step => step.text).join("")}m.png"
  elsewhere = if route.is_from_top { requested } else { "../{requested}" }
  path = "{folders.map(step => step.text).join("")}a.html"
  expect shown_by("hi", path, page).captioned.keys()
    == [copy (requested.strip_prefix("hi/") else elsewhere)]
}

test "an address can come back by the language's code only from just outside its folder" {
  expect in_figure(each("../../hi/m.png", "../..//hi//m.png")) == ["m.png"]
  expect in_figure("../../../hi/m.png") == ["../../hi/m.png"]
  expect in_figure("../../../live/hi/m.png") == ["../../live/hi/m.png"]
}
