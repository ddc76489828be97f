// Finds the pictures that an HTML page shows, and which of them are captioned.
import html
import system
import extra/mime

// Paths from the top of the language's folder. One that leads out of it begins with "../".
pub type Pictures {
  pub readonly captioned: Set<Text> = Set(),
  pub readonly uncaptioned: Set<Text> = Set(),
  pub readonly anchored: Set<Text> = Set(),  // those whose every address is anchored
}
  claim every picture in @captioned { not is_page(picture) }
  claim every picture in @uncaptioned { not is_page(picture) }

pub fn Pictures.new() -> Pictures { Pictures {} }

// Counts as captioned whichever of these the page shows outside a figure.
pub fn Pictures.caption(edit self, pictures: Set<Text>) {
  @captioned.add_all(@uncaptioned.intersection(pictures))
}

// One place where a page names a picture.
pub data Address {
  picture: Text,
  is_in_figure: Bool,
  // It goes through the language's folder, as /hi/m.png does, so it leads there from any tree.
  is_anchored: Bool,
  depth: Int,      // how many folders below the top of the site a relative address starts here
  tag_start: Int,  // where the tokenizer stood in the page's text, before it returned the tag
  attribute: Text,
  path: Span,  // what comes before any query or fragment, in the attribute's decoded value
}

pub data Span { start: Int, end: Int }

pub fn is_page(path: Str) -> Bool {
  (_, some(extension)) = path.cut_last('.') else return false
  extension.equals_no_case_ascii("html") or extension.equals_no_case_ascii("htm")
}

// Returns the pictures of the language's page at `path`, apart from those on other sites. A picture
// is captioned if it's inside a <figure>. `folders` has the paths that are known to be folders.
pub fn shown_by(language: Str, path: Str, contents: [u8], folders: Set<Text> = Set()) -> Pictures {
  addresses = addresses_in(language, path, text_of(contents), folders)
  var found = Pictures {}
  for address in addresses {
    edit kind = if address.is_in_figure { found.captioned } else { found.uncaptioned }
    kind.add(address.picture)
    if address.is_anchored { found.anchored.add(address.picture) }
  }

  for address in addresses {
    if not address.is_anchored { _ = found.anchored.swap_remove(address.picture) }
  }

  found
}

pub fn text_of(contents: [u8]) -> Text { mime.decode_web_page_lossy(contents, "text/html") }

// Returns each address in the page's text that's a picture's.
pub fn addresses_in(
  language: Str,
  path: Str,
  text: Str,
  folders: Set<Text> = Set(),
) -> List<Address> {
  claim every address in result { not is_page(address.picture) }

  page = Place { names: path.split('/').map(name => copy name) }
  var base: Place? = page, has_base = false, found = List<Address>()
  var tokens = html.tokenizer(text), open_figures = 0, open_templates = 0
  loop {
    tag_start = tokens.position
    token = tokens.next() else return found
    open_figures = open_after(token, "figure", open_figures)
    open_templates = open_after(token, "template", open_templates)
    :start(tag) = token else continue
    is_base = tag.name == "base" and not tag.foreign and open_templates == 0
    if is_base and not has_base and tag.get("href") is some(address) {
      (base, has_base) = (local_path(address).map(local => resolve(page, local)), true)
    }

    start = base else continue
    for attribute in picture_attributes(tag.name) {
      value = tag.get(attribute) else continue
      for span in address_spans(attribute, value) {
        local = local_path(value[span.start..span.end]) else continue
        if local.is_empty() { continue }  // An empty address shows nothing.
        (picture, is_anchored) = file_at(resolve(start, local), language)
        if is_embedded_page(tag.name, picture, folders) { continue }
        found.push(Address {
          picture,
          is_in_figure: open_figures > 0,
          is_anchored,
          depth: start.depth(),
          tag_start,
          attribute,
          path: path_span(value, span),
        })
      }
    }
  }
}

// How many elements of this name are open after the token, if `open` were before it. Only in SVG
// and MathML does /> close one.
fn open_after(token: html.Token, element: Str, open: Int) -> Int {
  match token {
    :start(tag) if tag.name == element and not (tag.foreign and tag.is_self_closing) => open + 1
    :end(name) if name == element and open > 0 => open - 1
    else => open
  }
}

// Whether the element shows a page at this path. That stands alone, and isn't a picture.
fn is_embedded_page(element: Str, path: Str, folders: Set<Text>) -> Bool {
  is_page(path) or match element {
    // A frame more often shows a page or a service, whose address needn't name a file at all.
    "iframe" => not has_picture_extension(path)
    "object" | "embed" => is_folder(path, folders)
    else => false
  }
}

// The top of the language's folder has an empty path.
fn is_folder(path: Str, folders: Set<Text>) -> Bool {
  path.is_empty() or path.ends_with("/") or folders.has(path)
}

fn has_picture_extension(path: Str) -> Bool {
  (_, some(extension)) = path.cut_last('.') else return false
  extension.lower_ascii() is "svg" | "png" | "jpg" | "jpeg" | "gif" | "webp" | "avif" | "pdf"
}

// The attributes that may name a picture in each element.
fn picture_attributes(element: Str) -> List<Str> {
  own: List<Str> = match element {
    "img" | "source" => ["src", "srcset"]
    "image" => ["href", "xlink:href", "src", "srcset"]  // Outside SVG, browsers take it for img.
    "video" => ["src", "poster"]
    "embed" | "iframe" => ["src"]
    "object" => ["data"]
    else => return []
  }

  own + ["data-src", "data-srcset"]  // Lazy loaders use these.
}

// Returns where each address is in an attribute's value.
fn address_spans(attribute: Str, value: Str) -> List<Span> {
  if attribute.ends_with("srcset") {
    srcset_spans(value)
  } else {
    [Span { start: 0, end: value.size }]
  }
}

// Reads a list such as "map.png 1x, map-large.png 2x". An address may have commas inside it.
fn srcset_spans(srcset: Str) -> List<Span> {
  var spans = List<Span>(), rest = srcset
  loop {
    rest = rest[rest.skip(0, srcset_separators)..]
    if rest.is_empty() { return spans }
    address = rest[..rest.find_in(spaces) else rest.size]
    start = srcset.size - rest.size
    spans.push(Span { start, end: start + address.trim_chars(",").size })
    rest = rest[address.size..]
    if not address.ends_with(",") { rest = rest[rest.find_or_end(',')..] }
  }
}

// Narrows an address to its path, without the spaces around it, its query or its fragment.
fn path_span(value: Str, address: Span) -> Span {
  written = value[address.start..address.end]
  start = address.start + written.skip(0, spaces_and_controls)
  Span { start, end: start + written.trim_chars(spaces_and_controls).cut('#').0.cut('?').0.size }
}

const spaces = ascii_set(" \t\n\r\u{c}")
const srcset_separators = ascii_set(", \t\n\r\u{c}")

// Returns the path in an address, or none if the picture is on another site or in the address
// itself. Browsers drop tabs and line breaks wherever they are.
fn local_path(address: Str) -> Text? {
  unbroken = address.trim_chars(spaces_and_controls).split_in(breaks).list().join("")
  path = unbroken.cut('#').0.cut('?').0.replace("\\", "/")
  if path.starts_with("//") or has_scheme(path) { none } else { path }
}

fn has_scheme(address: Str) -> Bool {
  address.get(address.skip(0, scheme_characters)) == ':' and address[0].is_letter()
}

const spaces_and_controls = ascii_set_where(c => c <= ' ')
const breaks = ascii_set("\t\n\r")

const scheme_characters =
  ascii_set_where(c => c.is_letter() or c.is_digit() or c is '+' | '-' | '.')

// What's between the slashes of a path, which starts at "/" or else at the top of the language's
// folder. A browser keeps the empty name in a doubled slash, and a server passes over it.
data Place { names: List<Text> = [], is_absolute: Bool = false }

// How many folders are between the top of the site and this place. Nothing is above that top.
fn Place.depth(self) -> Int {
  folders = @names.size - 1
  climbs = @names.count(name => name == "..")
  if climbs > 0 { return folders - climbs }
  if not @is_absolute { return folders + 1 }  // The language's folder counts too.

  // The first slash is no folder.
  if folders > 0 and @names[0] == "" { folders - 1 } else { folders }
}

// Returns what a browser would ask for on finding this path in the page at `base`.
fn resolve(base: Place, path: Str) -> Place {
  if path.is_empty() { return base }
  var place = if path.starts_with("/") { Place { is_absolute: true } } else { base }
  _ = place.names.pop()

  names = path.split('/').map(part => system.decode_file_name(part.bytes.percent_decode_lenient()))
  for name in names {
    if name == ".." and not place.names.is_empty() and place.names.last() != ".." {
      _ = place.names.pop()
    } else if name != "." {
      place.names.push(name)
    }
  }

  if names.last() is some("." | "..") { place.names.push("") }  // It's a folder.
  place
}

// Returns the place's path from the top of the language's folder, and whether the place names that
// folder. For Hindi, "/hi/", "../hi/" and "/" all lead there. A slash at the end is kept, since
// "map.png/" isn't the file map.png.
fn file_at(place: Place, language: Str) -> (Text, Bool) {
  names = place.names.filter(name => name != "")
  steps_to_top = match names {
    ["..", folder, ..] if folder == language => 2
    [folder, ..] if folder == language and place.is_absolute => 1
    else => 0
  }

  path = names[steps_to_top..].join("/")
  (if path != "" and place.names.last() == "" { "{path}/" } else { path }, steps_to_top > 0)
}
