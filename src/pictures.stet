// Finds the pictures that an HTML page shows, and which of them are captioned.
import html
import system
import extra/mime

// Paths from the top of the language's folder. One that leads out of it begins with "../".
pub data Pictures { captioned: Set<Text> = Set(), uncaptioned: Set<Text> = Set() }

pub fn is_page(path: Str) -> Bool {
  (_, some(extension)) = path.cut_last('.') else return false
  extension.equals_no_case_ascii("html") or extension.equals_no_case_ascii("htm")
}

// Returns the pictures of the page at `path`, apart from those on other sites. A picture is
// captioned if it's inside a <figure>.
pub fn shown_by(path: Str, contents: [u8]) -> Pictures {
  text = mime.decode_web_page_lossy(contents, "text/html")
  var base: Text? = path, has_base = false, open_figures = 0, found = Pictures {}
  for token in html.tokenizer(text) {
    if token is :end(name) and name == "figure" and open_figures > 0 { open_figures -= 1 }
    :start(tag) = token else continue
    if tag.name == "figure" { open_figures += 1 }
    if tag.name == "base" and not has_base and tag.get("href") is some(address) {
      (base, has_base) = (resolve(path, address), true)
    }

    for address in picture_addresses(tag) {
      picture = resolve(base else continue, address) else continue
      if picture == base { continue }  // An empty address shows nothing.
      if open_figures > 0 { found.captioned.add(picture) } else { found.uncaptioned.add(picture) }
    }
  }

  found
}

// The attributes that may name a picture in each element.
fn picture_attributes(element: Str) -> List<Str> {
  match element {
    "img" | "source" => ["src", "srcset", "data-src", "data-srcset"]  // Lazy loaders use data-.
    "video" => ["src", "poster"]
    "embed" => ["src"]
    "object" => ["data"]
    "image" => ["href", "xlink:href"]
    else => []
  }
}

fn picture_addresses(tag: html.Tag) -> List<Text> {
  var addresses = List<Text>()
  for name in picture_attributes(tag.name) {
    value = tag.get(name) else continue
    if name.ends_with("srcset") {
      addresses.append(srcset_addresses(value))
    } else {
      addresses.push(value)
    }
  }

  addresses
}

// Reads a list such as "map.png 1x, map-large.png 2x". An address may have commas inside it.
fn srcset_addresses(srcset: Str) -> List<Text> {
  var addresses = List<Text>(), rest = srcset
  loop {
    rest = rest[rest.skip(0, srcset_separators)..]
    if rest.is_empty() { return addresses }
    address = rest[..rest.find_in(spaces) else rest.size]
    addresses.push(address.trim_chars(","))
    rest = rest[address.size..]
    if not address.ends_with(",") { rest = rest[rest.find_or_end(',')..] }
  }
}

const spaces = ascii_set(" \t\n\r\u{c}")
const srcset_separators = ascii_set(", \t\n\r\u{c}")

// Returns the path that a browser would ask for on finding this address in the page at `base`, or
// none if it's on another site or in the address itself. "/" is the top of the language's folder.
fn resolve(base: Str, address: Str) -> Text? {
  local = address.trim().cut('#').0.cut('?').0.replace("\\", "/")
  if local.starts_with("//") or local.cut('/').0.has(':') { return none }
  if local.is_empty() { return base }

  var folders: List<Text> = if local.starts_with("/") {
    []
  } else {
    base.split('/').map(s => copy s)
  }

  _ = folders.pop()
  var name = ""
  for part in local.split('/') {
    if name != "" { folders.push(name) }
    name = system.decode_file_name(part.bytes.percent_decode() else part.bytes)
    if name == ".." {
      if folders.is_empty() or folders.last() == ".." {
        folders.push("..")
      } else {
        _ = folders.pop()
      }
    }

    if name is "." | ".." { name = "" }
  }

  (folders + [name]).join("/")
}
