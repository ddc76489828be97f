// Makes the copy of a borrowed page that shows pictures from the lender's folder. Addresses are
// found in the page's decoded text, but replaced in its bytes, so all its other bytes are kept.
import html
import system
import html/scan
import ./pictures { Address }

// The page is in an encoding in which its addresses can't be replaced byte for byte.
pub data CantRepoint { lender: Text, path: Text }

// What has to take the place of `start..end` in a page's text.
data Replacement { start: Int, end: Int, text: Text }

// Returns the lender's page at `path`, with each address of the `displaced` pictures leading to the
// lender's folder from that path in any tree.
pub fn copy_of(lender: Str, path: Str, contents: [u8], displaced: [Text]) -> List<u8> {
  text = pictures.text_of(contents)

  // The ASCII characters are the landmarks between the text and the bytes. That works for UTF-8 and
  // for any encoding with one byte to a character, whatever stray bytes there are.
  if contents.filter(is_ascii) != text.bytes.filter(is_ascii) { fail CantRepoint { lender, path } }

  var result = List<u8>(), text_done = 0, bytes_done = 0
  for replacement in replacements_in(lender, path, text, Set.of(displaced)) {
    // An address has markup or a separator on both sides, and those are ASCII.
    before = text.bytes[text_done..replacement.start].count(is_ascii)
    inside = text.bytes[replacement.start..replacement.end].count(is_ascii)
    start = after_ascii(contents, bytes_done, before)
    result.extend(contents[bytes_done..start])
    result.extend(replacement.text)
    (text_done, bytes_done) = (replacement.end, after_ascii(contents, start, inside + 1) - 1)
  }

  result.extend(contents[bytes_done..])
  result
}

fn is_ascii(byte: u8) -> Bool { byte < 128 }

// Returns the offset just after the first `count` ASCII bytes from `start` on.
fn after_ascii(bytes: [u8], start: Int, count: Int) -> Int {
  var at = start, left = count
  while left > 0 {
    if is_ascii(bytes[at]) { left -= 1 }
    at += 1
  }

  at
}

// Returns them in the order of the text.
fn replacements_in(lender: Str, path: Str, text: Str, displaced: Set<Text>) -> List<Replacement> {
  // A displaced picture is a file, so it doesn't matter which other paths are folders.
  addresses = pictures.addresses_in(lender, path, text)
    .filter(address => displaced.has(address.picture) and not address.is_anchored)
  var replacements = List<Replacement>()
  for in_one_value in addresses.chunks_by(address => (address.tag_start, address.attribute)) {
    offsets = value_offsets(text, in_one_value[0].tag_start, in_one_value[0].attribute)
    for address in in_one_value {
      (start, end) = (offsets[address.path.start], offsets[address.path.end])
      replacements.push(Replacement {
        start,
        end,
        text: new_path(lender, address, text[start - 1]),
      })
    }
  }

  replacements.sorted_by(replacement => replacement.start)
}

// Returns where each byte of an attribute's decoded value is written in the text, and then where
// the value ends. `tag_start` is where the tokenizer stood before it returned the tag.
fn value_offsets(text: [u8], tag_start: Int, name: Str) -> List<Int> {
  var start = tag_start, attributes = List<scan.Attribute>()
  while text[start..].starts_with("</>") { start += 3 }  // The tokenizer passes over these.
  _ = scan.tag(text, start + 1, edit attributes)
  attribute = attributes.first_where(found => {
    text[found.name_start..found.name_end].equals_no_case_ascii(name)
  }) else panic("the tokenizer found this attribute")

  var offsets = List<Int>(), at: Int = attribute.value_start
  while at < attribute.value_end {
    (written, decoded) = first_sizes(text[at..attribute.value_end])
    offsets.grow_by(decoded, at)
    at += written
  }

  offsets.push(at)
  offsets
}

// The size of what a value starts with, as it's written and as it's decoded.
fn first_sizes(value: [u8]) -> (Int, Int) {
  match value {
    ['&', ..] if html.parse_reference(value[1..], in_attribute: true) is some((text, size)) =>
      (1 + size, text.size)
    ['\r', '\n', ..] => (2, 1)
    [0, ..] => (1, "\u{fffd}".size)
    else => (1, 1)
  }
}

// These mean the same in any encoding, between any quotes or none, and in a srcset.
const unescaped =
  ascii_set_where(c => c.is_letter() or c.is_digit() or c is '-' | '.' | '_' | '~' | '/')

// Returns the path from where the address starts to the lender's file, to follow the byte
// `previous`.
fn new_path(lender: Str, address: Address, previous: u8) -> Text {
  // The lender's code mustn't run on from a reference with no semicolon, such as &#x20.
  could_run_on = address.depth == 0 and (previous.is_letter() or previous.is_digit())
  way_up = if could_run_on { "./" } else { "../".repeat(address.depth) }
  "{way_up}{lender}/{system.raw_name_bytes(address.picture).percent_encode(unescaped)}"
}
