// Tells the editors what each language still lacks, and why.
import printf
import ./edition { Edition, Flaw, is_orphan }
import ./plan { Tree }

// Returns a heading for one language, and a line for each thing that it borrows or can't publish.
pub fn describe(language: Str, tree: Tree, edition: Edition, source: Edition) -> List<Text> {
  // Whatever has a revision needs translating. A captioned picture counts as part of its page.
  in_pages = source.all_captioned()
  needed = source.revisions.keys().filter(path => not in_pages.has(path)).sorted()
  borrowed = needed.filter(path => tree.origins[path] != language)

  var lines: List<Text> = ["{language}: {needed.size - borrowed.size} of {needed.size} translated"]
  for unit in borrowed {
    reason = why_borrowed(unit, tree, edition, source)
    ending = if tree.repointed.has(unit) { ", repointed" } else { "" }
    lines.push("  {unit}: {reason}; using {tree.origins[unit]}{ending}")
  }

  for path in edition.files {
    if is_orphan(path, source) and tree.origins.get(path) != language {
      lines.push("  {path}: not in the source, so not published")
    }
  }

  lines
}

fn why_borrowed(unit: Str, tree: Tree, edition: Edition, source: Edition) -> Text {
  if edition.flaw_in(unit, source) is some(flaw) { return explain(flaw) }
  for picture in edition.pictures_of(unit) {
    flaw = edition.flaw_in(picture, source, is_captioned: true) else continue
    return "its picture {picture} is {explain(flaw)}"
  }

  if tree.held_back.get(unit) is some(page) {
    return "shares a picture with {page}, and waits for it"
  }

  "goes with a page that's borrowed"  // Only the translation has it in a figure.
}

fn explain(flaw: Flaw) -> Text {
  match flaw {
    :missing => "missing"
    :no_revision => "not in the revisions file"
    :outdated(has, current) => "outdated (from revision {has}, now {current})"
    :empty => "empty"
  }
}

// Joins the lines, so that no name can break one or take over the terminal.
pub fn to_text(lines: [Text]) -> Text {
  lines.map(line => "{printf.replace_control_chars(line)}\n").join("")
}
