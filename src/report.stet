// Tells the editors what each language still lacks, and why.
part proofs/report

import printf
import ./duplicates { OwnFiles }
import ./edition { Edition, Problem, is_withdrawn }
import ./languages { Language, Languages }
import ./pictures { is_page }
import ./plan { Tree }
import ./portal { Portal }

// Returns the whole report. `linked` has the files that --link-identical found, if it was given.
pub fn of_run(supplied: Portal, trees: Map<Language, Tree>, linked: OwnFiles?) -> Text {
  var lines = List<Text>()
  for language in supplied.languages.translations() {
    lines.append(describe(language, trees[language], supplied.languages, supplied.editions))
    if linked is some(files) {
      count = files.count(((owner, _)) => owner == language)
      if count > 0 {
        lines.push("  identical to {supplied.languages.source}, so linked: {count}")
      }
    }
  }

  lines.append(supplied.ignored.map((path, why) => "ignored: {path} ({why.reason})"))
  to_text(lines)
}

// Returns a heading for one language, and a line for each thing that it borrows or can't publish.
fn describe(
  language: Str,
  tree: Tree,
  languages: Languages,
  editions: Map<Language, Edition>,
) -> List<Text> {
  edition = editions[language]
  source = editions[languages.source]
  needed = counted_in(tree, editions, source).sorted()
  borrowed = needed.filter(path => tree.origins[path] != language)

  var lines: List<Text> = ["{language}: {needed.size - borrowed.size} of {needed.size} translated"]
  for unit in borrowed {
    reason = why_borrowed(unit, tree, edition, source)
    ending = if tree.repointed.has(unit) { ", repointed" } else { "" }
    lines.push("  {unit}: {reason}; using {tree.origins[unit]}{ending}")
  }

  for path in edition.files {
    if tree.origins.get(path) != language and is_withdrawn(path, languages, editions) {
      lines.push("  {path}: not in the source, so not published")
    }
  }

  lines
}

// Whatever the source lists needs translating. A picture that the source captions counts as part of
// a page, if one of this tree's pages captions it too.
fn counted_in(tree: Tree, editions: Map<Language, Edition>, source: Edition) -> List<Text> {
  claim every path: Text { result.has(path) == is_counted(path, tree, editions, source) }

  var in_tree = Set<Text>()
  for path, origin in tree.origins {
    invariant every picture: Text {
      in_tree.has(picture) == any page, its_origin in tree.origins {
        not _rest.has(page)
          and editions.has(its_origin)
          and editions[its_origin].captions(page, picture)
      }
    }

    in_tree.extend(editions[origin].pictures_of(path))
  }

  in_source = source.all_captioned()
  source.listing.revisions.keys().filter(path => not (in_source.has(path) and in_tree.has(path)))
}

spec fn is_counted(
  path: Str,
  tree: Tree,
  editions: Map<Language, Edition>,
  source: Edition,
) -> Bool {
  source.listing.revisions.has(path)
    and not ((any _, pictures in source.captioned { pictures.has(path) })
      and any page, origin in tree.origins {
        editions.has(origin) and editions[origin].captions(page, path)
      })
}

fn why_borrowed(unit: Str, tree: Tree, edition: Edition, source: Edition) -> Text {
  if edition.flaw_in(unit, source) is some(flaw) {
    picture = flaw.picture else return explain(flaw.problem)
    return "its picture {picture} is {explain(flaw.problem)}"
  }

  if tree.held_back.get(unit) is some(page) {
    return "shares a picture with {page}, and waits for it"
  }

  "goes with a page that's borrowed"  // The language's own page captions it, and isn't used.
}

fn explain(problem: Problem) -> Text {
  match problem {
    :missing => "missing"
    :no_revision => "not in the revisions file"
    :outdated(has, current) => "outdated (from revision {has}, now {current})"
    :empty => "empty"
  }
}

// Joins the lines, so that no name can break one or take over the terminal.
fn to_text(lines: [Text]) -> Text {
  lines.map(line => "{printf.replace_control_chars(line)}\n").join("")
}
