// The plan for --link-identical. It starts from finished trees, so it can't change which
// translations are used or which pages are repointed, but only where a file's bytes are kept.
import ./languages { Language }
import ./pictures { is_page }
import ./plan { Tree }
import ./portal { Portal }

// Some of the languages' own files, each by its language and its path.
pub type OwnFiles = Set<(Language, Text)>

// Returns the files that are to be links to the source's.
pub fn find(trees: Map<Language, Tree>, supplied: Portal) -> OwnFiles {
  var found = OwnFiles()
  for (language, path) in linkable(trees, supplied.languages.source) {
    if supplied.matches_source(language, path) { found.add((language, path)) }
  }

  found
}

// Returns the files that may be links if their bytes are the source's.
fn linkable(trees: Map<Language, Tree>, source: Str) -> OwnFiles {
  // A repointed address has to lead directly to the lender's real file. Nor can it lead to the
  // source's instead, since the option mustn't change a page's bytes.
  kept_real = repointed_to(trees)
  var files = OwnFiles()
  for language, tree in trees {
    if language == source { continue }
    for path, origin in tree.origins {
      if origin == language
          and not is_page(path)
          and trees[source].origins.get(path) == source
          and not kept_real.has((language, path)) {
        files.add((language, path))
      }
    }
  }

  files
}

// Returns the pictures that repointed pages show from their lenders' folders.
fn repointed_to(trees: Map<Language, Tree>) -> OwnFiles {
  var pictures = OwnFiles()
  for _, tree in trees {
    for page, displaced in tree.repointed {
      for picture in displaced { pictures.add((tree.origins[page], picture)) }
    }
  }

  pictures
}

// Returns the trees as they're stored, with the source's file in place of each duplicate. That goes
// for the trees that borrow one too, as their links would otherwise lead to a link.
pub fn link(trees: Map<Language, Tree>, duplicates: OwnFiles, source: Str) -> Map<Language, Tree> {
  var stored = copy trees
  for _, edit tree in stored {
    for path, edit origin in tree.origins {
      if duplicates.has((origin, path)) { origin = source }
    }
  }

  stored
}
