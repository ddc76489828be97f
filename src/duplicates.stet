// The plan for --link-identical. It starts from finished trees, so it can't change which
// translations are used or which pages are repointed, but only where a file's bytes are kept.
import ./choice { Origins }
import ./languages { Language }
import ./pictures { is_page }
import ./plan { Tree }
import ./portal { Portal }
import ./site { is_publishable }

// Some of the languages' own files, each by its language and its path.
pub type OwnFiles = Set<(Language, Text)>

// Some tree's copy of a page has an address that's changed to lead to the lender's picture.
spec fn is_repointed_to(trees: Map<Language, Tree>, lender: Str, picture: Str) -> Bool {
  any _, tree in trees { repoints_to(tree, lender, picture) }
}

spec fn repoints_to(tree: Tree, lender: Str, picture: Str) -> Bool {
  any page, displaced in tree.repointed {
    tree.origins.get(page) == lender and displaced.has(picture)
  }
}

spec fn is_linkable(trees: Map<Language, Tree>, source: Str, language: Str, path: Str) -> Bool {
  language != source
    and not is_page(path)
    and trees.get(language) is some(tree)
    and tree.origins.get(path) == language
    and trees.get(source) is some(sources_tree)
    and sources_tree.origins.get(path) == source
    and not is_repointed_to(trees, language, path)
}

// Returns the files that are to be links to the source's.
pub fn find(trees: Map<Language, Tree>, supplied: Portal) -> OwnFiles {
  // Each is its own tree's, isn't a page, isn't repointed to, and was found to match the source's.
  claim if succeeds {
    every (language, path) in result {
      is_linkable(trees, supplied.languages.source, language, path)
        and Portal.matches_source(_, language, path) returned true
    }
  }

  // No other such file is passed over, unless it was found to differ.
  claim if succeeds {
    every language, tree in trees {
      every path, _ in tree.origins {
        if is_linkable(trees, supplied.languages.source, language, path) {
          result.has((language, path)) or Portal.matches_source(_, language, path) returned false
        }
      }
    }
  }

  var found = OwnFiles()
  for (language, path) in linkable(trees, supplied.languages.source) {
    if supplied.matches_source(language, path) { found.add((language, path)) }
  }

  found
}

// Returns the files that may be links if their bytes are the source's.
fn linkable(trees: Map<Language, Tree>, source: Str) -> OwnFiles {
  claim every file: (Language, Text) {
    result.has(file) == is_linkable(trees, source, file.0, file.1)
  }

  // A repointed address has to lead directly to the lender's real file. Nor can it lead to the
  // source's instead, since the option mustn't change a page's bytes.
  kept_real = repointed_to(trees)
  var files = OwnFiles()
  for language, tree in trees {
    invariant every file: (Language, Text) {
      files.has(file) == (is_linkable(trees, source, file.0, file.1) and not _rest.has(file.0))
    }

    if language == source { continue }
    paths = tree.origins.keys().filter(path => {
      tree.origins[path] == language
        and not is_page(path)
        and trees[source].origins.get(path) == source
        and not kept_real.has((language, path))
    })

    add_files(edit files, language, paths)
  }

  files
}

// Returns the pictures that repointed pages show from their lenders' folders.
fn repointed_to(trees: Map<Language, Tree>) -> OwnFiles {
  claim every file: (Language, Text) { result.has(file) == is_repointed_to(trees, file.0, file.1) }

  var pictures = OwnFiles()
  for _, tree in trees {
    invariant every file: (Language, Text) {
      pictures.has(file) == any done, its_tree in trees {
        not _rest.has(done) and repoints_to(its_tree, file.0, file.1)
      }
    }

    add_displaced(edit pictures, tree)
  }

  pictures
}

fn add_displaced(edit files: OwnFiles, tree: Tree) {
  claim every file: (Language, Text) {
    files.has(file) == ((old files).has(file) or repoints_to(tree, file.0, file.1))
  }

  for page, displaced in tree.repointed { add_files(edit files, tree.origins[page], displaced) }
}

fn add_files(edit files: OwnFiles, language: Str, paths: [Text]) {
  claim every file: (Language, Text) {
    files.has(file) == ((old files).has(file) or (file.0 == language and paths.has(file.1)))
  }

  for path in paths { files.add((language, path)) }
}

// The same names, each from the same language unless that one's file is a duplicate.
spec fn is_linked_form(
  stored: Origins,
  planned: Origins,
  duplicates: OwnFiles,
  source: Str,
) -> Bool {
  every path: Text {
    if planned.get(path) is some(origin) and duplicates.has((origin, path)) {
      stored.get(path) == source
    } else {
      stored.get(path) == planned.get(path)
    }
  }
}

// Returns the trees as they're stored, with the source's file in place of each duplicate. That goes
// for the trees that borrow one too, as their links would otherwise lead to a link.
pub fn link(trees: Map<Language, Tree>, duplicates: OwnFiles, source: Str) -> Map<Language, Tree> {
  proved require is_publishable(trees)
  proved require every (language, path) in duplicates { is_linkable(trees, source, language, path) }

  // Every tree keeps its names and its repointed pages, and only a duplicate changes its origin.
  claim every language: Text { result.has(language) == trees.has(language) }
  claim every language, tree in trees {
    identical(result[language].repointed, tree.repointed)
      and is_linked_form(result[language].origins, tree.origins, duplicates, source)
  }

  // No link or repointed address comes to lead to a link.
  claim is_publishable(result)

  var stored = Map<Language, Tree>()
  for language, tree in trees {
    invariant every done: Text {
      stored.has(done) == (trees.has(done) and not _rest.has(done))
    }

    invariant every done, its_tree in stored {
      identical(its_tree.repointed, trees[done].repointed)
        and is_linked_form(its_tree.origins, trees[done].origins, duplicates, source)
    }

    stored[language] = Tree { ..tree, origins: linked_form(tree.origins, duplicates, source) }
  }

  prove every _, tree in trees {
    every page, displaced in tree.repointed {
      every picture in displaced {
        tree.origins.get(page) is some(lender)
          and not duplicates.has((lender, page))
          and not duplicates.has((lender, picture))
      }
    }
  } by {
    prove repoints_to(tree, tree.origins[page], picture)
    prove is_repointed_to(trees, tree.origins[page], picture)
  }

  stored
}

fn linked_form(planned: Origins, duplicates: OwnFiles, source: Str) -> Origins {
  claim is_linked_form(result, planned, duplicates, source)

  var stored = Origins()
  for path, origin in planned {
    stored[path] = if duplicates.has((origin, path)) { source } else { origin }
  }

  stored
}
