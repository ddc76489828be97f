// The proof that the report's totals hide nothing that's borrowed.
part of report

// With either plan, a language that has all that's counted borrows nothing that the source lists.
pub proof fn complete_means_nothing_borrowed(
  languages: Languages,
  editions: Map<Language, Edition>,
  reader: Text,
) {
  require editions.has(languages.source) and editions[languages.source].has_its_pictures()
  require editions.has(reader) and lists_its_pages(editions[languages.source])

  claim if plan.trees_for(languages, editions) returns trees
      and counted_in(trees[reader], editions, editions[languages.source]) returns counted {
    hides_no_borrowing(counted, reader, trees[reader], editions[languages.source])
  }

  claim if plan.repointed_trees_for(languages, editions) returns trees
      and counted_in(trees[reader], editions, editions[languages.source]) returns counted {
    hides_no_borrowing(counted, reader, trees[reader], editions[languages.source])
  }

  if plan.trees_for(languages, editions) returns trees {
    counts_all_it_borrows(reader, trees, languages, editions)
  }

  if plan.repointed_trees_for(languages, editions) returns trees {
    counts_all_it_borrows(reader, trees, languages, editions)
  }
}

spec fn lists_its_pages(source: Edition) -> Bool {
  every path in source.files {
    if is_page(path) { source.listing.revisions.has(path) }
  }
}

spec fn hides_no_borrowing(counted: [Text], reader: Str, tree: Tree, source: Edition) -> Bool {
  if every path in counted { tree.origins.get(path) == reader } {
    every path, _ in source.listing.revisions { tree.origins.get(path) == reader }
  }
}

// That holds of any sound plan in which the reader's own pages have their own pictures.
proof fn counts_all_it_borrows(
  reader: Text,
  trees: Map<Language, Tree>,
  languages: Languages,
  editions: Map<Language, Edition>,
) {
  require plan.is_sound(trees, languages, editions)
  require editions.has(reader) and lists_its_pages(editions[languages.source])
  require every page, origin in trees[reader].origins {
    every picture in editions[reader].pictures_of(page) {
      if origin == reader { trees[reader].origins.get(picture) == reader }
    }
  }

  spec tree = trees[reader]
  spec source = editions[languages.source]
  claim if every path, _ in source.listing.revisions {
    if is_counted(path, tree, editions, source) { tree.origins.get(path) == reader }
  } {
    every path, _ in source.listing.revisions { tree.origins.get(path) == reader }
  }

  // Each page is counted, so whatever isn't counted is a picture of one that is.
  prove every page, origin in tree.origins {
    if editions[origin].captioned.has(page) {
      source.files.has(page) and is_counted(page, tree, editions, source)
    }
  }
}
