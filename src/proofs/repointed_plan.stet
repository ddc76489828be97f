// What the helpers of `repointed_trees_for` promise, and the lemmas that lead from there to its
// claims.
part of plan

spec fn lists_ready(
  ready: Map<Language, List<Text>>,
  languages: Languages,
  editions: Map<Language, Edition>,
) -> Bool {
  every language, units in ready {
    editions.has(language) and every unit: Text {
      units.has(unit) == editions[language].has_ready(unit, languages, editions)
    }
  }
}

proof fn among_ready(
  units: [Text],
  edition: Edition,
  languages: Languages,
  editions: Map<Language, Edition>,
) {
  require every unit: Text {
    units.has(unit) == edition.has_ready(unit, languages, editions)
  }

  claim every path: Text {
    is_among(path, units, edition) == is_in_ready_unit(path, edition, languages, editions)
  }
}

// What `first_ready` promises of one tree.
spec fn is_first_ready(
  reader: Str,
  origins: Origins,
  languages: Languages,
  editions: Map<Language, Edition>,
) -> Bool {
  editions.has(languages.source)
    and editions.has(reader)
    and (every path in editions[languages.source].files { origins.has(path) })
    and (every path: Text {
      if is_in_ready_unit(path, editions[reader], languages, editions) {
        origins.get(path) == reader
      }
    })
    and (every path, origin in origins {
      editions.has(origin)
        and languages.rank(reader, origin) <= languages.rank(reader, languages.source)
        and ((origin == languages.source and editions[origin].files.has(path))
          or is_in_ready_unit(path, editions[origin], languages, editions))
    })
    and every lender, edition in editions {
      every unit in editions[languages.source].files {
        if edition.has_ready(unit, languages, editions) {
          is_as_good(unit, origins, reader, lender, languages)
        }
      }
    }
}

// The lender's tree has the file and its pictures just as the editors supplied them.
spec fn has_it_whole(path: Str, lender: Str, tree: Tree, editions: Map<Language, Edition>) -> Bool {
  editions.has(lender)
    and tree.origins.get(path) == lender
    and not tree.repointed.has(path)
    and every picture in editions[lender].pictures_of(path) { tree.origins.get(picture) == lender }
}

proof fn lender_has_it_whole(
  path: Text,
  reader: Str,
  origins: Origins,
  lender: Str,
  lenders_tree: Tree,
  languages: Languages,
  editions: Map<Language, Edition>,
) {
  require is_first_ready(reader, origins, languages, editions) and origins.get(path) == lender
  require is_first_ready(lender, lenders_tree.origins, languages, editions)
  require lists_displaced(lenders_tree.repointed, lenders_tree.origins, editions)
  require editions[languages.source].has_its_pictures()
  claim has_it_whole(path, lender, lenders_tree, editions)

  prove lenders_tree.origins.get(path) == lender
  prove every picture in editions[lender].pictures_of(path) {
    lenders_tree.origins.get(picture) == lender
  }

  if lenders_tree.repointed.get(path) is some(pictures) {
    prove is_displaced(path, pictures[0], lenders_tree.origins, editions)
  }
}
