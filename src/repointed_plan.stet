// The plan for --repoint. No page waits for a picture's name, since a copy of it can show the
// picture in the lender's folder.
part of plan

// Returns every language's tree. `editions` has an entry for each language.
pub fn repointed_trees_for(
  languages: Languages,
  editions: Map<Language, Edition>,
) -> Map<Language, Tree> {
  require editions.has(languages.source) and editions[languages.source].has_its_pictures()

  source = editions[languages.source]
  var ready = Map<Language, List<Text>>()
  for language, edition in editions { ready[language] = edition.ready_units(source) }

  var trees = Map<Language, Tree>()
  for language, _ in editions {
    origins = first_ready(language, languages, editions, ready)
    trees[language] = Tree { origins, held_back: Map(), repointed: displaced_in(origins, editions) }
  }

  trees
}

// Fills one tree with the language's own ready units, then each substitute's, and then the source.
fn first_ready(
  reader: Str,
  languages: Languages,
  editions: Map<Language, Edition>,
  ready: Map<Language, List<Text>>,
) -> Origins {
  var origins = Origins()
  take_lacking(edit origins, ready[reader], reader, editions[reader])
  for lender in languages.substitutes_for(reader) {
    take_lacking(edit origins, ready[lender], lender, editions[lender])
  }

  fill_gaps(edit origins, editions[languages.source].files, languages.source)
  origins
}

// Adds the units that the tree lacks. Their pictures take whichever of their names are still free.
fn take_lacking(edit origins: Origins, units: [Text], lender: Str, edition: Edition) {
  var paths = Set<Text>()
  for unit in units {
    if not origins.has(unit) { paths.extend(edition.files_of(unit)) }
  }

  fill_gaps(edit origins, paths, lender)
}

// Finds the pages that would show another language's picture as they're written, each with those
// pictures.
fn displaced_in(origins: Origins, editions: Map<Language, Edition>) -> Map<Text, List<Text>> {
  var displaced = Map<Text, List<Text>>()
  for page, origin in origins {
    edition = editions[origin]
    pictures = edition.pictures_of(page).filter(picture => {
      origins.get(picture) != origin and not edition.is_anchored(page, picture)
    })

    if not pictures.is_empty() { displaced[page] = pictures }
  }

  displaced
}
