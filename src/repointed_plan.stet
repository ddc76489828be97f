// The plan for --repoint. No page waits for a picture's name, since a copy of it can show the
// picture in the lender's folder.
part of plan

// Returns every language's tree. `editions` has an entry for each language.
pub fn repointed_trees_for(
  languages: Languages,
  editions: Map<Language, Edition>,
) -> Map<Language, Tree> {
  require editions.has(languages.source) and editions[languages.source].has_its_pictures()

  claim is_sound(result, languages, editions)

  // A page is repointed for just those captioned pictures that would be another language's.
  claim every _, tree in result { lists_displaced(tree.repointed, tree.origins, editions) }

  // Wherever a page is used, its own language's tree has its captioned pictures as real files.
  claim every _, tree in result {
    every page, origin in tree.origins {
      editions.has(origin)
        and result.has(origin)
        and every picture in editions[origin].pictures_of(page) {
          result[origin].origins.get(picture) == origin
        }
    }
  }

  // If any language has a page or another file of the source ready, nobody gets it in a language
  // that they put lower. So a reader gets their own whenever it's ready.
  claim every reader, tree in result {
    every lender, edition in editions {
      every unit in editions[languages.source].files {
        if edition.has_ready(unit, languages, editions) {
          is_as_good(unit, tree.origins, reader, lender, languages)
        }
      }
    }
  }

  var ready = Map<Language, List<Text>>()
  for language, edition in editions {
    invariant every done, _ in editions { _rest.has(done) or ready.has(done) }
    invariant lists_ready(ready, languages, editions)

    ready[language] = edition.ready_units(languages, editions)
  }

  var trees = Map<Language, Tree>()
  for language, _ in editions {
    invariant every done, _ in editions { _rest.has(done) or trees.has(done) }
    invariant every done, tree in trees { is_first_ready(done, tree.origins, languages, editions) }

    invariant every _, tree in trees { lists_displaced(tree.repointed, tree.origins, editions) }
    invariant every _, tree in trees { hides_withdrawn(tree.origins, languages, editions) }

    origins = first_ready(language, languages, editions, ready)
    trees[language] = Tree { origins, held_back: Map(), repointed: displaced_in(origins, editions) }
  }

  prove every reader, tree in trees {
    every path, origin in tree.origins {
      trees.has(origin) and has_it_whole(path, origin, trees[origin], editions)
    }
  } by {
    prove editions.has(origin)
    lender_has_it_whole(path, reader, tree.origins, origin, trees[origin], languages, editions)
  }

  trees
}

// Fills one tree with the language's own ready units, then each substitute's, and then the source.
fn first_ready(
  reader: Str,
  languages: Languages,
  editions: Map<Language, Edition>,
  ready: Map<Language, List<Text>>,
) -> Origins {
  proved require editions.has(languages.source) and editions.has(reader)
  proved require lists_ready(ready, languages, editions)
  claim is_first_ready(reader, result, languages, editions)
  claim hides_withdrawn(result, languages, editions)

  source = editions[languages.source]
  var origins = Origins()
  take_lacking(edit origins, ready[reader], reader, editions[reader])
  proof among_ready(ready[reader], editions[reader], languages, editions)
  proof stays_hidden(Origins(), origins, ready[reader], reader, languages, editions)
  substitutes = languages.substitutes_for(reader)
  for at, lender in substitutes {
    invariant every path: Text {
      if is_in_ready_unit(path, editions[reader], languages, editions) {
        origins.get(path) == reader
      }
    }

    invariant every path, origin in origins {
      (origin == reader or substitutes[..at].has(origin))
        and editions.has(origin)
        and is_in_ready_unit(path, editions[origin], languages, editions)
    }

    invariant every done in substitutes[..at] {
      ready.has(done)
        and every unit in ready[done] { is_as_good(unit, origins, reader, done, languages) }
    }

    invariant hides_withdrawn(origins, languages, editions)

    spec earlier = origins
    prove every _, origin in origins {
      languages.rank(reader, origin) < languages.rank(reader, lender)
    }

    take_lacking(edit origins, ready[lender], lender, editions[lender])
    proof among_ready(ready[lender], editions[lender], languages, editions)
    proof stays_hidden(earlier, origins, ready[lender], lender, languages, editions)
  }

  prove every _, origin in origins {
    languages.rank(reader, origin) <= languages.rank(reader, languages.source)
  } by {
    prove origin == reader or substitutes.has(origin)
  }

  spec borrowed = origins
  fill_gaps(edit origins, source.files, languages.source)
  proof stays_hidden(borrowed, origins, [], languages.source, languages, editions)
  prove every lender, edition in editions {
    every unit in source.files {
      if edition.has_ready(unit, languages, editions) {
        is_as_good(unit, origins, reader, lender, languages)
      }
    }
  } by {
    if lender == reader {
      prove is_in_ready_unit(unit, edition, languages, editions)
    } else if substitutes.has(lender) {
      prove ready[lender].has(unit)
    } else {
      prove languages.rank(reader, origins[unit]) <= languages.rank(reader, languages.source)
    }
  }

  origins
}

// Adds the units that the tree lacks. Their pictures take whichever of their names are still free.
fn take_lacking(edit origins: Origins, units: [Text], lender: Str, edition: Edition) {
  claim every path: Text {
    origins.get(path) == (old origins).get(path)
      or (not (old origins).has(path)
        and origins.get(path) == lender
        and is_among(path, units, edition))
  }

  claim every unit in units {
    (old origins).has(unit) or every path in edition.paths_in(unit) { origins.has(path) }
  }

  claim every path, _ in origins {
    (old origins).has(path) or came_with_unit(path, units, lender, origins, edition)
  }

  var paths = Set<Text>()
  for at, unit in units {
    invariant every path in paths {
      any done in units[..at] { not origins.has(done) and edition.paths_in(done).has(path) }
    }

    invariant every done in units[..at] {
      origins.has(done) or every path in edition.paths_in(done) { paths.has(path) }
    }

    if not origins.has(unit) { paths.extend(edition.files_of(unit)) }
  }

  fill_gaps(edit origins, paths, lender)
}

// Finds the pages that would show another language's picture as they're written, each with those
// pictures.
fn displaced_in(origins: Origins, editions: Map<Language, Edition>) -> Map<Text, List<Text>> {
  claim lists_displaced(result, origins, editions)

  var displaced = Map<Text, List<Text>>()
  for page, origin in origins {
    invariant every done, listed in displaced {
      listed.size > 0 and every picture in listed { is_displaced(done, picture, origins, editions) }
    }

    invariant every done, its_origin in origins {
      _rest.has(done)
        or (editions.has(its_origin) and every picture in editions[its_origin].pictures_of(done) {
          if is_displaced(done, picture, origins, editions) {
            displaced.has(done) and displaced[done].has(picture)
          }
        })
    }

    edition = editions[origin]
    pictures = edition.pictures_of(page).filter(picture => {
      origins.get(picture) != origin and not edition.is_anchored(page, picture)
    })

    prove every picture: Text {
      pictures.has(picture) == is_displaced(page, picture, origins, editions)
    }

    if not pictures.is_empty() { displaced[page] = pictures }
  }

  displaced
}

// As it's written, the page would show another language's file for this captioned picture.
spec fn is_displaced(
  page: Str,
  picture: Str,
  origins: Origins,
  editions: Map<Language, Edition>,
) -> Bool {
  origins.get(page) is some(origin)
    and editions.has(origin)
    and editions[origin].captions(page, picture)
    and origins.get(picture) != origin
    and not (editions[origin].anchored.get(page) is some(anchored) and anchored.has(picture))
}

// Every displaced picture is listed under its page, and nothing else is.
spec fn lists_displaced(
  listed: Map<Text, List<Text>>,
  origins: Origins,
  editions: Map<Language, Edition>,
) -> Bool {
  (every page, pictures in listed {
    pictures.size > 0
      and every picture in pictures { is_displaced(page, picture, origins, editions) }
  })
    and every page, origin in origins {
      editions.has(origin) and every picture in editions[origin].pictures_of(page) {
        if is_displaced(page, picture, origins, editions) {
          listed.has(page) and listed[page].has(picture)
        }
      }
    }
}

// Whether the reader's tree has this file from `lender`, or from a language that they put above it.
spec fn is_as_good(
  path: Str,
  origins: Origins,
  reader: Str,
  lender: Str,
  languages: Languages,
) -> Bool {
  origins.get(path) is some(origin)
    and languages.rank(reader, origin) <= languages.rank(reader, lender)
}
