// Decides which language each file of each tree comes from.
import ./choice { Choice, Origins, choose, fits }
import ./edition { Edition }
import ./languages { Language, Languages }

// One language's part of the site. Its own files are copies, and the others are links.
pub data Tree {
  origins: Origins,
  // Units that are ready but can't be used, each with the page that it shares a picture with.
  held_back: Map<Text, Text>,
}

// Each page in the tree has its captioned pictures there too, from its own language.
spec fn keeps_units_whole(origins: Origins, editions: Map<Language, Edition>) -> Bool {
  every path, origin in origins {
    editions.has(origin)
      and if editions[origin].captioned.get(path) is some(pictures) {
        every picture in pictures { origins.get(picture) == origin }
      }
  }
}

// Any page that the tree lacks can still come from the source, as its pictures' names are free.
spec fn leaves_room_for(origins: Origins, source: Edition) -> Bool {
  every page, pictures in source.captioned {
    origins.has(page) or every picture in pictures { not origins.has(picture) }
  }
}

spec fn is_among(path: Str, units: [Text], edition: Edition) -> Bool {
  any unit in units { edition.files_of(unit).has(path) }
}

// Returns every language's tree. `editions` has an entry for each language.
pub fn trees_for(languages: Languages, editions: Map<Language, Edition>) -> Map<Language, Tree> {
  require editions.has(languages.source) and editions[languages.source].has_its_pictures()

  // Every language has every file of the source.
  claim every language, _ in editions {
    result.has(language)
      and every path in editions[languages.source].files { result[language].origins.has(path) }
  }

  // A page and its captioned pictures come from the same language.
  claim every _, tree in result { keeps_units_whole(tree.origins, editions) }

  // What's borrowed is a real file in the lender's tree, and not borrowed there too.
  claim every _, tree in result {
    every path, origin in tree.origins {
      result.has(origin) and result[origin].origins.get(path) == origin
    }
  }

  // Nobody is shown an outdated translation, or one that wasn't supplied.
  claim every _, tree in result {
    every path, origin in tree.origins {
      editions.has(origin) and editions[origin].has_current(path, editions[languages.source])
    }
  }

  // Nobody is shown a language that isn't their own, the source or on their own list.
  claim every language, tree in result {
    every _, origin in tree.origins { languages.accepts(language, origin) }
  }

  source = editions[languages.source]

  // A language lends only what its own tree has as real files, so no link leads to another link.
  var own = Map<Language, Choice>()
  for language, edition in editions {
    invariant every done, _ in editions { _rest.has(done) or own.has(done) }
    invariant every done, chosen in own {
      editions.has(done)
        and fits(chosen.units, editions[done], source, Origins())
        and every unit in chosen.units {
          every path in editions[done].files_of(unit) { editions[done].has_current(path, source) }
        }
    }

    own[language] = choose(edition.ready_units(source), edition, source, Origins())
  }

  var trees = Map<Language, Tree>()
  for language, chosen in own {
    invariant every done, _ in own { _rest.has(done) or trees.has(done) }
    invariant every done, tree in trees {
      own.has(done) and is_tree_for(done, tree.origins, languages, editions, own)
    }

    origins = origins_for(language, languages, editions, own)
    trees[language] = Tree { origins, held_back: chosen.held_back }
  }

  trees
}

// What `origins_for` promises of one tree, from which the rules about all of them follow.
spec fn is_tree_for(
  language: Str,
  origins: Origins,
  languages: Languages,
  editions: Map<Language, Edition>,
  own: Map<Language, Choice>,
) -> Bool {
  editions.has(languages.source)
    and editions.has(language)
    and own.has(language)
    and keeps_units_whole(origins, editions)
    and (every path in editions[languages.source].files { origins.has(path) })
    and (every path: Text {
      if is_among(path, own[language].units, editions[language]) { origins.get(path) == language }
    })
    and every path, origin in origins {
      languages.accepts(language, origin)
        and ((origin == languages.source and editions[origin].files.has(path))
          or is_lent(path, origin, editions, own))
    }
}

spec fn is_lent(
  path: Str,
  lender: Str,
  editions: Map<Language, Edition>,
  own: Map<Language, Choice>,
) -> Bool {
  own.has(lender) and editions.has(lender) and is_among(path, own[lender].units, editions[lender])
}

// Fills one tree with the language's own units, then each substitute's, and then the source's.
// `own` has the units that each language keeps as real files.
fn origins_for(
  language: Str,
  languages: Languages,
  editions: Map<Language, Edition>,
  own: Map<Language, Choice>,
) -> Origins {
  proved require editions.has(languages.source) and editions[languages.source].has_its_pictures()
  proved require own.has(language) and editions.has(language)
  proved require fits(
    own[language].units,
    editions[language],
    editions[languages.source],
    Origins(),
  )
  claim is_tree_for(language, result, languages, editions, own)

  source = editions[languages.source]
  var origins = Origins()
  place(edit origins, own[language].units, language, editions, source)
  for lender in languages.substitutes_for(language) {
    invariant keeps_units_whole(origins, editions) and leaves_room_for(origins, source)
    invariant every path: Text {
      if is_among(path, own[language].units, editions[language]) { origins.get(path) == language }
    }

    invariant every path, origin in origins {
      languages.accepts(language, origin) and is_lent(path, origin, editions, own)
    }

    borrowed = choose(own[lender].units, editions[lender], source, origins)
    place(edit origins, borrowed.units, lender, editions, source)
  }

  fill_gaps(edit origins, source.files, languages.source)
  origins
}

fn fill_gaps(edit origins: Origins, paths: Set<Text>, language: Str) {
  claim every path: Text {
    if paths.has(path) and not (old origins).has(path) {
      origins.get(path) == language
    } else {
      origins.get(path) == (old origins).get(path)
    }
  }

  for path in paths {
    if not origins.has(path) { origins[path] = language }
  }
}

fn place(
  edit origins: Origins,
  units: [Text],
  language: Str,
  editions: Map<Language, Edition>,
  source: Edition,
) {
  proved require editions.has(language) and fits(units, editions[language], source, origins)
  proved require keeps_units_whole(origins, editions) and leaves_room_for(origins, source)
  claim keeps_units_whole(origins, editions) and leaves_room_for(origins, source)
  claim every path: Text {
    if is_among(path, units, editions[language]) {
      origins.get(path) == language
    } else {
      origins.get(path) == (old origins).get(path)
    }
  }

  for at, unit in units {
    invariant every path: Text {
      if is_among(path, units[..at], editions[language]) {
        origins.get(path) == language
      } else {
        origins.get(path) == (old origins).get(path)
      }
    }

    assign(edit origins, editions[language].files_of(unit), language)
  }

  prove every unit in units { origins.has(unit) }
}

fn assign(edit origins: Origins, paths: [Text], language: Str) {
  claim every path: Text {
    if paths.has(path) {
      origins.get(path) == language
    } else {
      origins.get(path) == (old origins).get(path)
    }
  }

  for path in paths { origins[path] = language }
}
