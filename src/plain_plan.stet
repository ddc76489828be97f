// The plan without --repoint. A page and its captioned pictures come from one language, so a page
// may have to wait for another that shares a picture with it.
part of plan

// Returns every language's tree. `editions` has an entry for each language.
pub fn trees_for(languages: Languages, editions: Map<Language, Edition>) -> Map<Language, Tree> {
  require editions.has(languages.source) and editions[languages.source].has_its_pictures()

  claim is_sound(result, languages, editions)

  // A page and its captioned pictures come from the same language.
  claim every _, tree in result { keeps_units_whole(tree.origins, editions) }

  // Every borrowed file is a link.
  claim every _, tree in result { tree.repointed.is_empty() }

  // A picture that the source captions never gets into a tree ahead of its page.
  claim every reader, tree in result {
    pages_lead(tree.origins, reader, languages, editions[languages.source])
  }

  // A reader gets their own language wherever it's ready,
  claim every language, tree in result {
    editions.has(language)
      and uses_its_own(language, tree.origins, editions[language], languages, editions)
  }

  // and otherwise the first substitute on their list that can supply it.
  claim every reader, tree in result {
    every lender, lenders_tree in result {
      if 0 < languages.rank(reader, lender) < languages.rank(reader, languages.source) {
        borrows_all_it_can(reader, tree.origins, lender, lenders_tree.origins, languages, editions)
      }
    }
  }

  source = editions[languages.source]

  // A language lends only what its own tree has as real files, so no link leads to another link.
  var own = Map<Language, Choice>()
  for language, edition in editions {
    invariant every done, _ in editions { _rest.has(done) or own.has(done) }
    invariant every done, chosen in own {
      editions.has(done)
        and fits(chosen.units, editions[done], source, Origins())
        and every unit in chosen.units {
          every path in editions[done].paths_in(unit) { editions[done].has_current(path, source) }
        }
    }

    invariant every done, chosen in own {
      is_own_choice(chosen.units, editions[done], languages, editions)
    }

    invariant every _, chosen in own { has_none_withdrawn(chosen.units, languages, editions) }

    own[language] = choose_own(edition, languages, editions)
  }

  var trees = Map<Language, Tree>()
  for language, chosen in own {
    invariant every done, _ in own { _rest.has(done) or trees.has(done) }
    invariant every done, tree in trees {
      own.has(done) and is_tree_for(done, tree.origins, languages, editions, own)
    }

    invariant every done, tree in trees {
      is_best_for(done, tree.origins, languages, editions, own)
    }

    invariant every done, tree in trees { pages_lead(tree.origins, done, languages, source) }
    invariant every _, tree in trees { hides_withdrawn(tree.origins, languages, editions) }

    // The prover can find this one, but only by a long search.
    invariant every _, tree in trees { tree.repointed.is_empty() }

    origins = origins_for(language, languages, editions, own)
    trees[language] = Tree { origins, held_back: chosen.held_back }
  }

  prove every language, tree in trees {
    every path, origin in tree.origins {
      trees.has(origin)
        and trees[origin].origins.get(path) == origin
        and (origin == languages.source
          or is_in_ready_unit(path, editions[origin], languages, editions))
    }
  } by {
    prove own.has(origin)
    lender_has_it(
      path,
      language,
      tree.origins,
      origin,
      trees[origin].origins,
      languages,
      editions,
      own,
    )
  }

  prove every language, tree in trees {
    uses_its_own(language, tree.origins, editions[language], languages, editions)
  } by {
    own_comes_first(language, tree.origins, languages, editions, own)
  }

  prove every reader, tree in trees {
    every lender, lenders_tree in trees {
      if 0 < languages.rank(reader, lender) < languages.rank(reader, languages.source) {
        borrows_all_it_can(reader, tree.origins, lender, lenders_tree.origins, languages, editions)
      }
    }
  } by {
    lends_all_it_uses(reader, tree.origins, lender, lenders_tree.origins, languages, editions, own)
  }

  trees
}

// Chooses the units that a language keeps as real files.
fn choose_own(edition: Edition, languages: Languages, editions: Map<Language, Edition>) -> Choice {
  claim fits(result.units, edition, editions[languages.source], Origins())
  claim every unit in result.units {
    every path in edition.paths_in(unit) { edition.has_current(path, editions[languages.source]) }
  }

  claim is_own_choice(result.units, edition, languages, editions)
    and has_none_withdrawn(result.units, languages, editions)

  choose(edition.ready_units(languages, editions), edition, editions[languages.source], Origins())
}

// Fills one tree with the language's own units, then each substitute's, and then the source's.
// `own` has the units that each language keeps as real files.
fn origins_for(
  language: Str,
  languages: Languages,
  editions: Map<Language, Edition>,
  own: Map<Language, Choice>,
) -> Origins {
  proved require editions.has(languages.source) and editions[languages.source].has_its_pictures()
  proved require own.has(language) and every lender, _ in own { editions.has(lender) }
  proved require fits(
    own[language].units,
    editions[language],
    editions[languages.source],
    Origins(),
  )
  proved require every _, chosen in own { has_none_withdrawn(chosen.units, languages, editions) }

  claim is_tree_for(language, result, languages, editions, own)
  claim is_best_for(language, result, languages, editions, own)
  claim pages_lead(result, language, languages, editions[languages.source])
  claim hides_withdrawn(result, languages, editions)

  source = editions[languages.source]
  var origins = Origins()
  place(edit origins, own[language].units, language, languages, editions)
  substitutes = languages.substitutes_for(language)
  for at, lender in substitutes {
    invariant keeps_units_whole(origins, editions) and leaves_room_for(origins, source)
    invariant every path: Text {
      if is_among(path, own[language].units, editions[language]) { origins.get(path) == language }
    }

    invariant every path, origin in origins { is_lent(path, origin, editions, own) }

    invariant every _, origin in origins { origin == language or substitutes[..at].has(origin) }
    invariant every done in substitutes[..at] {
      own.has(done)
        and takes_all_it_can(own[done].units, done, origins, language, languages, editions)
    }

    invariant pages_lead(origins, language, languages, source)
    invariant hides_withdrawn(origins, languages, editions)

    spec earlier = origins
    prove every _, origin in origins {
      languages.rank(language, origin) < languages.rank(language, lender)
    }

    borrow(edit origins, own[lender].units, lender, language, languages, editions)
    prove every done in substitutes[..at] {
      takes_all_it_can(own[done].units, done, origins, language, languages, editions)
    } by {
      prove languages.rank(language, done) < languages.rank(language, lender)
      stays_best(own[done].units, done, earlier, origins, language, languages, editions)
    }
  }

  spec borrowed = origins
  fill_gaps(edit origins, source.files, languages.source)
  proof stays_hidden(borrowed, origins, [], languages.source, languages, editions)
  prove every done in substitutes {
    takes_all_it_can(own[done].units, done, origins, language, languages, editions)
  } by {
    stays_best(own[done].units, done, borrowed, origins, language, languages, editions)
  }

  origins
}

// Adds all that it can of the units that the lender offers.
fn borrow(
  edit origins: Origins,
  offered: [Text],
  lender: Str,
  reader: Str,
  languages: Languages,
  editions: Map<Language, Edition>,
) {
  proved require editions.has(languages.source) and editions.has(lender)
  proved require keeps_units_whole(origins, editions)
    and leaves_room_for(origins, editions[languages.source])
  proved require every _, origin in origins {
    languages.rank(reader, origin) < languages.rank(reader, lender)
  }

  claim keeps_units_whole(origins, editions)
    and leaves_room_for(origins, editions[languages.source])
  claim every path: Text {
    origins.get(path) == (old origins).get(path)
      or (not (old origins).has(path)
        and origins.get(path) == lender
        and is_among(path, offered, editions[lender]))
  }

  claim takes_all_it_can(offered, lender, origins, reader, languages, editions)
  claim if hides_withdrawn(old origins, languages, editions)
      and has_none_withdrawn(offered, languages, editions) {
    hides_withdrawn(origins, languages, editions)
  }

  source = editions[languages.source]
  borrowed = choose(offered, editions[lender], source, origins)
  place(edit origins, borrowed.units, lender, languages, editions)
  prove every path: Text {
    is_from_better(path, origins, reader, lender, languages) == (old origins).has(path)
  }

  prove every group: List<Text> {
    if is_free(group, lender, origins, reader, languages, editions) {
      fits(group, editions[lender], source, old origins)
    }
  }

  prove every unit in borrowed.units { origins.get(unit) == lender }
}

fn place(
  edit origins: Origins,
  units: [Text],
  language: Str,
  languages: Languages,
  editions: Map<Language, Edition>,
) {
  proved require editions.has(languages.source) and editions.has(language)
  proved require fits(units, editions[language], editions[languages.source], origins)
  proved require keeps_units_whole(origins, editions)
    and leaves_room_for(origins, editions[languages.source])
  claim keeps_units_whole(origins, editions)
    and leaves_room_for(origins, editions[languages.source])
  claim every path: Text {
    if is_among(path, units, editions[language]) {
      origins.get(path) == language
    } else {
      origins.get(path) == (old origins).get(path)
    }
  }

  claim if hides_withdrawn(old origins, languages, editions)
      and has_none_withdrawn(units, languages, editions) {
    hides_withdrawn(origins, languages, editions)
  }

  for at, unit in units {
    invariant every path: Text {
      if is_among(path, units[..at], editions[language]) {
        origins.get(path) == language
      } else {
        origins.get(path) == (old origins).get(path)
      }
    }

    assign(edit origins, editions[language].files_of(unit), language)
  }

  prove every unit in units { origins.has(unit) }
  prove if hides_withdrawn(old origins, languages, editions)
      and has_none_withdrawn(units, languages, editions) {
    hides_withdrawn(origins, languages, editions)
  } by {
    stays_hidden(old origins, origins, units, language, languages, editions)
  }
}

fn assign(edit origins: Origins, paths: [Text], language: Str) {
  claim every path: Text {
    if paths.has(path) {
      origins.get(path) == language
    } else {
      origins.get(path) == (old origins).get(path)
    }
  }

  for path in paths { origins[path] = language }
}

// Each page in the tree has its captioned pictures there too, from its own language.
spec fn keeps_units_whole(origins: Origins, editions: Map<Language, Edition>) -> Bool {
  every path, origin in origins {
    editions.has(origin)
      and if editions[origin].captioned.get(path) is some(pictures) {
        every picture in pictures { origins.get(picture) == origin }
      }
  }
}

// Any page that the tree lacks can still come from the source, as its pictures' names are free.
spec fn leaves_room_for(origins: Origins, source: Edition) -> Bool {
  every page, pictures in source.captioned {
    origins.has(page) or every picture in pictures { not origins.has(picture) }
  }
}

// A source page comes from a language that's at least as good as its source pictures' are.
spec fn pages_lead(origins: Origins, reader: Str, languages: Languages, source: Edition) -> Bool {
  opaque
  every page, pictures in source.captioned {
    every picture in pictures {
      if origins.get(picture) is some(other) {
        origins.get(page) is some(origin)
          and languages.rank(reader, origin) <= languages.rank(reader, other)
      }
    }
  }
}

// Whether the reader's tree has this file from a language that they put above `other`.
spec fn is_from_better(
  path: Str,
  origins: Origins,
  reader: Str,
  other: Str,
  languages: Languages,
) -> Bool {
  origins.get(path) is some(origin)
    and languages.rank(reader, origin) < languages.rank(reader, other)
}

// Nothing stands in the way of the lender's group of units. No better language has supplied a file
// under one of their names, and they share no picture with a page that's left to a worse one.
spec fn is_free(
  group: [Text],
  lender: Str,
  origins: Origins,
  reader: Str,
  languages: Languages,
  editions: Map<Language, Edition>,
) -> Bool {
  editions.has(lender) and editions.has(languages.source) and every unit in group {
    every path in editions[lender].paths_in(unit) {
      not is_from_better(path, origins, reader, lender, languages)
        and every page, pictures in editions[languages.source].captioned {
          is_from_better(page, origins, reader, lender, languages)
            or group.has(page)
            or not pictures.has(path)
        }
    }
  }
}

// The tree has every group of the language's own ready units that shares no picture with a page
// outside the group.
spec fn uses_its_own(
  language: Str,
  origins: Origins,
  edition: Edition,
  languages: Languages,
  editions: Map<Language, Edition>,
) -> Bool {
  opaque
  editions.has(languages.source) and every group: List<Text> {
    if (every unit in group { edition.has_ready(unit, languages, editions) })
        and fits(group, edition, editions[languages.source], Origins()) {
      every unit in group { origins.get(unit) == language }
    }
  }
}

// The reader's tree has every group of units that's ready and in use in the lender's tree, and that
// nothing stands in the way of.
spec fn borrows_all_it_can(
  reader: Str,
  origins: Origins,
  lender: Str,
  lenders_origins: Origins,
  languages: Languages,
  editions: Map<Language, Edition>,
) -> Bool {
  opaque
  every group: List<Text> {
    if is_free(group, lender, origins, reader, languages, editions) and every unit in group {
      editions[lender].has_ready(unit, languages, editions) and lenders_origins.get(unit) == lender
    } {
      every unit in group { origins.get(unit) == lender }
    }
  }
}

// What the claims of `trees_for` come to for an ordinary page, which shares no picture with another
// in the source. If any language has it ready, with the source's pictures or fewer, nobody gets it
// in a language that they put lower.
pub proof fn nobody_gets_a_worse_language(
  languages: Languages,
  editions: Map<Language, Edition>,
  reader: Text,
  lender: Text,
  page: Text,
) {
  require editions.has(languages.source) and editions[languages.source].has_its_pictures()
  require editions.has(reader) and editions.has(lender)
  require is_ordinary(page, editions[lender], editions[languages.source])
  require editions[lender].has_ready(page, languages, editions)
  claim if trees_for(languages, editions) returns trees {
    trees[reader].origins.get(page) is some(origin)
      and languages.rank(reader, origin) <= languages.rank(reader, lender)
  }

  if trees_for(languages, editions) returns trees {
    source = editions[languages.source]
    origins = trees[reader].origins
    group: [Text] = [page]
    prove fits(group, editions[lender], source, Origins())
    prove trees[lender].origins.get(page) == lender
    prove origins.has(page)
    if 0 < languages.rank(reader, lender) < languages.rank(reader, languages.source)
        and not is_from_better(page, origins, reader, lender, languages) {
      prove pages_lead(origins, reader, languages, source)
      prove is_free(group, lender, origins, reader, languages, editions)
      prove borrows_all_it_can(reader, origins, lender, trees[lender].origins, languages, editions)
    }
  }
}

spec fn is_ordinary(page: Str, edition: Edition, source: Edition) -> Bool {
  is_page(page)
    and (every picture in edition.pictures_of(page) { source.captions(page, picture) })
    and every other, pictures in source.captioned {
      other == page or every picture in pictures { not source.captions(page, picture) }
    }
}

// A reader gets their own current translation of any other file of the source, unless one of the
// source's pages captions it, there or in their language. Nothing else in their folder can stop it.
pub proof fn only_a_page_of_the_site_holds_a_file_back(
  languages: Languages,
  editions: Map<Language, Edition>,
  reader: Text,
  file: Text,
) {
  require editions.has(languages.source) and editions[languages.source].has_its_pictures()
  require editions[languages.source].files.has(file) and not is_page(file)
  require editions.has(reader) and editions[reader].has_current(file, editions[languages.source])
  require every page in editions[languages.source].files {
    not editions[languages.source].captions(page, file)
      and not editions[reader].captions(page, file)
  }

  claim if trees_for(languages, editions) returns trees {
    trees[reader].origins.get(file) == reader
  }

  if trees_for(languages, editions) returns trees {
    source = editions[languages.source]
    group: [Text] = [file]
    prove editions[reader].has_ready(file, languages, editions)
    prove fits(group, editions[reader], source, Origins())
    prove uses_its_own(reader, trees[reader].origins, editions[reader], languages, editions)
  }
}
