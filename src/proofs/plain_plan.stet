// What the helpers of `trees_for` promise, and the lemmas that lead from there to its claims.
part of plan

// What `origins_for` promises of one tree, from which the rules about all of them follow.
spec fn is_tree_for(
  language: Str,
  origins: Origins,
  languages: Languages,
  editions: Map<Language, Edition>,
  own: Map<Language, Choice>,
) -> Bool {
  editions.has(languages.source)
    and editions.has(language)
    and own.has(language)
    and keeps_units_whole(origins, editions)
    and (every path in editions[languages.source].files { origins.has(path) })
    and (every path: Text {
      if is_among(path, own[language].units, editions[language]) { origins.get(path) == language }
    })
    and every path, origin in origins {
      languages.rank(language, origin) <= languages.rank(language, languages.source)
        and ((origin == languages.source and editions[origin].files.has(path))
          or is_lent(path, origin, editions, own))
    }
}

spec fn is_lent(
  path: Str,
  lender: Str,
  editions: Map<Language, Edition>,
  own: Map<Language, Choice>,
) -> Bool {
  own.has(lender) and editions.has(lender) and is_among(path, own[lender].units, editions[lender])
}

// The units are all ready, and include every group of ready units that fits an empty tree.
spec fn is_own_choice(
  units: [Text],
  edition: Edition,
  languages: Languages,
  editions: Map<Language, Edition>,
) -> Bool {
  opaque
  editions.has(languages.source)
    and (every unit in units { edition.has_ready(unit, languages, editions) })
    and every group: List<Text> {
      if (every unit in group { edition.has_ready(unit, languages, editions) })
          and fits(group, edition, editions[languages.source], Origins()) {
        every unit in group { units.has(unit) }
      }
    }
}

// The tree has all of the lender's `offered` units that nothing stands in the way of.
spec fn takes_all_it_can(
  offered: [Text],
  lender: Str,
  origins: Origins,
  reader: Str,
  languages: Languages,
  editions: Map<Language, Edition>,
) -> Bool {
  opaque
  every group: List<Text> {
    if (every unit in group { offered.has(unit) })
        and is_free(group, lender, origins, reader, languages, editions) {
      every unit in group { origins.get(unit) == lender }
    }
  }
}

spec fn is_best_for(
  language: Str,
  origins: Origins,
  languages: Languages,
  editions: Map<Language, Edition>,
  own: Map<Language, Choice>,
) -> Bool {
  every lender, chosen in own {
    if 0 < languages.rank(language, lender) < languages.rank(language, languages.source) {
      takes_all_it_can(chosen.units, lender, origins, language, languages, editions)
    }
  }
}

// Later choices only add files from worse languages, so they don't unsettle an earlier one.
proof fn stays_best(
  offered: [Text],
  lender: Str,
  earlier: Origins,
  origins: Origins,
  reader: Str,
  languages: Languages,
  editions: Map<Language, Edition>,
) {
  require takes_all_it_can(offered, lender, earlier, reader, languages, editions)
  require adds_no_better(earlier, origins, reader, lender, languages)
  claim takes_all_it_can(offered, lender, origins, reader, languages, editions)
}

spec fn adds_no_better(
  earlier: Origins,
  origins: Origins,
  reader: Str,
  lender: Str,
  languages: Languages,
) -> Bool {
  every path: Text {
    if earlier.has(path) {
      origins.get(path) == earlier.get(path)
    } else {
      not is_from_better(path, origins, reader, lender, languages)
    }
  }
}

proof fn own_comes_first(
  language: Str,
  origins: Origins,
  languages: Languages,
  editions: Map<Language, Edition>,
  own: Map<Language, Choice>,
) {
  require is_tree_for(language, origins, languages, editions, own)
  require is_own_choice(own[language].units, editions[language], languages, editions)
  claim uses_its_own(language, origins, editions[language], languages, editions)
}

// A ready unit isn't a chosen page's picture, so if the lender's tree has it, it was chosen and is
// offered.
proof fn lends_all_it_uses(
  reader: Str,
  origins: Origins,
  lender: Str,
  lenders_origins: Origins,
  languages: Languages,
  editions: Map<Language, Edition>,
  own: Map<Language, Choice>,
) {
  require is_tree_for(lender, lenders_origins, languages, editions, own)
    and lender != languages.source
  require is_own_choice(own[lender].units, editions[lender], languages, editions)
  require takes_all_it_can(own[lender].units, lender, origins, reader, languages, editions)
  claim borrows_all_it_can(reader, origins, lender, lenders_origins, languages, editions)

  prove every page in own[lender].units {
    every picture in editions[lender].pictures_of(page) {
      editions[lender].is_tied_to_page(picture, languages, editions)
    }
  }

  prove every unit, origin in lenders_origins {
    if origin == lender and editions[lender].has_ready(unit, languages, editions) {
      own[lender].units.has(unit)
    }
  }
}

proof fn lender_has_it(
  path: Text,
  reader: Str,
  origins: Origins,
  lender: Str,
  lenders_origins: Origins,
  languages: Languages,
  editions: Map<Language, Edition>,
  own: Map<Language, Choice>,
) {
  require is_tree_for(reader, origins, languages, editions, own) and origins.get(path) == lender
  require is_tree_for(lender, lenders_origins, languages, editions, own)
  require is_own_choice(own[lender].units, editions[lender], languages, editions)
  claim lenders_origins.get(path) == lender
  claim lender == languages.source or is_in_ready_unit(path, editions[lender], languages, editions)
}
