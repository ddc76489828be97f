// The terms and the lemma that the proofs of both plans use.
part of plan

spec fn is_among(path: Str, units: [Text], edition: Edition) -> Bool {
  any unit in units { edition.paths_in(unit).has(path) }
}

spec fn has_none_withdrawn(
  units: [Text],
  languages: Languages,
  editions: Map<Language, Edition>,
) -> Bool {
  every unit in units { not counts_as_withdrawn(unit, languages, editions) }
}

// The tree has the file along with one of the lender's units that it's part of.
spec fn came_with_unit(
  path: Str,
  units: [Text],
  lender: Str,
  origins: Origins,
  edition: Edition,
) -> Bool {
  origins.get(path) == lender and any unit in units {
    origins.get(unit) == lender and edition.paths_in(unit).has(path)
  }
}

// If a tree gains only whole units and the source's files, a withdrawn one comes only with a page.
proof fn stays_hidden(
  earlier: Origins,
  origins: Origins,
  units: [Text],
  lender: Str,
  languages: Languages,
  editions: Map<Language, Edition>,
) {
  require editions.has(languages.source)
  require hides_withdrawn(earlier, languages, editions)
    and has_none_withdrawn(units, languages, editions)
  require editions.has(lender) and every path, origin in earlier { origins.get(path) == origin }
  require every path, _ in origins {
    earlier.has(path)
      or editions[languages.source].files.has(path)
      or came_with_unit(path, units, lender, origins, editions[lender])
  }

  claim hides_withdrawn(origins, languages, editions)
}
