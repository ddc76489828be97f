// Chooses what one tree takes from one language. A tree has one file under each name, so pages that
// share a captioned picture have to come from the same language.
import ./edition { Edition }
import ./languages { Language }

// The language that each file of a tree comes from, by the file's path.
pub type Origins = Map<Text, Language>

// The units that a tree takes from one language, and those that it has to pass over.
pub data Choice { units: List<Text>, held_back: Map<Text, Text> }

// The units take no name that's in use, and no name of a picture that a page which is still lacking
// after them has in the source.
pub spec fn fits(units: [Text], edition: Edition, source: Edition, origins: Origins) -> Bool {
  every unit in units {
    every path in edition.paths_in(unit) {
      not origins.has(path) and every page, pictures in source.captioned {
        origins.has(page) or units.has(page) or not pictures.has(path)
      }
    }
  }
}

// Chooses as many of the offered units as can join the files that a tree has so far. Whatever is
// still lacking afterward can be taken from the source, with the source's pictures.
pub fn choose(offered: [Text], edition: Edition, source: Edition, origins: Origins) -> Choice {
  claim every unit in result.units { offered.has(unit) }
  claim fits(result.units, edition, source, origins)

  // Nothing is passed over needlessly: any of the offered units that fit together are all chosen.
  claim every group: List<Text> {
    if (every unit in group { offered.has(unit) }) and fits(group, edition, source, origins) {
      every unit in group { result.units.has(unit) }
    }
  }

  wanted = offered.filter(unit => edition.files_of(unit).all(path => not origins.has(path)))
  supplied = Set.of(wanted)
  lacking = source.captioned.keys().filter(page => not origins.has(page) and not supplied.has(page))
  prove every page, _ in source.captioned {
    origins.has(page) or lacking.has(page) or wanted.has(page)
  }

  prove every group: List<Text> {
    if (every unit in group { offered.has(unit) }) and fits(group, edition, source, origins) {
      (every unit in group { wanted.has(unit) })
        and waits_for_none(group, wanted, lacking, edition, source)
    }
  } by {
    prove every unit in group { wanted.has(unit) }
    prove every page in wanted { not origins.has(page) }
    prove every page in lacking { not origins.has(page) and not group.has(page) }
  }

  spec unsupplied = lacking
  held_back = hold_back(wanted, lacking, edition, source)
  units = wanted.filter(unit => not held_back.has(unit))
  prove every unit in units { wanted.has(unit) and not held_back.has(unit) }
  prove every page, _ in source.captioned {
    origins.has(page) or units.has(page) or unsupplied.has(page) or held_back.has(page)
  }

  prove every page, pictures in source.captioned { source.pictures_of(page) == pictures }
  Choice { units, held_back }
}

// Finds each unit that would take the name of a picture which a lacking page has in the source,
// and returns it with that page. A page that's held back is then lacking too, and may hold others.
fn hold_back(
  units: [Text],
  take lacking: List<Text>,
  edition: Edition,
  source: Edition,
) -> Map<Text, Text> {
  claim every page: Text {
    if (old lacking).has(page) or result.has(page) {
      every unit in units {
        result.has(unit)
          or every path in edition.paths_in(unit) { not source.pictures_of(page).has(path) }
      }
    }
  }

  claim holds_only_waiting(result, units, old lacking, edition, source)

  var units_by_file = group_by_file(units, edition), held_back = Map<Text, Text>()
  while lacking.pop() is some(page) {
    invariant lists_only(units_by_file, units, edition)
    invariant holds_only_waiting(held_back, units, old lacking, edition, source)
    invariant every other in lacking { (old lacking).has(other) or held_back.has(other) }
    invariant lists_the_rest(units_by_file, units, edition, held_back)
    invariant every other: Text {
      if (old lacking).has(other) or held_back.has(other) {
        lacking.has(other) or is_settled(other, source, units_by_file)
      }
    }

    for at, picture in source.pictures_of(page) {
      invariant lists_only(units_by_file, units, edition)
      invariant holds_only_waiting(held_back, units, old lacking, edition, source)
      invariant every other in lacking { (old lacking).has(other) or held_back.has(other) }
      invariant (old lacking).has(page) or held_back.has(page)
      invariant lists_the_rest(units_by_file, units, edition, held_back)
      invariant every done in source.pictures_of(page)[..at] { not units_by_file.has(done) }
      invariant every other: Text {
        if (old lacking).has(other) or held_back.has(other) {
          other == page or lacking.has(other) or is_settled(other, source, units_by_file)
        }
      }

      // A picture is settled once, however many pages show it.
      sharers = units_by_file.swap_remove(picture) else continue
      prove source.captions(page, picture)
      prove every unit in sharers { units.has(unit) and edition.paths_in(unit).has(picture) }
      prove every group: List<Text> {
        if waits_for_none(group, units, old lacking, edition, source) {
          every unit in sharers { not group.has(unit) }
        }
      } by {
        prove (old lacking).has(page) or (units.has(page) and not group.has(page))
      }

      hold_for(page, sharers, edit held_back, edit lacking)
    }
  }

  held_back
}

fn hold_for(page: Str, units: [Text], edit held_back: Map<Text, Text>, edit lacking: List<Text>) {
  claim every unit: Text {
    held_back.has(unit) == ((old held_back).has(unit) or units.has(unit))
  }

  claim every unit: Text {
    lacking.has(unit)
      == ((old lacking).has(unit) or (held_back.has(unit) and not (old held_back).has(unit)))
  }

  for unit in units {
    if held_back.has(unit) { continue }
    held_back[unit] = page
    lacking.push(unit)
  }
}

// Each unit that isn't held back is listed under each of its files.
spec fn lists_the_rest(
  units_by_file: Map<Text, List<Text>>,
  units: [Text],
  edition: Edition,
  held_back: Map<Text, Text>,
) -> Bool {
  every unit in units {
    held_back.has(unit) or every path in edition.paths_in(unit) {
      units_by_file.has(path) and units_by_file[path].has(unit)
    }
  }
}

// A unit is listed only under its own files.
spec fn lists_only(units_by_file: Map<Text, List<Text>>, units: [Text], edition: Edition) -> Bool {
  every path, listed in units_by_file {
    every unit in listed { units.has(unit) and edition.paths_in(unit).has(path) }
  }
}

// The group shares no picture with a lacking page, or with one of the units that's outside it.
spec fn waits_for_none(
  group: [Text],
  units: [Text],
  lacking: [Text],
  edition: Edition,
  source: Edition,
) -> Bool {
  every unit in group {
    every path in edition.paths_in(unit) {
      every page, pictures in source.captioned {
        if pictures.has(path) {
          not lacking.has(page) and (group.has(page) or not units.has(page))
        }
      }
    }
  }
}

spec fn holds_only_waiting(
  held_back: Map<Text, Text>,
  units: [Text],
  lacking: [Text],
  edition: Edition,
  source: Edition,
) -> Bool {
  (every unit, _ in held_back { units.has(unit) }) and every group: List<Text> {
    if waits_for_none(group, units, lacking, edition, source) {
      every unit in group { not held_back.has(unit) }
    }
  }
}

spec fn is_settled(page: Str, source: Edition, units_by_file: Map<Text, List<Text>>) -> Bool {
  every picture in source.pictures_of(page) { not units_by_file.has(picture) }
}

fn group_by_file(units: [Text], edition: Edition) -> Map<Text, List<Text>> {
  claim every unit in units {
    every path in edition.paths_in(unit) { result.has(path) and result[path].has(unit) }
  }

  claim lists_only(result, units, edition)

  var groups = Map<Text, List<Text>>()
  for unit in units {
    for path in edition.files_of(unit) { groups.get_or_insert(path, []).push(unit) }
  }

  groups
}
