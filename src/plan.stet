// Decides which language each file of each tree comes from.
import ./edition { Edition }
import ./languages { Language, Languages }

// The language that each file of a tree comes from, by the file's path.
pub type Origins = Map<Text, Language>

// One language's part of the site. Its own files are copies, and the others are links.
pub data Tree {
  origins: Origins,
  // Units that are ready but can't be used, each with the page that it shares a picture with.
  held_back: Map<Text, Text>,
}

// The units that a tree takes from one language, and those that it has to pass over.
data Choice { units: List<Text>, held_back: Map<Text, Text> }

// Returns every language's tree. `editions` has an entry for each language.
pub fn trees_for(languages: Languages, editions: Map<Language, Edition>) -> Map<Language, Tree> {
  source = editions[languages.source]

  // A language lends only what its own tree has as real files, so no link leads to another link.
  var own = Map<Language, Choice>()
  for language, edition in editions {
    own[language] = choose(edition.ready_units(source), edition, source, Origins())
  }

  var trees = Map<Language, Tree>()
  for language, choice in own {
    var origins = Origins()
    place(edit origins, choice.units, editions[language], language)
    for lender in languages.substitutes_for(language) {
      borrowed = choose(own[lender].units, editions[lender], source, origins)
      place(edit origins, borrowed.units, editions[lender], lender)
    }

    for path in source.files {
      if not origins.has(path) { origins[path] = languages.source }
    }

    trees[language] = Tree { origins, held_back: choice.held_back }
  }

  trees
}

fn place(edit origins: Origins, units: [Text], edition: Edition, language: Str) {
  for unit in units {
    for path in edition.files_of(unit) { origins[path] = language }
  }
}

// Chooses as many of the offered units as can join the files that a tree has so far. Whatever is
// still lacking afterward can be taken from the source, with the source's pictures.
fn choose(offered: [Text], edition: Edition, source: Edition, origins: Origins) -> Choice {
  wanted = offered.filter(unit => edition.files_of(unit).all(path => not origins.has(path)))
  supplied = Set.of(wanted)
  lacking = source.captioned.keys().filter(page => not origins.has(page) and not supplied.has(page))
  held_back = hold_back(wanted, lacking, edition, source)
  Choice { units: wanted.filter(unit => not held_back.has(unit)), held_back }
}

// Finds each unit that would take the name of a picture which a lacking page has in the source,
// and returns it with that page. A page that's held back is then lacking too, and may hold others.
fn hold_back(
  units: [Text],
  take lacking: List<Text>,
  edition: Edition,
  source: Edition,
) -> Map<Text, Text> {
  var units_by_file = group_by_file(units, edition), held_back = Map<Text, Text>()
  while lacking.pop() is some(page) {
    for picture in source.pictures_of(page) {
      // A picture is settled once, however many pages show it.
      for unit in units_by_file.swap_remove(picture) else [] {
        if held_back.has(unit) { continue }
        held_back[unit] = page
        lacking.push(unit)
      }
    }
  }

  held_back
}

fn group_by_file(units: [Text], edition: Edition) -> Map<Text, List<Text>> {
  var groups = Map<Text, List<Text>>()
  for unit in units {
    for path in edition.files_of(unit) { groups.get_or_insert(path, []).push(unit) }
  }

  groups
}
