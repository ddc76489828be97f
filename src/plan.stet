// Decides which language each file of each tree comes from. There are two plans, in plain_plan.stet
// and repointed_plan.stet, and this file has what they share.
part plain_plan, repointed_plan, proofs/plan, proofs/plain_plan, proofs/repointed_plan

import ./choice { Choice, Origins, choose, fits }
import ./edition { Edition, counts_as_withdrawn }
import ./languages { Language, Languages }
import ./pictures { is_page }

// One language's part of the site. Its own files and its repointed pages are copies, and the others
// are links.
pub data Tree {
  origins: Origins,
  // Units that are ready but can't be used, each with the page that it shares a picture with.
  held_back: Map<Text, Text>,
  // Borrowed pages, each with the pictures whose addresses have to lead to the lender's folder.
  repointed: Map<Text, List<Text>> = Map(),
}

// The rules that both plans keep.
pub spec fn is_sound(
  trees: Map<Language, Tree>,
  languages: Languages,
  editions: Map<Language, Edition>,
) -> Bool {
  editions.has(languages.source)
    and (every language, _ in editions { trees.has(language) })
    and every reader, tree in trees {
      editions.has(reader)
        and is_complete(tree.origins, editions[languages.source])
        and borrows_only_real_files(tree.origins, trees)
        and keeps_to_its_list(reader, tree.origins, languages)
        and sends_nothing_outdated(tree.origins, editions, editions[languages.source])
        and sends_only_ready_units(tree.origins, languages, editions)
        and sends_nothing_empty(tree.origins, editions, editions[languages.source])
        and hides_withdrawn(tree.origins, languages, editions)
    }
}

// The tree has every file of the source.
spec fn is_complete(origins: Origins, source: Edition) -> Bool {
  every path in source.files { origins.has(path) }
}

// What's borrowed is a real file in the lender's tree, and neither a link nor a copy there.
spec fn borrows_only_real_files(origins: Origins, trees: Map<Language, Tree>) -> Bool {
  every path, origin in origins {
    trees.has(origin)
      and trees[origin].origins.get(path) == origin
      and not trees[origin].repointed.has(path)
  }
}

// Nobody is shown a language that isn't their own, or on their own list as far as the source.
spec fn keeps_to_its_list(reader: Str, origins: Origins, languages: Languages) -> Bool {
  every _, origin in origins {
    languages.rank(reader, origin) <= languages.rank(reader, languages.source)
  }
}

// Nobody is shown an outdated translation, or one that wasn't supplied.
spec fn sends_nothing_outdated(
  origins: Origins,
  editions: Map<Language, Edition>,
  source: Edition,
) -> Bool {
  every path, origin in origins {
    editions.has(origin) and editions[origin].has_current(path, source)
  }
}

// Every translated file belongs to a ready unit, so no withdrawn page stays up.
spec fn sends_only_ready_units(
  origins: Origins,
  languages: Languages,
  editions: Map<Language, Edition>,
) -> Bool {
  every path, origin in origins {
    origin == languages.source
      or (editions.has(origin) and is_in_ready_unit(path, editions[origin], languages, editions))
  }
}

spec fn is_in_ready_unit(
  path: Str,
  edition: Edition,
  languages: Languages,
  editions: Map<Language, Edition>,
) -> Bool {
  any unit in edition.files {
    edition.has_ready(unit, languages, editions) and edition.paths_in(unit).has(path)
  }
}

// No reader is sent an empty page, listed file or captioned picture, unless the source's is empty.
spec fn sends_nothing_empty(
  origins: Origins,
  editions: Map<Language, Edition>,
  source: Edition,
) -> Bool {
  every path, origin in origins {
    editions.has(origin)
      and (if editions[origin].empty.has(path)
          and (is_page(path) or source.listing.revisions.has(path)) {
            source.empty.has(path)
          })
      and every picture in editions[origin].pictures_of(path) {
        if editions[origin].empty.has(picture) { source.empty.has(picture) }
      }
  }
}

// A withdrawn file is there only as the picture of a page that's there in the same language.
spec fn hides_withdrawn(
  origins: Origins,
  languages: Languages,
  editions: Map<Language, Edition>,
) -> Bool {
  opaque
  every path, origin in origins {
    if counts_as_withdrawn(path, languages, editions) {
      editions.has(origin) and any page, its_origin in origins {
        its_origin == origin and editions[origin].captions(page, path)
      }
    }
  }
}

fn fill_gaps(edit origins: Origins, paths: Set<Text>, language: Str) {
  claim every path: Text {
    if paths.has(path) and not (old origins).has(path) {
      origins.get(path) == language
    } else {
      origins.get(path) == (old origins).get(path)
    }
  }

  for path in paths {
    if not origins.has(path) { origins[path] = language }
  }
}
