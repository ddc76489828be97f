// Decides which language each file of each tree comes from. There are two plans, in plain_plan.stet
// and repointed_plan.stet, and this file has what they share.
part plain_plan, repointed_plan, proofs/plan, proofs/plain_plan, proofs/repointed_plan

import ./choice { Choice, Origins, choose, fits }
import ./edition { Edition }
import ./languages { Language, Languages }
import ./pictures { is_page }

// One language's part of the site. Its own files and its repointed pages are copies, and the others
// are links.
pub data Tree {
  origins: Origins,
  // Units that are ready but can't be used, each with the page that it shares a picture with.
  held_back: Map<Text, Text>,
  // Borrowed pages, each with the pictures whose addresses have to lead to the lender's folder.
  repointed: Map<Text, List<Text>> = Map(),
}

spec fn is_in_ready_unit(path: Str, edition: Edition, source: Edition) -> Bool {
  any unit in edition.files {
    edition.has_ready(unit, source) and edition.paths_in(unit).has(path)
  }
}

spec fn sends_nothing_empty(
  origins: Origins,
  editions: Map<Language, Edition>,
  source: Edition,
) -> Bool {
  every path, origin in origins {
    editions.has(origin)
      and (if editions[origin].empty.has(path) and (is_page(path) or source.revisions.has(path)) {
        source.empty.has(path)
      })
      and every picture in editions[origin].pictures_of(path) {
        if editions[origin].empty.has(picture) { source.empty.has(picture) }
      }
  }
}

spec fn hides_withdrawn(
  origins: Origins,
  editions: Map<Language, Edition>,
  source: Edition,
) -> Bool {
  opaque
  every path, origin in origins {
    if source.withdrawn.has(path) and not source.files.has(path) {
      editions.has(origin) and any page, its_origin in origins {
        its_origin == origin and editions[origin].captions(page, path)
      }
    }
  }
}

fn fill_gaps(edit origins: Origins, paths: Set<Text>, language: Str) {
  claim every path: Text {
    if paths.has(path) and not (old origins).has(path) {
      origins.get(path) == language
    } else {
      origins.get(path) == (old origins).get(path)
    }
  }

  for path in paths {
    if not origins.has(path) { origins[path] = language }
  }
}
