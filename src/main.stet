// The command. It exits with 1 for a mistake in the portal, 2 for a wrong command line, and 3 if
// a file can't be read or written, or changes during the run.
import cli
import io
import system
import ./duplicates
import ./languages { Language }
import ./mistake { Mistakes }
import ./plan { Tree }
import ./portal { Portal }
import ./repoint { CantRepoint }
import ./report
import ./site

// Builds a complete tree for each language, and reports what each one has had to borrow.
data Options {
  portal: cli.File,  // the editors' folder, which is only read
  site: cli.File,    // where to build, which has to be new, empty or from an earlier run
  // publish every ready page, even if it shares a picture with a borrowed one
  repoint: Bool,
  // link to the source's file in place of an identical copy, unless it's a page
  link_identical: Bool,
}

Options is cli.Cli { portal as "PORTAL", site as "SITE" }

// One of the two folders is inside the other.
data Overlap {}

// All that the program changes, it changes by opening the site and publishing to it.
claim never uses files except [files.read, site.open, site.Site.publish]

// It opens and reads the portal only once it has the site's lock.
claim before portal.load(_) { site.open returned _ }

// It doesn't give up the lock and take it again, which would let a newer run publish in between.
claim before site.Site.publish(_, _, _) { site.open.calls.size == 1 }

// It publishes a plan that was made from that portal, at most with its duplicates linked.
claim before site.Site.publish(_, trees, supplied) {
  was_planned(trees, supplied) or any duplicates.link(planned, linked, source) returned stored {
    identical(stored, trees)
      and was_planned(planned, supplied)
      and source == supplied.languages.source
      and any duplicates.find(searched, compared) returned found {
        identical(found, linked) and identical(searched, planned) and identical(compared, supplied)
      }
  }
}

spec fn was_planned(trees: Map<Language, Tree>, supplied: Portal) -> Bool {
  (any plan.trees_for(languages, editions) returned planned {
    identical(planned, trees)
      and identical(languages, supplied.languages)
      and identical(editions, supplied.editions)
  })
    or any plan.repointed_trees_for(languages, editions) returned planned {
      identical(planned, trees)
        and identical(languages, supplied.languages)
        and identical(editions, supplied.editions)
    }
}

// Builds the site, and returns the report.
fn build(portal_path: Path, site_path: Path, repoints: Bool, links_identical: Bool) -> Text {
  // The options alone say which plan that is.
  claim if repoints { plan.trees_for never called } else { plan.repointed_trees_for never called }
  claim if not links_identical {
    duplicates.find never called and duplicates.link never called
  }

  _ = io.Folder.open_to_read(portal_path)  // No site is made for a portal that isn't there.
  if io.is_within(site_path, portal_path) or io.is_within(portal_path, site_path) {
    fail Overlap {}
  }

  // The lock comes before the reading, so that a run which had to wait can't publish older work.
  // Even the portal's folder may have been replaced during the wait.
  output = site.open(site_path)
  supplied = portal.load(portal_path)
  var trees = plan_for(supplied, repoints)
  linked = if links_identical { duplicates.find(trees, supplied) } else { none }

  // A linked file is still its language's own, so the report goes by the plan before it's linked.
  text = report.of_run(supplied, trees, linked)
  if linked is some(files) {
    trees = duplicates.link(trees, files, supplied.languages.source)
  }

  output.publish(trees, supplied)
  text
}

fn plan_for(supplied: Portal, repoints: Bool) -> Map<Language, Tree> {
  claim site.is_publishable(result)

  if repoints {
    plan.repointed_trees_for(supplied.languages, supplied.editions)
  } else {
    plan.trees_for(supplied.languages, supplied.editions)
  }
}

fn stop(exit_code: u8, messages: [Text]) -> u8 {
  for message in messages {
    Log.line("fill-translations: {system.unquoted_line(message)}")
  }

  exit_code
}

fn main() -> u8 {
  // Unless it only printed its help, an exit code of 0 means that the site is published.
  claim if result == 0 { site.Site.publish returned _ or cli.report called }

  options = cli.read<Options>("fill-translations") catch e { return cli.report(e) }
  text = build(
    options.portal.path(),
    options.site.path(),
    options.repoint,
    options.link_identical,
  ) catch e {
    return match e {
      Mistakes(mistakes) => stop(1, mistakes.messages)
      CantRepoint(page) =>
        stop(1, ["content/{page.lender}/{page.path} can't be repointed: save it as UTF-8"])
      Overlap(_) => stop(2, ["neither PORTAL nor SITE may be inside the other"])
      site.NotOurs(_) =>
        stop(2, ["{options.site.text()} has other files in it: name an empty folder"])
      site.CantSwap(_) => stop(3, ["SITE has to be on a disk that can swap two folders at once"])
      io.Error(failure) => stop(3, [failure.unquoted()])
    }
  }

  io.with_stdout(print => print(text)) catch e {
    return stop(3, ["the site is built, but the report was lost: {e}"])
  }

  0
}
