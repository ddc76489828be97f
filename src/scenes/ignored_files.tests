// Backups, hidden names and unlisted languages are reported, and aren't published.
import file_details
import server/scenarios
import ./helpers/machine { listing, on_disk, report_of, run }
import ./helpers/portals { put, put_revisions, with_languages }

test "backups and unlisted languages are reported, and not published" with scenarios {
  with_languages(`{"hi": ["mr"], "mr": ["hi"], "ta": []}`, () => {
    for language in ["en", "hi", "Ta"] {
      put("content/{language}/a.html", language)
      put_revisions(language, ["a.html,2"])
    }

    for path in ["en/a.html.orig", "hi/a.html~", "mr/old.bak/a.html"] {
      put("content/{path}", "old")
    }

    for path in ["hi/bakery.png", "kok/a.html", ".git/HEAD", "notes.txt"] {
      put("content/{path}", "x")
    }

    expect report_of() == """
      hi: 1 of 1 translated
      mr: 0 of 1 translated
        a.html: missing; using hi
      ta: 0 of 1 translated
        a.html: missing; using en
      ignored: content/en/a.html.orig (a backup)
      ignored: content/hi/a.html~ (a backup)
      ignored: content/mr/old.bak (a backup)
      ignored: content/Ta (not a listed language)
      ignored: content/kok (not a listed language)

      """

    expect listing("site/live") == [
      "en/a.html: en",
      "hi/a.html: hi",
      "hi/bakery.png: x",
      "mr/a.html -> ../hi/a.html",
      "mr/bakery.png -> ../hi/bakery.png",
      "ta/a.html -> ../en/a.html",
    ]
  })
}

const hidden = "hidden, or not a plain file"

// Names in a language's folder, each with the reason that the report should give for ignoring it.
table Extra | text: Str  | reason: Str? {
  tilde     | "a.html~"  | "a backup"
  bak       | "x.bak"    | "a backup"
  orig      | "x.y.orig" | "a backup"
  bare      | "~"        | "a backup"
  dotted    | ".x"       | hidden
  both      | ".x.bak"   | hidden
  capitals  | "x.BAK"    | none
  no_dot    | "xorig"    | none
  inner     | "x.bak.js" | none
  leading   | "~x"       | none
}

// Folders in content/ that are no listed language's. They're in byte order.
table Unlisted | text: Str {
  capital      | "Hi"
  hindi_copy   | "hi (copy)"
  backup       | "hi.bak"
  konkani      | "kok"
  konkani_copy | "kok (copy)"
  not_utf8     | "\u{10fe80}"
  devanagari   | "हिन्दी"
}

test "whatever else content holds is either published or reported, as its name says" (
  extras: List<(Extra?, Extra)>,
  is_in_source: Bool,
  unlisted: List<Unlisted>,
) with scenarios {
  set_time_limit(180s)
  with_languages(`{"hi": []}`, () => {
    put("content/en/a.html", "en")
    put_revisions("en", ["a.html,1"])

    language = if is_in_source { "en" } else { "hi" }
    var published = Set<Text>(), ignored = Set<Text>()
    for (folder, file) in extras {
      parent = "{language}/{if folder is some(named) { "in/{named.text}" } else { "top" }}"
      put("content/{parent}/{file.text}", "extra")
      if folder is some(named) and named.reason is some(reason) {
        ignored.add("ignored: content/{parent} ({reason})")
      } else if file.reason is some(reason) {
        ignored.add("ignored: content/{parent}/{file.text} ({reason})")
      } else {
        published.add("{parent}/{file.text}: extra")
      }
    }

    folders = Unlisted.all.filter(folder => unlisted.has(folder))
    for folder in folders {
      put("content/{folder.text}/a.html", "extra")
      on_disk(() => file_details.chmod("portal/content/{folder.text}", 0))
    }

    outcome = run()
    expect outcome.exit_code == 0
    expect Set.of(listing("site/live").filter(line => line.ends_with(": extra"))) == published
    lines =
      outcome.stdout.lines().filter(line => line.starts_with("ignored: ")).map(line => copy line)
    expect lines.size == ignored.size + folders.size and Set.of(lines[..ignored.size]) == ignored
    ending = folders.map(folder => "ignored: content/{folder.text} (not a listed language)\n")
    expect outcome.stdout.ends_with(ending.join("").replace(Unlisted.not_utf8.text, "\u{fffd}"))
  })
}
