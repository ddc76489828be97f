// These tests run the real main on a simulated machine.
import server/scenarios { CommandResult, remove_file, run_command, write_file }

const figure = "<figure><img src=map.png></figure>"

// Hindi has both pages. Marathi's home page is outdated, and Tamil has nothing.
fn with_portal(scene: fn()) {
  scenarios.run(main, autostart: false, () => {
    put("languages.json", `{"source": "en", "substitutes": {"hi": ["mr"], "mr": ["hi"], "ta": []}}`)
    put("revisions/en.csv", "path,revision\nindex.html,2\ntax/pan.html,1\n")
    put("revisions/hi.csv", "path,revision\nindex.html,2\ntax/pan.html,1\n")
    put("revisions/mr.csv", "path,revision\nindex.html,1\n")
    for language in ["en", "hi"] {
      put("content/{language}/index.html", "{language} home")
      put("content/{language}/tax/pan.html", "{language} pan {figure}")
      put("content/{language}/tax/map.png", "{language} map")
    }

    put("content/mr/index.html", "mr home")
    scene()
  })
}

fn put(path: Str, contents: Str) { write_file("portal/{path}", contents) }

test "the report says what each language lacks" with scenarios {
  with_portal(() => {
    put("content/ta/.draft.html", "")
    expect run_command("portal") == CommandResult {
      stdout: """
        hi: 2 of 2 translated
        mr: 0 of 2 translated
          index.html: outdated (from revision 1, now 2); using hi
          tax/pan.html: missing; using hi
        ta: 0 of 2 translated
          index.html: missing; using en
          tax/pan.html: missing; using en
        ignored: content/ta/.draft.html (hidden, or not a plain file)

        """,
    }
  })
}

test "mistakes in the portal are listed" with scenarios {
  with_portal(() => {
    remove_file("portal/content/en/index.html")
    remove_file("portal/content/en/tax/map.png")
    expect run_command("portal") == CommandResult {
      exit_code: 1,
      stderr: """
        fill-translations: content/en/tax/pan.html: its picture tax/map.png is missing
        fill-translations: revisions/en.csv: index.html isn't a file in content/en

        """,
    }
  })
}

test "a portal that isn't there is reported" with scenarios {
  with_portal(() => {
    expect run_command("nowhere") == CommandResult {
      exit_code: 3,
      stderr: "fill-translations: nowhere: no such file or folder\n",
    }
  })
}
