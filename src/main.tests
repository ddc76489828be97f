// These tests run the real main on a simulated machine, and check its command line. Each other
// subject has a file in scenes/.
import server/scenarios { CommandResult, run_command, write_file }
import ./scenes/helpers/machine { listing, run, stat_of }
import ./scenes/helpers/portals { with_helpline, with_two_pages }

// Starts a machine that has the program, and nothing on its disk.
pub fn with_machine(scene: fn()) { scenarios.run(main, autostart: false, scene) }

test "someone else's folder is left alone" with scenarios {
  with_two_pages(() => {
    notes = each("notes.txt", "live/notes.txt")
    write_file("site/{notes}", "mine")
    expect run() == CommandResult {
      exit_code: 2,
      stderr: "fill-translations: site has other files in it: name an empty folder\n",
    }

    expect listing("site") == ["{notes}: mine"]
  })
}

test "the two folders can't overlap" with scenarios {
  with_two_pages(() => {
    expect run_command("portal {each("portal", "portal/content/en/out", ".")}") == CommandResult {
      exit_code: 2,
      stderr: "fill-translations: neither PORTAL nor SITE may be inside the other\n",
    }
  })
}

test "a portal that isn't there is reported" with scenarios {
  with_two_pages(() => {
    expect run_command("nowhere site") == CommandResult {
      exit_code: 3,
      stderr: "fill-translations: nowhere: no such file or folder\n",
    }

    expect stat_of("site") is none
  })
}

test "the help explains --repoint" with scenarios {
  with_helpline(() => {
    help = run_command("--help").stdout
    expect help.contains("--repoint") and help.contains("shares a picture")
  })
}

test "the help explains --link-identical" with scenarios {
  with_helpline(() => {
    help = run_command("--help").stdout
    expect help.contains("--link-identical") and help.contains("an identical copy")
  })
}
