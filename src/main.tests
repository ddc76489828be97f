// These tests run the real main on a simulated machine.
import server/scenarios { CommandResult, run_command }

const languages_json = `{"source": "en", "substitutes": {"hi": ["mr"], "mr": ["hi"], "ta": []}}`

fn with_portal(scene: fn()) {
  scenarios.run(main, autostart: false, files: [("portal/languages.json", languages_json)], scene)
}

test "each language's order is printed" with scenarios {
  with_portal(() => {
    expect run_command("portal") == CommandResult { stdout: "hi: mr en\nmr: hi en\nta: en\n" }
  })
}

test "a portal that isn't there is reported" with scenarios {
  with_portal(() => {
    expect run_command("nowhere") == CommandResult {
      exit_code: 3,
      stderr: "fill-translations: nowhere: no such file or folder\n",
    }
  })
}
