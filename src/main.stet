// The command. It exits with 1 for a mistake in the portal, 2 for a wrong command line, and 3 if
// a file can't be read or written.
import cli
import io
import system
import ./languages { Language }
import ./plan { Tree }
import ./portal { Mistakes, Portal }
import ./report

// Reports what each language lacks.
data Options {
  portal: cli.File,  // the editors' folder, which is only read
}

Options is cli.Cli { portal as "PORTAL" }

fn run(portal_path: Path) {
  supplied = portal.load(io.Folder.open_to_read(portal_path))
  trees = plan.trees_for(supplied.languages, supplied.editions)
  print_report(supplied, trees)
}

fn print_report(supplied: Portal, trees: Map<Language, Tree>) {
  var lines = List<Text>()
  for language, edition in supplied.editions {
    if language == supplied.languages.source { continue }
    lines.append(report.describe(language, trees[language], edition, supplied.source()))
  }

  lines.append(supplied.ignored.map(path => "ignored: {path} (hidden, or not a plain file)"))
  io.with_stdout(print => print(report.to_text(lines)))
}

fn stop(exit_code: u8, messages: [Text]) -> u8 {
  for message in messages {
    Log.line("fill-translations: {system.unquoted_line(message)}")
  }

  exit_code
}

fn main() -> u8 {
  options = cli.read<Options>("fill-translations") catch e { return cli.report(e) }
  run(options.portal.path()) catch e {
    return match e {
      Mistakes(mistakes) => stop(1, mistakes.messages)
      io.Error(failure) => stop(3, [failure.unquoted()])
    }
  }

  0
}
