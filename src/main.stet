// The command. It exits with 1 for a mistake in the portal, 2 for a wrong command line, and 3 if
// a file can't be read or written.
import cli
import io
import system
import ./languages
import ./mistake { Mistake }

// Prints the order in which each language borrows.
data Options {
  portal: cli.File,  // the editors' folder, which is only read
}

Options is cli.Cli { portal as "PORTAL" }

fn run(portal_path: Path) {
  listed = languages.parse(io.Folder.open_to_read(portal_path).read("languages.json"))
  for language in listed.all()[1..] {
    Console.print("{language}: {(listed.substitutes_for(language) + [listed.source]).join(" ")}")
  }
}

fn stop(exit_code: u8, message: Str) -> u8 {
  io.report(exit_code, "fill-translations: {system.unquoted_line(message)}")
}

fn main() -> u8 {
  options = cli.read<Options>("fill-translations") catch e { return cli.report(e) }
  run(options.portal.path()) catch e {
    return match e {
      Mistake(mistake) => stop(1, mistake.message)
      io.Error(failure) => stop(3, failure.unquoted())
    }
  }

  0
}
