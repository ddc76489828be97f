// Runs the program on the simulated machine, and looks at what it leaves on the disk.
import file_details
import io
import system
import server/scenarios { CommandResult, main_host, run_command }

pub fn run(options: Str = "", site: Str = "site") -> CommandResult {
  run_command("{options} portal {site}".trim())
}

pub fn build_site(options: Str = "", site: Str = "site") {
  expect run(options, site).exit_code == 0
}

// Builds the site, and returns the report.
pub fn report_of(options: Str = "") -> Text {
  outcome = run(options)
  expect outcome == CommandResult { stdout: outcome.stdout }
  outcome.stdout
}

// Uses the machine's disk, where nothing is expected to fail.
pub fn on_disk<T>(work: fn() -> T fails io.Error) -> T {
  main_host().run_function(() => work() catch e { panic("{e}") })
}

pub fn move(from: Path, to: Path) { on_disk(() => io.rename_new(from, to)) }

pub fn set_umask(mask: Int) { main_host().edit_disk(disk => disk.default_umask = mask) }

pub fn stat_of(path: Path) -> io.Stat? { on_disk(() => io.stat(path)) }

pub fn site_names() -> List<Text> { on_disk(() => io.list_names("site")) }

// What `look` finds for each file, folder or link below `top` that it doesn't pass over, by its
// path from there.
fn survey<T: Owned>(top: Path, look: fn(io.WalkEntry) -> T? fails io.Error) -> Map<Text, T> {
  on_disk(() => {
    var found = Map<Text, T>()
    for entry in io.walk(top, _ => true) { found[entry.name] = look(entry) else continue }
    found
  })
}

// Lists a folder's files with their contents, and its links with their targets.
pub fn listing(top: Path) -> List<Text> {
  if stat_of(top) is none { return ["no such folder"] }
  survey(top, entry => match entry.stat.kind {
    :folder => none
    :link => "{entry.name} -> {target_of(entry)}"
    else => "{entry.name}: {io.read_text(entry.path)}"
  }).values()
}

fn target_of(link: io.WalkEntry) -> Text { file_details.link_target(link.path).utf8_lossy() }

pub data RealFile { text: Text, stat: io.Stat }

// The files below a folder that aren't links. A folder that's missing has none.
pub fn real_files(top: Path) -> Map<Text, RealFile> {
  if stat_of(top) is none { return Map() }
  survey(top, entry => {
    if entry.stat.kind is not :file { return none }
    RealFile { text: io.read_text(entry.path), stat: entry.stat }
  })
}

// All that a web server would send, following any link, by each address in the site.
pub fn served() -> Map<Text, Text> {
  survey("site/live", entry => {
    if entry.stat.kind is :folder { return none }
    io.read_text(system.any_path("site/live/{entry.name}"))
  })
}

// The permissions of a folder, under "", and of each folder and real file below it.
pub fn modes(top: Path) -> Map<Text, Int> {
  var found =
    survey(top, entry => if entry.stat.kind is :link { none } else { mode_of(entry.path) })
  found[""] = on_disk(() => mode_of(top))
  found
}

fn mode_of(path: Path) -> Int {
  file_details.metadata(path, follow: false)?.mode else panic("it's gone")
}
