// The links by which one language's tree borrows a file from another's.
import ./names { is_name, leads_down }

// The place that these steps lead to from a folder, or none if they climb above the top.
spec fn follow(folder: [[u8]], steps: [[u8]]) -> [[u8]]? {
  step = steps.first() else return folder
  if is_name(step) { return follow(folder + [step], steps[1..]) }
  if step == ".." and folder.size > 0 {
    follow(folder[..folder.size - 1], steps[1..])
  } else {
    none
  }
}

// A link at `link` that holds `target` leads to `file`. It never climbs above the folder that those
// two paths start in, so that's still so when the folder is renamed or moved.
pub spec fn leads_to(link: [u8], target: [u8], file: [u8]) -> Bool {
  steps = link.parts('/')
  steps.size > 0 and follow(steps[..steps.size - 1], target.parts('/')) == file.parts('/')
}

// Returns what a link at `path` in one language's folder has to hold to reach it in another's.
pub fn link_target(path: Str, origin: Str) -> Text {
  proved require is_name(origin) and leads_down(path)
  claim every language: Text {
    if is_name(language) { leads_to("{language}/{path}", result, "{origin}/{path}") }
  }

  target = "{"../".repeat(path.count("/") + 1)}{origin}/{path}"
  prove every language: Text {
    if is_name(language) { leads_to("{language}/{path}", target, "{origin}/{path}") }
  } by {
    spec steps = "{language}/{path}".parts('/')
    climbs(steps[..steps.size - 1], "{origin}/{path}")
  }

  target
}

// One ../ for each of a folder's names climbs to the top, and the path then leads down from there.
proof fn climbs(folder: [[u8]], path: [u8]) {
  require leads_down(path)
  claim follow(folder, ("../".repeat(folder.size) + path).parts('/')) == path.parts('/')

  if folder.size == 0 {
    descends([], path.parts('/'))
  } else {
    repeats_join_("../", 1, folder.size - 1)
    climbs(folder[..folder.size - 1], path)
  }
}

proof fn descends(folder: [[u8]], steps: [[u8]]) {
  require every step in steps { is_name(step) }
  claim follow(folder, steps) == folder + steps

  if steps.size > 0 { descends(folder + [steps[0]], steps[1..]) }
}

test link_target {
  "a.html", "hi"         => "../hi/a.html"
  "tax/old/a.html", "hi" => "../../../hi/tax/old/a.html"
}
