// Writes the trees. Each run builds a whole new site beside the live one, and swaps the two in one
// step. No file that exists is ever opened for writing, so nothing can be written through a link.
//
//     live/hi/…    what the web server serves
//     draft/       the next site while it's built, and then the old one until it's removed
import file_changes
import file_details
import io
import ./languages { Language }
import ./plan { Tree }
import ./portal { Portal }

const live = "live"
const draft = "draft"

// The site's folder. Other runs wait for as long as this is held.
pub type Site { folder: io.Folder, lock: io.Lock }

// The folder has other things in it, which a run might destroy.
pub data NotOurs {}

// The disk can't exchange two folders in one step, as NFS can't.
pub data CantSwap {}

// Creates the folder if it's missing, and marks it as this program's if it's empty.
pub fn open(path: Path) -> Site {
  folder = io.Folder.open_or_create(path)
  lock = folder.lock()
  file_changes.claim_folder(
    path,
    ".fill-translations",
    "built by fill-translations",
  ) catch io.Error { reason: :not_empty, .. } {
    fail NotOurs {}
  }

  Site { folder, lock }
}

pub fn Site.publish(self, trees: Map<Language, Tree>, supplied: Portal) {
  // These are the only ways in which it changes anything. None of them follows a link, and the only
  // files that it can write to are those that it has just created.
  claim never uses files except [
    files.read,
    io.Folder.make_folders,
    io.Folder.create_new,
    io.File.add,
    io.File.close,
    file_details.make_symlink_below,
    file_details.make_hard_link_in,
    io.Folder.sync,
    io.Folder.sync_tree,
    io.Folder.remove_tree,
    io.Folder.rename_new,
    io.Folder.swap,
  ]
  claim before io.File.add(file, _) {
    any io.Folder.create_new(_, _, _, _, _) returned created { created.name == file.name }
  }

  // Every file or link that it makes or removes is in the draft.
  claim before io.Folder.create_new(_, at, _, _, _) { at.starts_with("draft/") }
  claim before file_details.make_symlink_below(_, at, _) { at.starts_with("draft/") }
  claim before file_details.make_hard_link_in(_, _, at) { at.starts_with("draft/") }
  claim before io.Folder.remove_tree(_, at, _) { at == "draft" }

  // The draft goes live only once it has all been written and synced.
  claim before io.Folder.swap(_, _, _, _) {
    io.Folder.sync_tree(_, "draft") returned _ and Site.write_draft returned _
  }

  claim before io.Folder.rename_new(_, _, _, _, _) {
    io.Folder.sync_tree(_, "draft") returned _ and Site.write_draft returned _
  }

  // A run that was killed may have swapped without syncing. A power cut would then make its draft
  // live again, so the swap has to be on the disk before the draft is touched.
  @folder.sync()
  @folder.remove_tree(draft)

  @write_draft(trees, supplied) catch failure {
    @folder.remove_tree(draft) catch _ {}  // The next run tries again.
    fail failure
  }

  @make_draft_live()
  @folder.remove_tree(draft)
}

fn Site.write_draft(self, trees: Map<Language, Tree>, supplied: Portal) {
  for language, tree in trees {
    var folders = Set<Text>()
    for path, origin in tree.origins {
      at = "{draft}/{language}/{path}"
      parent = at.cut_last('/').0
      if folders.add(parent) { @folder.make_folders(parent, durable: false) }
      if origin != language {
        file_details.make_symlink_below(@folder, at, link_target(path, origin))
      } else if not @carry_over(supplied, language, path) {
        @copy_in(supplied, language, path)
      }
    }
  }

  @folder.sync_tree(draft)
}

// Links are relative, so that they hold when the draft goes live or the site is moved.
fn link_target(path: Str, origin: Str) -> Text {
  "{"../".repeat(path.count("/") + 1)}{origin}/{path}"
}

// Gives the draft a hard link to the live copy of a file that hasn't changed. That saves writing
// it, and keeps its date, so readers' caches stay valid. Returns false if it has to be copied.
fn Site.carry_over(self, supplied: Portal, language: Str, path: Str) -> Bool {
  previous = "{live}/{language}/{path}"
  file = @folder.open(previous) catch failure {
    if failure.reason is :missing | :link | :is_folder | :not_folder | :not_file | :denied {
      return false
    }

    fail failure
  }

  var compared = 0, is_same = true
  supplied.read_with(language, path, chunk => {
    is_same = is_same and file.read_exact(compared, chunk.size) == chunk
    compared += chunk.size
  })

  if not is_same or compared != file.size() { return false }

  file_details.make_hard_link_in(@folder, previous, "{draft}/{language}/{path}") catch failure {
    // Linux may refuse a link to another user's file.
    if failure.reason is :denied | :unsupported { return false }
    fail failure
  }

  true
}

fn Site.copy_in(self, supplied: Portal, language: Str, path: Str) {
  file = @folder.create_new("{draft}/{language}/{path}", replacing: none)
  supplied.read_with(language, path, chunk => file.add(chunk))
  file.close()
}

fn Site.make_draft_live(self) {
  if not @folder.exists(live) { return @folder.rename_new(draft, live) }
  if not @folder.swap(draft, live) { fail CantSwap {} }
}
