// Writes the trees. Each run builds a whole new site beside the live one, and swaps the two in one
// step. No file that exists is ever opened for writing, so nothing can be written through a link.
//
//     live/hi/…    what the web server serves
//     draft/       the next site while it's built, and then the old one until it's removed
import file_changes
import file_details
import io
import ./languages { Language }
import ./links { leads_to, link_target }
import ./names { is_name, leads_down, parent_leads_down }
import ./pictures { is_page }
import ./plan { Tree }
import ./portal { Portal }
import ./repoint

const live = "live"
const draft = "draft"

// The site's folder. Other runs wait for as long as this is held.
pub type Site { folder: io.Folder, lock: io.Lock }

// The folder has other things in it, which a run might destroy.
pub data NotOurs {}

// The disk can't exchange two folders in one step, as NFS can't.
pub data CantSwap {}

// Creates the folder if it's missing, and marks it as this program's if it's empty.
pub fn open(path: Path) -> Site {
  claim never uses files except [
    io.Folder.open_or_create,
    io.Folder.lock,
    file_changes.claim_folder,
    io.stat,
    io.Folder.stat,
  ]
  claim if succeeds {
    io.Folder.lock(shared: false) returned _ and file_changes.claim_folder returned _
  }

  folder = io.Folder.open_or_create(path)
  lock = folder.lock()
  file_changes.claim_folder(
    path,
    ".fill-translations",
    "built by fill-translations",
  ) catch io.Error { reason: :not_empty, .. } {
    fail NotOurs {}
  }

  // The marker was checked by name, and the folder may have been moved, as during a long wait.
  if not is_at(folder, path) { fail io.error(path, :changed) }

  Site { folder, lock }
}

fn is_at(folder: io.Folder, path: Path) -> Bool {
  io.stat(path) is some(named) and folder.stat() is some(opened) and named.is_same_file(opened)
}

// The path starts in the draft, and has no .. by which to leave it.
spec fn is_in_draft(path: Str) -> Bool { path.starts_with("draft/") and leads_down(path) }

// The draft has all been written and synced, and hasn't been removed since.
spec fn is_draft_finished() -> Bool {
  Site.write_draft returned _
    and io.Folder.sync_tree(_, "draft") returned _
    and after Site.write_draft(_, _, _) returned _ { io.Folder.remove_tree never called }
}

// Since the draft was synced, the portal's files have all been found unchanged.
spec fn is_draft_current(supplied: Portal) -> Bool {
  after io.Folder.sync_tree(_, _) returned _ { supplied.was_found_unchanged() }
}

spec fn has_plain_names(trees: Map<Language, Tree>) -> Bool {
  every language, tree in trees {
    is_name(language) and every path, _ in tree.origins { leads_down(path) }
  }
}

// The plan has a real file here in the language's tree: its own, or a repointed copy.
spec fn is_real_in(tree: Tree, language: Str, path: Str) -> Bool {
  tree.origins.get(path) == language or tree.repointed.has(path)
}

// The plan has this file as the language's own in its tree, just as the editors supplied it.
spec fn is_own(trees: Map<Language, Tree>, language: Str, path: Str) -> Bool {
  trees.get(language) is some(tree)
    and tree.origins.get(path) == language
    and not tree.repointed.has(path)
}

spec fn lends_only_own(trees: Map<Language, Tree>) -> Bool {
  every _, tree in trees {
    every path, origin in tree.origins { is_own(trees, origin, path) }
  }
}

// Each picture that a page is repointed for is a real file in the lender's tree.
spec fn repoints_to_real_files(trees: Map<Language, Tree>) -> Bool {
  every _, tree in trees {
    every page, displaced in tree.repointed {
      is_page(page) and tree.origins.get(page) is some(lender) and every picture in displaced {
        trees.get(lender) is some(lenders_tree) and lenders_tree.origins.get(picture) == lender
      }
    }
  }
}

pub spec fn is_publishable(trees: Map<Language, Tree>) -> Bool {
  opaque
  has_plain_names(trees) and lends_only_own(trees) and repoints_to_real_files(trees)
}

// The file that was opened last is the one that the editors supplied for this language and path.
spec fn has_opened(supplied: Portal, language: Str, path: Str) -> Bool {
  last io.Folder.open(top, at) returned _
    and supplied.is_in(top)
    and at == "content/{language}/{path}"
}

// The draft has been given a real file or a link for everything in this tree, as the plan says.
spec fn has_made_all(language: Str, tree: Tree) -> Bool {
  every path, _ in tree.origins {
    has_made("draft/{language}/{path}", is_real_in(tree, language, path))
  }
}

spec fn has_made(path: [u8], is_real: Bool) -> Bool {
  if is_real {
    (any io.Folder.create_new(_, at, _, _, _) returned _ { at == path })
      or any file_details.make_hard_link_in(_, _, at) returned _ { at == path }
  } else {
    any file_details.make_symlink_below(_, at, _) returned _ { at == path }
  }
}

pub fn Site.publish(self, trees: Map<Language, Tree>, supplied: Portal) {
  proved require is_publishable(trees)

  // These are the only ways in which it changes anything. None of them follows a link, and the only
  // files that it can write to are those that it has just created.
  claim never uses files except [
    files.read,
    io.Folder.make_folders,
    io.Folder.create_new,
    io.File.add,
    io.File.close,
    file_details.make_symlink_below,
    file_details.make_hard_link_in,
    io.Folder.sync,
    io.Folder.sync_tree,
    io.Folder.remove_tree,
    io.Folder.rename_new,
    io.Folder.swap,
  ]
  claim before io.File.add(file, _) {
    any io.Folder.create_new(_, _, _, _, _) returned created { created.name == file.name }
  }

  // Every folder, file or link that it makes or removes is in this site's draft.
  claim before io.Folder.make_folders(top, at, _, _) { top == @folder and is_in_draft(at) }
  claim before io.Folder.create_new(top, at, _, _, _) { top == @folder and is_in_draft(at) }
  claim before file_details.make_symlink_below(top, at, _) { top == @folder and is_in_draft(at) }
  claim before file_details.make_hard_link_in(top, _, at) { top == @folder and is_in_draft(at) }
  claim before io.Folder.remove_tree(top, at, _) { top == @folder and at == "draft" }

  // Each link is one that the plan has, and leads straight to the lender's own file of that name.
  claim before file_details.make_symlink_below(_, at, target) {
    any language, tree in trees {
      any path, origin in tree.origins {
        at == "draft/{language}/{path}"
          and not is_real_in(tree, language, path)
          and leads_to("{language}/{path}", target, "{origin}/{path}")
          and is_own(trees, origin, path)
      }
    }
  }

  // A real file is made only where the plan has one. It's written from the file of the language
  // that the plan names, or else is a hard link to that same tree's live file.
  claim before io.Folder.create_new(_, at, _, _, _) {
    any language, tree in trees {
      any path, _ in tree.origins {
        is_real_in(tree, language, path) and at == "draft/{language}/{path}"
      }
    }
  }

  claim before io.File.add(file, _) {
    any io.Folder.create_new(_, at, _, _, _) returned created {
      created.name == file.name and any language, tree in trees {
        any path, origin in tree.origins {
          is_real_in(tree, language, path)
            and at == "draft/{language}/{path}"
            and has_opened(supplied, origin, path)
        }
      }
    }
  }

  // A page is repointed to its lender's folder, for the pictures that the plan lists.
  claim before repoint.copy_of(lender, path, _, displaced) {
    any _, tree in trees {
      tree.origins.get(path) == lender and tree.repointed.get(path) == displaced
    }
  }

  claim before file_details.make_hard_link_in(_, from, at) {
    any language, tree in trees {
      any path, origin in tree.origins {
        is_real_in(tree, language, path)
          and from == "live/{language}/{path}"
          and at == "draft/{language}/{path}"
          and has_opened(supplied, origin, path)
      }
    }
  }

  // Nothing that's planned is left out, and no failed read or write is passed over.
  claim before io.Folder.sync_tree(_, _) {
    (every language, tree in trees { has_made_all(language, tree) })
      and Portal.read_with never failed
      and repoint.copy_of never failed
      and io.File.add never failed
      and io.File.close never failed
  }

  // The only names that it moves are the draft and the live site, and it syncs that move.
  claim before io.Folder.swap(top, from, to, durable) {
    top == @folder and from == "draft" and to == "live" and durable and is_draft_finished()
  }

  claim before io.Folder.rename_new(top, from, to, durable, into) {
    top == @folder
      and into is none
      and from == "draft"
      and to == "live"
      and durable
      and is_draft_finished()
  }

  // No draft goes live if a file that it was planned from had changed by the time it was finished.
  claim before io.Folder.swap(_, _, _, _) { is_draft_current(supplied) }
  claim before io.Folder.rename_new(_, _, _, _, _) { is_draft_current(supplied) }

  // It moves them once, and doesn't report success without that.
  claim io.Folder.swap.calls.size + io.Folder.rename_new.calls.size <= 1
  claim if succeeds {
    io.Folder.swap returned true or io.Folder.rename_new returned _
  }

  // It writes one draft, after it has synced any earlier swap and removed any earlier draft.
  claim Site.write_draft.calls.size <= 1
  claim before io.Folder.remove_tree(_, _, _) { io.Folder.sync(_, "") returned _ }
  claim before Site.write_draft(_, _, _) { io.Folder.remove_tree returned _ }

  // Nothing is added to the draft once it has been synced.
  claim after io.Folder.sync_tree(_, _) returned _ {
    io.Folder.make_folders never called
      and io.Folder.create_new never called
      and io.File.add never called
      and file_details.make_symlink_below never called
      and file_details.make_hard_link_in never called
  }

  // A run that was killed may have swapped without syncing. A power cut would then make its draft
  // live again, so the swap has to be on the disk before the draft is touched.
  @folder.sync()
  @folder.remove_tree(draft)

  {
    @write_draft(trees, supplied)
    supplied.check_unchanged()
  } catch failure {
    @folder.remove_tree(draft) catch _ {}  // The next run tries again.
    fail failure
  }

  @make_draft_live()
  @folder.remove_tree(draft)
}

fn Site.write_draft(self, trees: Map<Language, Tree>, supplied: Portal) {
  proved require has_plain_names(trees)
  proved require lends_only_own(trees)

  for language, tree in trees {
    invariant every done, its_tree in trees { _rest.has(done) or has_made_all(done, its_tree) }

    @write_tree(language, tree, supplied)
  }

  @folder.sync_tree(draft)
}

fn Site.write_tree(self, language: Str, tree: Tree, supplied: Portal) {
  proved require is_name(language)
    and every path, origin in tree.origins { is_name(origin) and leads_down(path) }
  claim if succeeds { has_made_all(language, tree) }

  var file_modes = Map<Text, Int>()  // what a new file gets, in each folder that has been made
  for path, origin in tree.origins {
    invariant every done, _ in tree.origins {
      _rest.has(done) or has_made("draft/{language}/{done}", is_real_in(tree, language, done))
    }

    prove tree.origins[path] == origin
    at = draft_path(language, path)
    parent = at.cut_last('/').0
    if not file_modes.has(parent) {
      @folder.make_folders(parent, durable: false)
      file_modes[parent] = @new_file_mode(parent)
    }

    if origin != language and not tree.repointed.has(path) {
      file_details.make_symlink_below(@folder, at, link_target(path, origin))
    } else if not @carry_over(supplied, language, tree, path, at, file_modes[parent]) {
      @copy_in(supplied, tree, path, at)
    }
  }
}

// The permissions that a file gets in a folder which this run made. They're the folder's own,
// without the right to execute, since one umask or default ACL narrows both.
fn Site.new_file_mode(self, folder: Str) -> Int {
  made = file_details.metadata_in(@folder, folder) else fail @folder.error(folder, :missing)
  made.mode & 0o666
}

fn draft_path(language: Str, path: Str) -> Text {
  proved require is_name(language) and leads_down(path)
  claim result == "draft/{language}/{path}"
  claim is_in_draft(result) and is_in_draft(result.cut_last('/').0)

  at = "{draft}/{language}/{path}"
  proof parent_leads_down(at)
  at
}

// Passes `use` what a real file of the tree has to hold, a piece at a time.
fn read_planned<E>(supplied: Portal, tree: Tree, path: Str, use: fn([u8]) fails E | io.Error) {
  origin = tree.origins[path]
  displaced = tree.repointed.get(path) else return supplied.read_with(origin, path, use)
  var page = List<u8>()
  supplied.read_with(origin, path, chunk => page.extend(chunk))
  use(repoint.copy_of(origin, path, page, displaced))
}

// Gives the draft a hard link to the live copy of a file that hasn't changed. That saves writing
// it, and keeps its date, so readers' caches stay valid. Returns false if it has to be copied.
fn Site.carry_over(
  self,
  supplied: Portal,
  language: Str,
  tree: Tree,
  path: Str,
  at: Str,
  mode: Int,
) -> Bool {
  previous = "{live}/{language}/{path}"
  file = @folder.open(previous) catch failure {
    if failure.reason is :missing | :link | :is_folder | :not_folder | :not_file | :denied {
      return false
    }

    fail failure
  }

  // Its permissions can't be mended in place, as that would change the site that's still live.
  found = file_details.metadata_of(file)
  if found.mode != mode { return false }

  var compared = 0, is_same = true
  read_planned(supplied, tree, path, chunk => {
    is_same = is_same and file.read_exact(compared, chunk.size) == chunk
    compared += chunk.size
  })

  if not is_same or compared != found.size { return false }

  file_details.make_hard_link_in(@folder, previous, at) catch failure {
    // Linux may refuse a link to another user's file.
    if failure.reason is :denied | :unsupported { return false }
    fail failure
  }

  true
}

fn Site.copy_in(self, supplied: Portal, tree: Tree, path: Str, at: Str) {
  file = @folder.create_new(at, replacing: none)
  read_planned(supplied, tree, path, chunk => file.add(chunk))
  file.close()
}

fn Site.make_draft_live(self) {
  if not @folder.exists(live) { return @folder.rename_new(draft, live) }
  if not @folder.swap(draft, live) { fail CantSwap {} }
}
