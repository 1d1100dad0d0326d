// Saves the cover and the pages as one whole folder, and lists them.
import error
import file_details
import file_trees
import io
import system
import unix { Metadata }
import ./cover
import ./frame { Frame }
import ./page_sheet
import ./paging { Page, PageSize }
import ./plan { Plan }
import ./report { Failure }

pub fn save_pages(folder: Path, given: Plan, fitted: Frame, size: PageSize) {
  // All that it writes is one new folder, which never replaces one that has anything in it.
  // - That it sets the group and mode of no other folder is only tested.
  claim never uses files except [
    files.read,
    file_trees.save_tree_with,
    file_trees.TreeWriter.add_file,
    io.Folder.open_to_edit,
    file_details.set_metadata,
  ]
  claim before file_trees.save_tree_with(_, options, _) { not options.replace_target }

  // What's saved and listed is the pages that were cut from this frame.
  claim before save_sheets(_, _, saved_frame, _, saved_pages) {
    saved_frame == fitted
      and last paging.cut(cut_frame, _, _) returned cut_pages
      and cut_frame == fitted
      and cut_pages == saved_pages
  }

  claim before paging.list(listed, _) { save_sheets(pages: listed) returned _ }

  pages = paging.cut(fitted, size, given.threads.size) catch _ {
    fail Failure.bad_input(
      "the chart needs more than {paging.max_pages} pages of {size}, which is the limit"
    )
  }

  save_folder(folder, given, fitted, size, pages)
  if folder.display() is "." | "./" {
    report.say("this folder was replaced, so run `cd .` to see the pages")
  }

  io.write_stdout(paging.list(pages, given.threads)) catch e {
    fail Failure.failed_after_saving("the pages were saved, but their list was lost: {e}")
  }
}

// Every way that the folder can fail to be saved is put into words here.
fn save_folder(folder: Path, given: Plan, fitted: Frame, size: PageSize, pages: [Page]) {
  to = destination(folder) catch e { fail cannot_save("{e}") }
  save_sheets(to, given, fitted, size, pages) catch e {
    fail match e {
      RightsNotKept(_) => cannot_replace("the folder's group and permissions can't be kept")
      io.Error(cause) => cannot_save("{cause}")
      // The disk can still fail after the whole set is in place, as it makes the new name durable.
      error.Error(cause) if cause.code == "other" and can_see("{to}/cover.svg") =>
        Failure.failed_after_saving(
          "the pages were saved, but may not survive a power cut: {cause.detail()}"
        )
      // It's another user's, a disk's top or in a read-only folder, or was filled after we looked.
      error.Error { code: "exists" | "denied" | "cross_device" | "read_only", .. } if can_see(to) =>
        cannot_replace("the folder isn't empty, or can't be replaced")
      // It's a broken link.
      error.Error { code: "exists", .. } =>
        cannot_save("the folder isn't empty, or can't be replaced. Name a new one")
      error.Error(cause) => cannot_save("{cause.detail()}")
    }
  }
}

fn cannot_save(reason: Str) -> Failure { :write_failed("couldn't save the pages: {reason}") }

fn cannot_replace(reason: Str) -> Failure { cannot_save("{reason}. Name a new folder inside it") }

// This only chooses the words for a failure, so a second failure mustn't take that one's place.
fn can_see(path: Path) -> Bool {
  io.exists(path) catch _ { false }
}

// Returns the path that the finished folder will be renamed to. A link or "." can't be renamed
// over, so for a folder that's already there, this is its real name.
fn destination(folder: Path) -> Path {
  if not io.exists(folder) { return folder }
  if not io.list_names(folder).is_empty() { fail io.error(folder, :not_empty) }
  system.any_path(io.real_path(folder))
}

// The sheets are written beside `to` and take its place in one step, which the system refuses if
// anything is in it by then.
fn save_sheets(to: Path, given: Plan, fitted: Frame, size: PageSize, pages: [Page]) {
  empty = file_details.metadata(to, true)
  options = system.TreeOptions {
    max_total_bytes: system.no_limit,
    mode: 0o666,
    allow_empty_target: empty is not none,
  }

  file_trees.save_tree_with(to, options, tree => {
    if empty is some(found) {
      keep_rights(to, found) catch io.Error { reason: :denied | :invalid | :unsupported, .. } {
        fail RightsNotKept {}
      }
    }

    tree.add_file("cover.svg", add => add(cover.draw(given, fitted, size, pages)))
    for index in 0..pages.size {
      svg = page_sheet.draw(given.title, fitted, size, pages, index)
      tree.add_file("page-{(index + 1).zero_pad(3)}.svg", add => add(svg))
    }
  })
}

// The folder that takes an empty one's place can't be given its group and permissions.
type RightsNotKept {}

const special_bits = 0o7000  // setuid, setgid and sticky

// The library gives the draft the empty folder's permissions, less the umask, but not its group, or
// its setgid and sticky bits. This comes before any sheet, so that they can inherit the group.
fn keep_rights(to: Path, empty: Metadata) {
  draft = open_draft(to)
  made = file_details.metadata_of(draft)
  mode = empty.mode & (made.mode | special_bits)
  if made.group == empty.group and made.mode == mode { return }
  file_details.set_metadata(draft, mode: mode, group: empty.group)

  // The system may drop a setgid bit, or ignore the whole change, without saying so.
  changed = file_details.metadata_of(draft)
  if changed.group != empty.group or changed.mode != mode { fail RightsNotKept {} }
}

// Opens the folder that `save_tree_with` has just made to take the place of `to`, which its writer
// doesn't give out. It's in a hidden folder beside `to`, perhaps among what other saves left.
fn open_draft(to: Path) -> io.Folder {
  (parent, some(name)) = io.real_path(to).cut_last('/') else panic("the path is absolute")
  hidden = io.Folder.open_to_edit(system.any_path("{parent}/.partial-tree-of-{name}"))
  drafts = hidden.walk("", path => is_unfinished(path)).filter(entry => {
    entry.stat.kind is :folder
      and is_unfinished(entry.name)
      and hidden.list_names(entry.name).is_empty()
  })

  [draft] = drafts else fail RightsNotKept {}
  hidden.subfolder(draft.name)
}

fn is_unfinished(path: Str) -> Bool { path.split('/').all(name => file_trees.is_unfinished(name)) }
