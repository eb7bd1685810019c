// The folder that a command began on. It's held open, so the command stays with it even if it's
// moved, and another takes its name.
import file_details
import io

pub type FolderProblem = no_store | already_a_store | not_empty | replaced

// Any number of readers may have a store open, or one writer. Others wait.
pub type Access = read | write

pub type Home { path: Path, pub readonly folder: io.Folder, pub readonly access: Access }

// This takes no lock, so it keeps nobody waiting.
pub fn find(path: Path, access: Access) -> Home {
  folder = {
    if access == :read { io.Folder.open_to_read(path) } else { io.Folder.open_to_edit(path) }
  } catch io.Error { reason: :missing, .. } {
    fail FolderProblem.no_store
  }

  Home { path, folder, access }
}

// How `find` ended, for a caller that has other problems to report first.
pub type Attempt = found(Home) | refused(FolderProblem) | failed(io.Error)

pub fn try_to_find(path: Path, access: Access) -> Attempt {
  Attempt.found(find(path, access)) catch e {
    match e {
      FolderProblem(problem) => :refused(problem)
      io.Error(error) => :failed(error)
    }
  }
}

// Returns the folder, or fails as `find` did.
pub fn Attempt.finish(take self) -> Home {
  match take self {
    :found(place) => place
    :refused(problem) => fail problem
    :failed(error) => fail error
  }
}

// Whether the path no longer leads to this folder.
pub fn Home.is_displaced(self) -> Bool {
  (some(named), some(held)) = (io.stat(@path), @folder.stat()) else return true
  not named.is_same_file(held)
}

// An open folder follows no link, but the user may have made a file one, to elsewhere in the
// folder.
pub fn Home.resolve(self, name: Str) -> Text {
  if @folder.stat(name)?.kind != :link { return name }
  file_details.resolve_inside_text(@path, name, :follow)
}
