// Tells which paths lead to a place that isn't safe to read from or to save to.
import file_trees
import io

// Whether this leads to the hidden file that a save writes first, and leaves if it's interrupted.
// The next save to the same name removes that file.
pub fn is_unfinished_save(path: Path) -> Bool {
  // What has no name, such as a shell's pipe, is missing too.
  real_path = io.real_path(path) catch io.Error { reason: :missing | :not_folder, .. } {
    return false
  }

  // The library gives other names to unfinished folders. A file with one of those is the user's.
  name = real_path.cut_last('/').1 else real_path
  file_trees.is_unfinished(name) and name.ends_with(".saving~")
}
