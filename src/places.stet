// Tells which paths lead to a place that isn't safe to read from or to save to.
import file_trees
import io

// Whether this leads to the hidden file that a save writes first, and leaves if it's interrupted.
// The next save to the same name removes that file.
pub fn is_unfinished_save(path: Path) -> Bool {
  // What has no name, such as a shell's pipe, is missing too.
  real_path = io.real_path(path) catch io.Error { reason: :missing | :not_folder, .. } {
    return false
  }

  // The library gives other names to unfinished folders. A file with one of those is the user's.
  name = real_path.cut_last('/').1 else real_path
  file_trees.is_unfinished(name) and name.ends_with(".saving~")
}

// Whether this names a descriptor that's open, whose file `io.save` would empty and write directly.
// The library refuses the other ways to one, which are links, `..` and /proc.
pub fn is_open_descriptor(path: Path) -> Bool {
  text = path.display()
  names = text.split('/').filter(name => name != "" and name != ".")
  text.starts_with("/") and names is ["dev", "stdin"] | ["dev", "fd", _] and io.exists(path)
}
