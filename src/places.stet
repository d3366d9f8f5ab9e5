// Decides which paths are safe to read from and to save to.
import cli
import file_trees
import io
import ./options { Options, Role }

pub const stdout: Path = "/dev/stdout"
pub const stderr: Path = "/dev/stderr"

pub data UnfinishedSave { file: cli.File }
pub data WouldOverwrite { role: Role }
pub type OpenDescriptor {}

// Which of the standard streams lead to --out.
pub data Destination { is_stdout: Bool, is_stderr: Bool }

// The path is --out, and has been found not to be the photo, the mask or the scan. Nor is it an
// open descriptor, unless that leads to one of the two standard streams.
pub spec fn may_save_to(path: Path, options: Options) -> Bool {
  path == options.out.path()
    and every input in [some(options.input), options.mask, options.scan] {
      if input is some(file) { io.is_same_file(file.path(), path) returned false }
    }
    and (is_open_descriptor(path) returned false
      or io.is_same_file(path, stdout) returned true
      or io.is_same_file(path, stderr) returned true)
}

// Fails if the run could lose a file. This has to come before the save, which puts a new file in
// the old one's place.
pub fn check(options: Options) -> Destination {
  for role in Role.all {
    if options.file(role) is some(file) and is_unfinished_save(file.path()) {
      fail UnfinishedSave { file }
    }
  }

  out = options.out.path()
  for role in Role.all {
    if options.file(role) is some(file) and io.is_same_file(file.path(), out) {
      fail WouldOverwrite { role }
    }
  }

  is_stdout = io.is_same_file(out, stdout)
  is_stderr = io.is_same_file(out, stderr)
  if not is_stdout and not is_stderr and is_open_descriptor(out) { fail OpenDescriptor {} }
  Destination { is_stdout, is_stderr }
}

// Whether this leads to the hidden file that a save writes first, and leaves if it's interrupted.
// The next save to the same name removes that file.
pub fn is_unfinished_save(path: Path) -> Bool {
  // What has no name, such as a shell's pipe, is missing too.
  real_path = io.real_path(path) catch io.Error { reason: :missing | :not_folder, .. } {
    return false
  }

  // The library gives other names to unfinished folders. A file with one of those is the user's.
  name = real_path.cut_last('/').1 else real_path
  file_trees.is_unfinished(name) and name.ends_with(".saving~")
}

// Whether this names a descriptor that's open, whose file `io.save` would empty and write directly.
// The library refuses the other ways to one, which are links, `..` and /proc.
fn is_open_descriptor(path: Path) -> Bool {
  text = path.display()
  names = text.split('/').filter(name => name != "" and name != ".")
  text.starts_with("/") and names is ["dev", "stdin"] | ["dev", "fd", _] and io.exists(path)
}
