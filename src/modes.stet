// Decides which files in a copy are executable.
//
// A download is saved with its `Modes`, and is described again from them. So what a case means must
// never change, and a different rule needs a case of its own.
import ./editions { File, FilePath }
import ./full_copy

pub type Modes =
  | all_plain           // For downloads that began before scripts were executable.
  | executable_scripts  // For every new download.

pub fn Modes.is_executable(self, path: FilePath) -> Bool {
  match self {
    :all_plain => false
    :executable_scripts => is_script(path)
  }
}

// Whether these modes make every script among the files executable.
pub fn Modes.covers_scripts(self, files: [File]) -> Bool {
  claim result
    == (self is :executable_scripts or every file in files { not full_copy.is_script(file.path) })

  self is :executable_scripts or not files.any(file => is_script(file.path))
}

fn is_script(path: Str) -> Bool {
  claim result == full_copy.is_script(path)

  if path.ends_with(".sh") { return true }
  (folder, name) = path.cut_last('/')
  name is not none and (folder == "bin" or folder.ends_with("/bin"))
}
