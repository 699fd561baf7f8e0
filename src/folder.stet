// Saves a split's files and its plan in a folder of their own.
import cli
import error
import file_details
import file_trees
import io
import system
import unix
import ./report
import ./stitch_file { StitchFile }

// The folder can't take the place of what has this name.
pub data Unusable { name: Text }

const advice: LogLine = "give a new or empty folder by its own name, and not as . or a link"

Unusable is Shown {
  fn text(self) -> LogLine { "\"{system.unquoted_line(@name)}\": {advice}" }
}

pub fn save_split(files: [StitchFile], out: cli.File) {
  replaced = file_details.metadata(out.path(), follow: false)
  save_whole(files, out.path()) catch error.Error(e) {
    if is_fault_of_name(e, out.text()) { fail Unusable { name: out.text() } }
    fail e
  }

  if replaced is some(empty) { restore_access(out.path(), empty) }
}

// The folder appears whole or not at all, and never joins an earlier split's files, since a mixed
// set would drop some sequins twice.
fn save_whole(files: [StitchFile], folder: Path) {
  options = system.TreeOptions {
    max_total_bytes: Size.largest(),
    max_entries: Size.largest(),
    mode: 0o666,
    allow_empty_target: true,
  }

  file_trees.save_tree_with(folder, options, (edit tree) => {
    for index, file in files {
      tree.add_file(report.position_name(index, files.size), add => add(file.encode()))
    }

    tree.add_file("plan.txt", add => add(report.plan(files)))
  })
}

// A disk that can't sync is "invalid" too, and another folder there wouldn't help.
fn is_fault_of_name(failure: error.Error, name: Str) -> Bool {
  failure.code == "exists" or (failure.code == "invalid" and lacks_own_name(name))
}

// As in . or a/.. or /
fn lacks_own_name(path: Str) -> Bool {
  path.split('/').filter(name => not name.is_empty()).last() is none | some("." | "..")
}

// A new folder has taken the empty one's place, and others may have been sharing that.
fn restore_access(path: Path, before: unix.Metadata) {
  folder = io.Folder.open_to_read(path)
  now = file_details.metadata_of(folder)

  // A disk that has no modes or groups may refuse to set even the ones that it shows.
  if now.mode == before.mode and now.group == before.group { return }

  // Only a member of a group may give it a folder, and a container may not know the group at all.
  file_details.chown(path, none, before.group) catch io.Error { reason: :denied | :invalid, .. } {}
  file_details.chmod(path, before.mode)
  folder.sync()
}
