// Saves a split in a folder whose name is too long for a Stage. The old folder gets no second look
// after the swap, so a file is lost if it arrives during the check or the sync that follows it.
import file_trees
import io
import system
import ./loading_list { LoadingList }
import ./split_files { Occupied, add_files }

pub fn save(folder: Path, list: LoadingList, files: [List<u8>]) {
  options = system.TreeOptions { ..split_files.tree_options(files), replace_target: true }
  file_trees.save_tree_with(folder, options, (edit tree) => {
    // The old folder is only replaced if it was found to be ours after the last file was written.
    claim if succeeds {
      after add_files returned _ { file_in_the_way(folder) returned none }
    }

    add_files(edit tree, list, files)
    if file_in_the_way(folder) is some(name) { fail Occupied { name } }
  })
}

// Nothing is in the way if there's no folder yet.
fn file_in_the_way(folder: Path) -> Text? {
  opened = io.Folder.open_to_read(folder) catch io.Error { reason: :missing, .. } { return none }
  split_files.find_foreign_entry(opened)
}
