// The folder that holds a split program: its loading list and its chunks.
import file_trees
import io
import system
import ./loading_list { LoadingList }
import ./split_files { Occupied, find_foreign_entry, find_odd_name }
import ./staging { Stage }
import ./unstaged

// Something that no split wrote was swapped out of the folder, and can't be put back.
pub data Stranded { path: Text }

// The folder appears whole or not at all.
pub fn save(folder: Path, list: LoadingList, files: [List<u8>]) {
  if staging.is_name_too_long(folder) { return unstaged.save(folder, list, files) }
  stage = Stage.open(folder)
  tidy(stage)  // The last split may have been killed.
  {
    write_spare(stage, list, files)
    if not stage.move_in() { replace_output(stage) }
  } catch failure {
    tidy(stage)
    stage.close()
    fail failure
  }

  tidy(stage)
  stage.close()
}

fn write_spare(stage: Stage, list: LoadingList, files: [List<u8>]) {
  stage.make_spare()
  hidden = stage.parent.subfolder(stage.hidden)
  options = system.TreeOptions { ..split_files.tree_options(files), allow_empty_target: true }
  file_trees.save_tree_in_with(hidden, staging.spare_name, options, (edit tree) => {
    split_files.add_files(edit tree, list, files)
  })
}

fn replace_output(stage: Stage) {
  // The old folder only stays replaced if it was found to be ours once it was out of the way.
  claim if succeeds {
    after Stage.swap returned _ { find_foreign_entry returned none }
  }

  stage.check_owners()

  // Reading the chunks takes a while, so the names get another look. Then few swaps are undone.
  output = stage.parent.subfolder(stage.name)
  if (find_foreign_entry(output) else find_odd_name(output)) is some(name) {
    fail Occupied { name }
  }

  stage.swap()
  {
    if find_foreign_entry(stage.parent.subfolder(stage.spare)) is some(name) {
      fail Occupied { name }
    }
  } catch failure {
    stage.swap()
    fail failure
  }
}

// Empties the hidden folder.
fn tidy(stage: Stage) {
  stage.settle()
  for name in stage.parent.list_names(stage.hidden) {
    path = "{stage.hidden}/{name}"
    if path == stage.spare or path == stage.aside {
      discard(stage, path)
    } else if name.starts_with(".partial-tree-") {
      stage.parent.remove_tree(path)  // It's a draft that file_trees didn't finish.
    }
  }
}

// Removes a split that's out of use. Whatever else has got in with it goes back to the output.
fn discard(stage: Stage, path: Str) {
  split_files.remove_our_files(stage.parent.subfolder(path))
  while not stage.parent.remove_folder_if_empty(path) {
    for name in stage.parent.list_names(path) {
      from = "{path}/{name}"

      // It would pass for a part of the other split.
      if loading_list.is_output_name(name) { fail Stranded { path: from } }
      to = "{stage.name}/{name}"
      stage.parent.rename_new(from, to) catch io.Error { reason: :exists | :missing, .. } {
        if stage.parent.exists(from) { fail Stranded { path: from } }
      }
    }
  }
}
