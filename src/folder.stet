// The folder that holds a split program: its loading list and its chunks.
import file_trees
import io
import json
import system
import ./loading_list { LoadingList }
import ./staging { Stage }

// The folder holds something that no split wrote.
pub data Occupied { name: Text }

// Something that no split wrote was swapped out of the folder, and can't be put back.
pub data Stranded { path: Text }

// Looks only at the names, so it's quick.
fn find_foreign_name(folder: io.Folder) -> Text? {
  folder.list_names().first_where(name => not loading_list.is_output_name(name))
}

// Saving replaces the whole folder, so it mustn't hold anything but an earlier run's files.
fn find_foreign_entry(folder: io.Folder) -> Text? {
  if find_foreign_name(folder) is some(name) { return name }

  // Other tools use such names too, so they only count beside a loading list of ours.
  numbers = listed_chunks(folder)
  if numbers.is_empty() and folder.exists(loading_list.file_name) { return loading_list.file_name }
  folder.list_names().first_where(name => not is_ours(folder, name, numbers))
}

// Returns each chunk's number by its file's name. There are none unless a split wrote the list.
fn listed_chunks(folder: io.Folder) -> Map<Text, Size> {
  bytes = read_if_file(folder, loading_list.file_name) else return Map()
  list = json.decode_strict<LoadingList>(bytes) catch _ { return Map() }
  var numbers = Map<Text, Size>()
  for number, chunk in list.chunks { numbers[chunk.file] = number }
  numbers
}

// A chunk has to be on the list, and still have the contents that it was named for.
fn is_ours(folder: io.Folder, name: Str, numbers: Map<Text, Size>) -> Bool {
  if name == loading_list.file_name { return not listed_chunks(folder).is_empty() }
  number = numbers.get(name) else return false
  read_if_file(folder, name) is some(bytes) and loading_list.chunk_name(number, bytes) == name
}

fn read_if_file(folder: io.Folder, name: Str) -> List<u8>? {
  folder.read(name) catch io.Error { reason: :missing | :is_folder | :link | :not_file, .. } {
    return none
  }
}

// The folder appears whole or not at all.
pub fn save(folder: Path, list: LoadingList, files: [List<u8>]) {
  if staging.is_name_too_long(folder) { return save_unstaged(folder, list, files) }
  stage = Stage.open(folder)
  tidy(stage)  // The last split may have been killed.
  {
    write_spare(stage, list, files)
    if not stage.move_in() { replace_output(stage) }
  } catch failure {
    tidy(stage)
    stage.close()
    fail failure
  }

  tidy(stage)
  stage.close()
}

fn tree_options(files: [List<u8>]) -> system.TreeOptions {
  system.TreeOptions { max_total_bytes: Size.largest(), max_entries: files.size + 1, mode: 0o666 }
}

fn write_spare(stage: Stage, list: LoadingList, files: [List<u8>]) {
  stage.make_spare()
  hidden = stage.parent.subfolder(stage.hidden)
  options = system.TreeOptions { ..tree_options(files), allow_empty_target: true }
  file_trees.save_tree_in_with(hidden, staging.spare_name, options, (edit tree) => {
    add_files(edit tree, list, files)
  })
}

fn add_files(edit tree: file_trees.TreeWriter, list: LoadingList, files: [List<u8>]) {
  for number, chunk in list.chunks { tree.add_file(chunk.file, add => add(files[number])) }
  tree.add_file(loading_list.file_name, add => add(list.encode()))
}

fn replace_output(stage: Stage) {
  // The old folder only stays replaced if it was found to be ours once it was out of the way.
  claim if succeeds {
    after Stage.swap returned _ { find_foreign_entry returned none }
  }

  stage.check_owners()

  // Reading the chunks takes a while, so the names get another look. Then few swaps are undone.
  output = stage.parent.subfolder(stage.name)
  if (find_foreign_entry(output) else find_foreign_name(output)) is some(name) {
    fail Occupied { name }
  }

  stage.swap()
  {
    if find_foreign_entry(stage.parent.subfolder(stage.spare)) is some(name) {
      fail Occupied { name }
    }
  } catch failure {
    stage.swap()
    fail failure
  }
}

// Empties the hidden folder.
fn tidy(stage: Stage) {
  stage.settle()
  for name in stage.parent.list_names(stage.hidden) {
    path = "{stage.hidden}/{name}"
    if path == stage.spare or path == stage.aside {
      discard(stage, path)
    } else if name.starts_with(".partial-tree-") {
      stage.parent.remove_tree(path)  // It's a draft that file_trees didn't finish.
    }
  }
}

// Removes a split that's out of use. Whatever else has got in with it goes back to the output.
fn discard(stage: Stage, path: Str) {
  remove_our_files(stage.parent.subfolder(path))
  while not stage.parent.remove_folder_if_empty(path) {
    for name in stage.parent.list_names(path) {
      from = "{path}/{name}"

      // It would pass for a part of the other split.
      if loading_list.is_output_name(name) { fail Stranded { path: from } }
      to = "{stage.name}/{name}"
      stage.parent.rename_new(from, to) catch io.Error { reason: :exists | :missing, .. } {
        if stage.parent.exists(from) { fail Stranded { path: from } }
      }
    }
  }
}

fn remove_our_files(folder: io.Folder) {
  // A file is only removed straight after it was found to be a split's.
  claim before io.Folder.remove(_, removed, _) {
    last is_ours(_, name, _) returned true and name == removed
  }

  numbers = listed_chunks(folder)
  for name in folder.list_names() {
    if name != loading_list.file_name and is_ours(folder, name, numbers) {
      folder.remove(name, durable: false)
    }
  }

  // The list has to outlast the chunks, since it's what shows that they're ours.
  folder.sync()
  if is_ours(folder, loading_list.file_name, numbers) { folder.remove(loading_list.file_name) }
}

// For a name that leaves no room for a stage's. There's no look after this swap, so it loses a file
// that arrives during the check or the sync that follows it.
fn save_unstaged(folder: Path, list: LoadingList, files: [List<u8>]) {
  options = system.TreeOptions { ..tree_options(files), replace_target: true }
  file_trees.save_tree_with(folder, options, (edit tree) => {
    // The old folder is only replaced if it was found to be ours after the last file was written.
    claim if succeeds {
      after add_files returned _ { find_foreign_entry_at(folder) returned none }
    }

    add_files(edit tree, list, files)
    if find_foreign_entry_at(folder) is some(name) { fail Occupied { name } }
  })
}

fn find_foreign_entry_at(folder: Path) -> Text? {
  opened = io.Folder.open_to_read(folder) catch io.Error { reason: :missing, .. } { return none }
  find_foreign_entry(opened)
}
