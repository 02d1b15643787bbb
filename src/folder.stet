// The folder that holds a split program: its loading list and its chunks.
import file_trees
import io
import json
import system
import ./loading_list { LoadingList }

// The folder holds something that no split wrote.
pub data Occupied { name: Text }

// Saving replaces the whole folder, so it mustn't hold anything but an earlier run's files.
fn find_foreign_entry(folder: Path) -> Text? {
  entries = io.list(folder) catch io.Error { reason: :missing, .. } { return none }
  for entry in entries {
    name = "{entry.name}"
    if entry.stat.kind is not :file or not loading_list.is_output_name(name) { return name }
  }

  // Other tools use such names too, so they only count beside a loading list of ours.
  first = try entries.first()
  bytes = io.read("{folder}/{loading_list.file_name}") catch io.Error { reason: :missing, .. } {
    return "{first.name}"
  }

  list = json.decode_strict<LoadingList>(bytes) catch _ { return loading_list.file_name }
  if list.chunks.is_empty() { return loading_list.file_name }

  // A chunk has to be on that list, and still have the contents that it was named for.
  var numbers = Map<Str, Size>()
  for number, chunk in list.chunks { numbers[chunk.file] = number }
  for entry in entries {
    name = "{entry.name}"
    if name == loading_list.file_name { continue }
    number = numbers.get(name) else return name
    if loading_list.chunk_name(number, io.read("{folder}/{name}")) != name { return name }
  }

  none
}

// The folder appears whole or not at all.
pub fn save(folder: Path, list: LoadingList, files: [List<u8>]) {
  options = system.TreeOptions {
    max_total_bytes: Size.largest(),
    max_entries: files.size + 1,
    mode: 0o666,
    replace_target: true,
  }

  file_trees.save_tree_with(folder, options, (edit tree) => {
    // The old folder is only replaced if it was found to be ours after the last file was written.
    claim if succeeds {
      after add_files returned _ { find_foreign_entry(folder) returned none }
    }

    add_files(edit tree, list, files)
    if find_foreign_entry(folder) is some(name) { fail Occupied { name } }
  })
}

fn add_files(edit tree: file_trees.TreeWriter, list: LoadingList, files: [List<u8>]) {
  for number, chunk in list.chunks { tree.add_file(chunk.file, add => add(files[number])) }
  tree.add_file(loading_list.file_name, add => add(list.encode()))
}
