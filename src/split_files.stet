// A split's files in a folder: how they're written, told from anyone else's, and removed.
import file_trees
import io
import json
import system
import ./loading_list { LoadingList }

// The folder holds something that no split wrote.
pub data Occupied { name: Text }

Occupied is Shown {
  fn text(self) -> Text { "won't replace a folder that holds {@name}" }
}

pub fn tree_options(files: [List<u8>]) -> system.TreeOptions {
  system.TreeOptions { max_total_bytes: Size.largest(), max_entries: files.size + 1, mode: 0o666 }
}

pub fn add_files(edit tree: file_trees.TreeWriter, list: LoadingList, files: [List<u8>]) {
  for number, chunk in list.chunks { tree.add_file(chunk.file, add => add(files[number])) }
  tree.add_file(loading_list.file_name, add => add(list.encode()))
}

// Returns a name that no split could have given a file. It reads no file, so it's quick.
pub fn find_odd_name(folder: io.Folder) -> Text? {
  folder.list_names().first_where(name => not loading_list.is_output_name(name))
}

// Returns the name of anything that isn't just as an earlier split left it. It reads every file.
pub fn find_foreign_entry(folder: io.Folder) -> Text? {
  if find_odd_name(folder) is some(name) { return name }

  // Other tools use such names too, so they only count beside a loading list of ours.
  numbers = listed_chunks(folder)
  if numbers.is_empty() and folder.exists(loading_list.file_name) { return loading_list.file_name }
  folder.list_names().first_where(name => not is_ours(folder, name, numbers))
}

// Returns each chunk's number by its file's name. There are none unless a split wrote the list.
fn listed_chunks(folder: io.Folder) -> Map<Text, Size> {
  bytes = read_if_file(folder, loading_list.file_name) else return Map()
  list = json.decode_strict<LoadingList>(bytes) catch _ { return Map() }
  var numbers = Map<Text, Size>()
  for number, chunk in list.chunks { numbers[chunk.file] = number }
  numbers
}

// Judges a file by what it holds now. That goes for the list too, which someone may have
// overwritten since `numbers` was read from it, so it's read again.
fn is_ours(folder: io.Folder, name: Str, numbers: Map<Text, Size>) -> Bool {
  if name == loading_list.file_name { return not listed_chunks(folder).is_empty() }

  // A chunk has to be on the list, and still have the contents that it was named for.
  number = numbers.get(name) else return false
  read_if_file(folder, name) is some(bytes) and loading_list.chunk_name(number, bytes) == name
}

fn read_if_file(folder: io.Folder, name: Str) -> List<u8>? {
  folder.read(name) catch io.Error { reason: :missing | :is_folder | :link | :not_file, .. } {
    return none
  }
}

pub fn remove_our_files(folder: io.Folder) {
  // A file is only removed straight after it was found to be a split's.
  claim before io.Folder.remove(_, removed, _) {
    last is_ours(_, name, _) returned true and name == removed
  }

  numbers = listed_chunks(folder)
  for name in folder.list_names() {
    if name != loading_list.file_name and is_ours(folder, name, numbers) {
      folder.remove(name, durable: false)
    }
  }

  // The list has to outlast the chunks, since it's what shows that they're ours.
  folder.sync()
  if is_ours(folder, loading_list.file_name, numbers) { folder.remove(loading_list.file_name) }
}
