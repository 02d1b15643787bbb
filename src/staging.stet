// A hidden folder beside the output, which holds the new split until it's swapped in, and then the
// old one. file_trees can replace a folder too, but it deletes the old one without a second look.
//
//   NAME/                   the output
//   .partial-tree-of-NAME/  the hidden folder
//     lock                  held by the split that has the stage open
//     tree/                 the standby, which is whichever split is out of use
//     aside/                where the output waits during a swap, on a disk that has no swaps
//     .partial-tree-*       file_trees' drafts of the standby
import error
import file_details
import file_trees
import io
import system
import unix { FileInfo, Metadata, Process }
import ./loading_list { LoadingList }
import ./split_files

// `name`, `hidden`, `standby` and `aside` are paths from `parent`.
pub type Stage {
  parent: io.Folder,
  name: Text,
  hidden: Text,
  standby: Text,
  aside: Text,
  label: Text,  // the output's path, for messages
  lock: io.File,
}

// Something that no split wrote was swapped out of the output, and can't be put back.
pub data Stranded { path: Text }

Stranded is Shown {
  fn text(self) -> Text {
    "a file that arrived during a split is beside it, at {@path}. Move it away"
  }
}

const lock_name = "lock"
const standby_name = "tree"
const aside_name = "aside"
const draft_prefix = ".partial-tree-"

// This is the one name beside the output that the program's limits let it use.
const hidden_prefix = ".partial-tree-of-"
const max_name_bytes = 255

pub fn is_name_too_long(folder: Path) -> Bool {
  folder.name() is some(name) and hidden_prefix.size + name.bytes.size > max_name_bytes
}

// Fails as busy if another split has it open.
pub fn Stage.open(folder: Path) -> Stage {
  last = folder.name() else fail io.error(folder, :invalid)
  name = system.decode_file_name(last.bytes)
  parent = match FileInfo.open_parent(folder, :manage) {
    :ok(handle) => file_details.folder_of(io.File.of(handle, "."))
    :failed(reason) => fail io.error(folder, reason)
  }

  hidden = hidden_prefix + name
  parent.make_folders(hidden, mode: 0o700)
  lock = take_lock(parent, hidden) catch io.Error { reason: :missing | :busy, .. } {
    fail io.error(folder, :busy)
  }

  (standby, aside) = ("{hidden}/{standby_name}", "{hidden}/{aside_name}")
  Stage { parent, name, hidden, standby, aside, label: folder.display(), lock }
}

fn take_lock(parent: io.Folder, hidden: Str) -> io.File {
  // Whoever owns the hidden folder could change the split.
  owner = file_details.metadata_of(parent.subfolder(hidden)).user
  if owner != Process.user() and owner != file_details.metadata_of(parent).user {
    fail parent.error(hidden, :denied)
  }

  path = "{hidden}/{lock_name}"
  lock = parent.open_to_write(path, durable: false)
  lock.lock(wait: 0s)

  // A split that was just ending may have removed the file.
  if parent.stat(path) is some(named) and named.is_same_file(lock.stat()) { return lock }
  fail parent.error(path, :busy)
}

pub fn Stage.close(take self) {
  Stage { parent, hidden, lock, .. } = take self
  parent.remove("{hidden}/{lock_name}", durable: false)
  lock.close()
  _ = parent.remove_folder_if_empty(hidden, durable: false)
}

fn Stage.error(self, reason: Str) -> error.Error {
  error.other(system.unquoted_line("\"{@label}\": {reason}"))
}

// Returns none if there's no output folder yet.
fn Stage.output_metadata(self) -> Metadata? {
  found = try file_details.metadata_in(@parent, @name)
  if found.kind is not :folder {
    kind = if found.kind is :link { "link" } else { "file" }
    fail @error("it's a {kind}, and only a folder can be replaced")
  }

  found
}

pub fn Stage.open_output(self) -> io.Folder { @parent.subfolder(@name) }
pub fn Stage.open_standby(self) -> io.Folder { @parent.subfolder(@standby) }

pub fn Stage.write_standby(self, list: LoadingList, files: [List<u8>]) {
  // It's no more open to other users than the output is.
  mode = if @output_metadata() is some(found) { (found.mode & 0o777) | 0o700 } else { 0o777 }
  @parent.make_folders(@standby, mode: mode, durable: false)

  options = system.TreeOptions { ..split_files.tree_options(files), allow_empty_target: true }
  file_trees.save_tree_in_with(@parent.subfolder(@hidden), standby_name, options, (edit tree) => {
    split_files.add_files(edit tree, list, files)
  })
}

// Makes the standby the output, unless there's one already.
pub fn Stage.move_in(self) -> Bool {
  @parent.rename_new(@standby, @name) catch io.Error { reason: :exists, .. } { return false }
  true
}

// Fails if putting the standby in the output's place would change who has access.
pub fn Stage.check_owners(self) {
  before = @output_metadata() else fail io.Error { path: @label, reason: :busy }
  after = file_details.metadata_of(@open_standby())
  if before.user != after.user { fail @error("it belongs to another user") }
  if before.group != after.group and ((before.mode >> 3) & 7) != (before.mode & 7) {
    fail io.Error { path: @label, reason: :denied }
  }
}

// Exchanges the standby and the output. It isn't durable until `clear_leftovers`.
pub fn Stage.swap(self) {
  if @parent.swap(@standby, @name, durable: false) { return }
  @parent.rename_new(@name, @aside, durable: false)
  @parent.rename_new(@standby, @name)
  @parent.rename_new(@aside, @standby)
}

// Removes the splits and drafts that a save left in the hidden folder, however it ended. The lock
// stays, and so does any name that a save doesn't use.
pub fn Stage.clear_leftovers(self) {
  @settle()
  for name in @parent.list_names(@hidden) {
    path = "{@hidden}/{name}"
    if name == standby_name or name == aside_name {
      @discard(path)
    } else if name.starts_with(draft_prefix) {
      @parent.remove_tree(path)
    }
  }
}

// Puts the output back if a swap was cut short, and makes the folders' names durable.
fn Stage.settle(self) {
  if @parent.exists(@aside) and not @parent.exists(@name) { @parent.rename_new(@aside, @name) }
  @parent.sync()
  @parent.sync(@hidden)
}

// Removes a split that's out of use. Whatever else has got in with it goes back to the output.
fn Stage.discard(self, path: Str) {
  split_files.remove_our_files(@parent.subfolder(path))
  while not @parent.remove_folder_if_empty(path) {
    for name in @parent.list_names(path) {
      from = "{path}/{name}"

      // It would pass for a part of the other split.
      if loading_list.is_output_name(name) { fail Stranded { path: from } }
      @parent.rename_new(from, "{@name}/{name}") catch io.Error { reason: :exists | :missing, .. } {
        if @parent.exists(from) { fail Stranded { path: from } }
      }
    }
  }
}
