// A hidden folder beside the output, which holds the new split until it's swapped in, and then the
// old one. file_trees can replace a folder too, but it deletes the old one without a second look.
import error
import file_details
import io
import system
import unix { FileInfo, Metadata, Process }

// `name`, `hidden` and `spare` are paths from `parent`. The spare is the folder that's out of use.
pub type Stage {
  pub readonly parent: io.Folder,
  pub readonly name: Text,
  pub readonly hidden: Text,
  pub readonly spare: Text,
  pub readonly aside: Text,  // where the output waits during a swap, on a disk that has no swaps
  label: Text,               // the output's path, for messages
  lock: io.File,
}

pub const spare_name = "tree"
const lock_name = "lock"

// This is the one name beside the output that the program's limits let it use.
const hidden_prefix = ".partial-tree-of-"
const max_name_bytes = 255

pub fn is_name_too_long(folder: Path) -> Bool {
  folder.name() is some(name) and hidden_prefix.size + name.bytes.size > max_name_bytes
}

// Fails as busy if another split has it open.
pub fn Stage.open(folder: Path) -> Stage {
  last = folder.name() else fail io.error(folder, :invalid)
  name = system.decode_file_name(last.bytes)
  parent = match FileInfo.open_parent(folder, :manage) {
    :ok(handle) => file_details.folder_of(io.File.of(handle, "."))
    :failed(reason) => fail io.error(folder, reason)
  }

  hidden = hidden_prefix + name
  parent.make_folders(hidden, mode: 0o700)
  lock = take_lock(parent, hidden) catch io.Error { reason: :missing | :busy, .. } {
    fail io.error(folder, :busy)
  }

  (spare, aside) = ("{hidden}/{spare_name}", "{hidden}/aside")
  Stage { parent, name, hidden, spare, aside, label: folder.display(), lock }
}

fn take_lock(parent: io.Folder, hidden: Str) -> io.File {
  // Whoever owns the hidden folder could change the split.
  owner = file_details.metadata_of(parent.subfolder(hidden)).user
  if owner != Process.user() and owner != file_details.metadata_of(parent).user {
    fail parent.error(hidden, :denied)
  }

  path = "{hidden}/{lock_name}"
  lock = parent.open_to_write(path, durable: false)
  lock.lock(wait: 0s)

  // A split that was just ending may have removed the file.
  if parent.stat(path) is some(named) and named.is_same_file(lock.stat()) { return lock }
  fail parent.error(path, :busy)
}

pub fn Stage.close(take self) {
  Stage { parent, hidden, lock, .. } = take self
  parent.remove("{hidden}/{lock_name}", durable: false)
  lock.close()
  _ = parent.remove_folder_if_empty(hidden, durable: false)
}

fn Stage.error(self, reason: Str) -> error.Error {
  error.other(system.unquoted_line("\"{@label}\": {reason}"))
}

// Describes the output folder, if there is one.
fn Stage.output(self) -> Metadata? {
  found = try file_details.metadata_in(@parent, @name)
  if found.kind is not :folder {
    kind = if found.kind is :link { "link" } else { "file" }
    fail @error("it's a {kind}, and only a folder can be replaced")
  }

  found
}

// Makes an empty spare, which is no more open to other users than the output is.
pub fn Stage.make_spare(self) {
  mode = if @output() is some(found) { (found.mode & 0o777) | 0o700 } else { 0o777 }
  @parent.make_folders(@spare, mode: mode, durable: false)
}

// Makes the spare the output, unless there's one already.
pub fn Stage.move_in(self) -> Bool {
  @parent.rename_new(@spare, @name) catch io.Error { reason: :exists, .. } { return false }
  true
}

// Fails if putting the spare in the output's place would change who has access.
pub fn Stage.check_owners(self) {
  before = @output() else fail io.Error { path: @label, reason: :busy }
  after = file_details.metadata_of(@parent.subfolder(@spare))
  if before.user != after.user { fail @error("it belongs to another user") }
  if before.group != after.group and ((before.mode >> 3) & 7) != (before.mode & 7) {
    fail io.Error { path: @label, reason: :denied }
  }
}

// Exchanges the spare and the output. It isn't durable until `settle`.
pub fn Stage.swap(self) {
  if @parent.swap(@spare, @name, durable: false) { return }
  @parent.rename_new(@name, @aside, durable: false)
  @parent.rename_new(@spare, @name)
  @parent.rename_new(@aside, @spare)
}

// Puts the output back if a swap was cut short, and makes the folders' names durable.
pub fn Stage.settle(self) {
  if @parent.exists(@aside) and not @parent.exists(@name) { @parent.rename_new(@aside, @name) }
  @parent.sync()
  @parent.sync(@hidden)
}
