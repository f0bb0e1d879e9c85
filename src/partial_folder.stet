// The hidden folder beside --out in which file_trees writes an export, and then removes the one
// that it replaced. A run that's killed leaves it there, and the next one may remove it or keep it.
//
// It's reached by handles, since the program's limits don't allow a path to it.
import system { Disk, OpenFile }
import unix { FileControl, FileInfo, Metadata }

const prefix = ".partial-tree-of-"

// With the prefix, that's the 255 bytes that a name can have. Beyond it, file_trees names the
// folder by a hash that it doesn't give out, so nothing here could find it.
const max_out_name_bytes = 238

pub fn can_be_found(out: Path) -> Bool {
  name = out.name() else return true
  name.bytes.size <= max_out_name_bytes
}

// Its path, spelled as `out` is.
pub fn shown(out: Path) -> Text {
  path = out.display()
  match path.trim_end_chars("/").cut_last('/') {
    (parent, some(name)) => "{parent}/{prefix}{name}"
    (name, none) => "{prefix}{name}"
  }
}

// It's true if the folder can't be examined.
pub fn may_have_files(out: Path) -> Bool {
  claim if not result {
    any files_in(examined) returned files { examined == out and files.is_empty() }
  }

  (not files_in(out).is_empty()) catch _ { true }
}

// Whether a path leads through a folder that's named as a partial one is.
pub type Naming =
  | same_name    // the name that this --out's partial folder has
  | hashed_name  // as earlier versions made for an --out whose name was too long
  | other_name   // another --out's, or this one's in another letter case
  | no_name

pub fn named_in(path: Str, out_name: Str) -> Naming {
  if path.contains("/{prefix}{out_name}/") { return :same_name }
  if path.cut_text("/.partial-tree-").1 is some(rest) and not rest.starts_with("of-") {
    return :hashed_name
  }

  if path.lower_ascii().contains("/{prefix}") { :other_name } else { :no_name }
}

// Closes the export that this run is writing to other users, and returns whether that worked.
pub fn make_export_private(out: Path) -> Bool {
  // **It goes by the mode that the disk reports,** since some disks accept a change and ignore it.
  claim if succeeds and result {
    last FileInfo.stat(_, _) returned answer
      and answer is :ok(details)
      and details.mode & 0o077 == 0
  }

  name = name_for(out) else return false
  var folder = open(out, :manage) else return false

  // If an earlier run's partial folder was kept, this run's is inside it, with the same name.
  while open_folder(folder.entry(name)) is some(inner) { folder = inner }

  [export] = list(folder)
      .filter(entry => metadata_of(folder.entry(entry.name))?.kind is some(:folder))
    else return false

  details = metadata_of(folder.entry(export.name)) else return false
  if details.mode & 0o077 == 0 { return true }

  // A new folder may inherit the set-group-ID bit, so that stays.
  :done = FileControl.chmod_in(folder, export.name, details.mode & 0o7700) else return false
  metadata_of(folder.entry(export.name)) is some(changed) and changed.mode & 0o077 == 0
}

// Everything in it but folders, at any depth.
pub fn files_in(out: Path) -> List<Metadata> {
  top = open(out, :read) else return []
  var files = List<Metadata>(), pending: List<List<u8>> = [[]]
  while pending.pop() is some(below) {
    folder = open_folder(top.below(below)) else continue
    for entry in list(folder) {
      details = metadata_of(folder.entry(entry.name)) else continue
      if details.kind is not :folder {
        files.push(details)
      } else if below.is_empty() {
        pending.push(entry.name)
      } else {
        pending.push(concat([below, "/", entry.name]))
      }
    }
  }

  files
}

fn name_for(out: Path) -> List<u8>? { out.name().map(name => concat([prefix, name.bytes])) }

fn open(out: Path, mode: system.OpenMode) -> OpenFile? {
  name = try name_for(out)
  match FileInfo.open_parent(out, mode) {
    :ok(parent) => open_folder(parent.entry(name))
    :failed(reason) => fail reason
  }
}

fn open_folder(at: system.At) -> OpenFile? {
  match Disk.open(at, :read, :private) {
    :ok(folder) => folder
    :failed(:missing) => none
    :failed(reason) => fail reason
  }
}

fn metadata_of(at: system.At) -> Metadata? {
  match FileInfo.stat(at, false) {
    :ok(details) => details
    :failed(:missing) => none
    :failed(reason) => fail reason
  }
}

fn list(folder: OpenFile) -> List<unix.Entry> {
  match FileInfo.read_folder(folder) {
    :ok(entries) => entries
    :failed(reason) => fail reason
  }
}
