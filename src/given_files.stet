// Refuses a run that would remove one of the two files that it was given. A save removes the
// partial folder that a killed run left, and with --replace the earlier export. A repair can have
// put a pair of files in either.
import file_details
import io
import unix { Metadata }
import ./options { Options }
import ./outcome { Failure }
import ./partial_folder

pub fn refuse_if_in_partial_folder(options: Options) {
  refuse_if_in(options, "an unfinished export", (out, file) => may_be_in_partial_folder(out, file))
}

pub fn refuse_if_in_earlier_export(options: Options) {
  refuse_if_in(options, "the earlier export", (out, file) => is_in_earlier_export(out, file))
}

fn refuse_if_in<E>(options: Options, folder: Str, is_in_folder: fn(Path, Path) -> Bool fails E) {
  for file in [options.contacts, options.notes] {
    if is_in_folder(options.out.path(), file.path()) {
      fail Failure {
        outcome: :bad_input,
        message: "{file} is in {folder} to {options.out}, which this run would remove",
      }
    }
  }
}

fn is_in_earlier_export(out: Path, file: Path) -> Bool {
  given = file_details.metadata(file, true) else return false
  removed = io.list(out).map(entry => FileId { device: entry.stat.device, inode: entry.stat.inode })
  is_lost(given, removed, () => io.is_within(file, out))
}

// It errs on the safe side, so a path that looks like one in that folder is enough.
fn may_be_in_partial_folder(out: Path, file: Path) -> Bool {
  name = out.name() else return false

  // Some files that can be read, such as pipes, have no real path.
  path = io.real_path(file) catch _ { "/{file}" }
  match partial_folder.named_in(path, "{name}") {
    // It's this run's folder, or one of the same name in another place.
    :same_name => true
    // A hash doesn't say which --out the folder is for.
    :hashed_name => true
    // It's this run's folder if the disk ignores case, so it counts if it can't be examined.
    :other_name => is_among_files_left(out, file, is_path_inside: true) catch _ { true }
    // A mount or a path that isn't the real one can hide the folder's name.
    :no_name => is_among_files_left(out, file, is_path_inside: false) catch _ { false }
  }
}

fn is_among_files_left(out: Path, file: Path, is_path_inside: Bool) -> Bool {
  given = file_details.metadata(file, true) else return false
  removed = partial_folder.files_in(out).map(found => id_of(found))
  is_lost(given, removed, () => is_path_inside)
}

// What a file is on the disk, whatever it's called.
type FileId { device: Int, inode: Int }

fn id_of(file: Metadata) -> FileId { FileId { device: file.device, inode: file.inode } }

// A hard link outside a folder outlasts it. So a file that has several links is lost only if the
// path that was given is inside.
fn is_lost<E>(given: Metadata, removed: [FileId], is_path_inside: fn() -> Bool fails E) -> Bool {
  removed.has(id_of(given)) and (given.links <= 1 or is_path_inside())
}
