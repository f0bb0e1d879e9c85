// Recognizes an earlier export, which is all that --replace may replace.
import file_details
import io
import ./export_files { Kind }

pub type Found = nothing | export | something_else

pub fn what_is_at(path: Path) -> Found {
  // **An export is a folder, and not a link to one, whose listing is an export's.**
  claim if succeeds and result is :export {
    (any file_details.metadata(examined, follow) returned details {
      examined == path and not follow and details is some(found) and found.kind is :folder
    }) and (any io.list(listed) returned listing { listed == path and is_export_listing(listing) })
  }

  claim if succeeds and result is :nothing { file_details.metadata(path, false) returned none }

  details = file_details.metadata(path, false) else return :nothing
  if details.kind is :folder and is_export_listing(io.list(path)) {
    :export
  } else {
    :something_else
  }
}

fn is_export_listing(listing: [io.Entry]) -> Bool {
  claim result
    == (lists(listing, "contacts.json")
      and lists(listing, "set-aside.json")
      and lists(listing, "audit.json")
      and every entry in listing { entry.stat.kind is :file and is_export_name(entry.name) })

  Kind.all.all(kind => not kind.is_in_every_export or has_file(listing, kind))
    and listing.all(entry => entry.stat.kind is :file)
    and listing.all(entry => Kind.all.any(kind => kind.file_name == entry.name))
}

fn has_file(listing: [io.Entry], kind: Kind) -> Bool {
  listing.any(entry => entry.name == kind.file_name)
}

spec fn lists(listing: [io.Entry], name: Str) -> Bool {
  any entry in listing { entry.name == name }
}

spec fn is_export_name(name: Str) -> Bool {
  name is "contacts.json" | "set-aside.json" | "audit.json"
    or name is "contacts.dat" | "notes.dat" | "repairs.json"
}
