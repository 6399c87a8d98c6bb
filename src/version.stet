// Tells whether the input's file has changed between two moments.
import file_details
import io
import system { FileTime }
import unix { Metadata }

// A writer can put `modified` back, as `cp -p` does, but only the system sets `changed`.
pub data Version { size: Int, modified: FileTime, changed: FileTime }

// Returns none if it isn't a regular file. A pipe's times change with every write.
fn Version.from(metadata: Metadata) -> Version? {
  if metadata.kind is not :file { return none }
  Version { size: metadata.size, modified: metadata.modified, changed: metadata.changed }
}

pub fn of_file(file: io.File) -> Version? { Version.from(file_details.metadata_of(file)) }

// Standard input may be a file that `io.open_stdin` doesn't give, since it's partly read or is open
// for writing too. If the system won't say what it is, it's read as a pipe is.
pub fn of_stdin() -> Version? {
  metadata = file_details.metadata("/dev/stdin", follow: true) catch e {
    if e.reason is :denied { none } else { fail e }
  }

  Version.from(try metadata)
}
