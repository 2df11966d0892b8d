// Reads and changes a world's file, safely among other runs and through crashes.
//
// A run that changes the file holds a lock on it. Most changes are added to its end (see archive),
// and the others replace it. Neither disturbs a run that has already opened it to read. Other
// programs, such as git or cp, take no lock, so a run looks at the file again before it writes.
import file_details
import io
import ./archive { Addition, Damaged }
import ./saved
import ./saved { Opened }
import ./world { World }

pub fn read(path: Path) -> Opened {
  claim never uses files except [files.read, io.File.lock]

  // It only tries again once no other run can be changing the file.
  claim before saved.open(_) { saved.open never called or io.File.lock returned _ }

  file = io.open(path)
  if file.stat().kind is not :file { return saved.open(:memory(file.read_all())) }
  saved.open(:file(file)) catch Damaged {} {
    // It may just have changed while it was being checked.
    again = io.open(path)
    again.lock(shared: true)
    saved.open(:file(again))
  }
}

// Another run or program made, replaced or changed the file first.
data Overtaken {}

fn insist_unchanged(path: Path, seen: io.Stat?) {
  if io.stat(path) != seen { fail Overtaken {} }
}

// Stops a world's file from being created with nothing in it.
data NothingToSave {}

// `apply` returns true if the world is to be saved, and is called again if the run is overtaken.
// Unless `may_create`, the file has to exist.
pub fn change<E>(path: Path, may_create: Bool, apply: fn(edit Opened) -> Bool fails E) {
  loop {
    {
      stat = io.stat(path)
      if stat?.kind == :file {
        change_file(path, apply)
      } else {
        create(path, was_missing: stat is none, (edit opened) => {
          if not may_create { fail io.error(path, :missing) }
          apply(edit opened)
        })
      }

      return
    } catch Overtaken {} {}
  }
}

fn create<E>(path: Path, was_missing: Bool, apply: fn(edit Opened) -> Bool fails E) {
  io.update(path, contents => {
    if contents is not none and was_missing { fail Overtaken {} }
    if contents is not none { fail Damaged {} }
    var opened = Opened.current(World.new())
    if not apply(edit opened) { fail NothingToSave {} }
    joined(opened.into_world().encode())
  }) catch NothingToSave {} {}
}

fn joined(take pieces: List<List<u8>>) -> List<u8> {
  var bytes = List<u8>()
  bytes.reserve_exact(pieces.sum(piece => piece.size))
  for piece in take pieces { bytes.extend(piece) }
  bytes
}

fn change_file<E>(path: Path, apply: fn(edit Opened) -> Bool fails E) {
  file = io.open_to_write(path, create: false)
  file.lock()
  seen = io.stat(path)
  reader = io.open(path)
  if not reader.stat().is_same_file(file.stat()) { fail Overtaken {} }
  var opened = saved.open(:file(reader)) catch Damaged {} {
    insist_unchanged(path, seen)
    fail Damaged {}
  }

  if not apply(edit opened) {
    file.sync()
    io.sync_parent(path)
  } else if opened.world().addition() is some(addition) and is_only_name(path) {
    append(path, seen, file, addition)
  } else {
    pieces = opened.into_world().encode()
    io.save_with(path, add => {
      for piece in pieces { add(piece) }
      insist_unchanged(path, seen)
    })
  }

  file.close()
}

// Writing in place would change a hard link's copy too, and `sync_parent` doesn't follow a symbolic
// one.
fn is_only_name(path: Path) -> Bool {
  file_details.metadata(path, follow: false) is some(found)
    and found.kind is :file
    and found.links == 1
}

fn append(path: Path, seen: io.Stat?, file: io.File, addition: Addition) {
  // The file's name is on the disk before it's written, and each write before the next is made.
  claim before io.File.write_at(_, _, _) {
    io.sync_parent(path) returned _ and io.File.sync.calls.size == io.File.write_at.calls.size
  }

  claim if succeeds { io.File.write_at.calls.size == 3 }

  io.sync_parent(path)  // The run that gave the file its name may have been killed before this.
  insist_unchanged(path, seen)
  file.write_at(0, addition.header_before)
  file.sync()
  file.write_at(addition.at, addition.bytes)
  file.sync()

  // The addition is safe under either header, so this one needn't reach the disk.
  file.write_at(0, addition.header_after)
}
