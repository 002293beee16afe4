// How `move --out` makes its file. This is a part of main, since package.stet lets no other module
// use files.
part of main

// Saves what's made from the image. A file that exists keeps its mode, and a pipe is just written.
fn save_copy<E>(out: Path, image: io.File, fill: fn(fn([u8]) fails io.Error) fails E | io.Error) {
  // The library knows a stream by its name, even on a machine that has no such file.
  name = out.display()
  is_stream = name is "/dev/stdout" | "/dev/stderr" or name.starts_with("/dev/fd/")
  if is_stream or io.stat(out) is not none {
    io.save_or_print(out, fill)
  } else {
    save_like(out, image, fill)
  }
}

// Saves all of a new file or none, in the same steps as `io.save_with`. But from the start, the
// file gives nobody access that `like` doesn't, whether by its mode, its group or an access list.
fn save_like<E>(path: Path, like: io.File, fill: fn(fn([u8]) fails io.Error) fails E | io.Error) {
  target = file_details.resolve_link(path)
  name = target.name() else fail io.error(path, :invalid)
  if target.display().ends_with("/") { fail io.error(path, :invalid) }
  folder = match Disk.open_to_change(:path(target)) {
    :ok(handle) => handle
    :failed(reason) => fail io.error(path, reason)
  }

  draft = match Disk.draft_like(folder, name.bytes, :writable, like.handle, :this_user) {
    :ok(handle) => io.File.of(handle, path.display())
    :failed(reason) => fail io.error(path, reason)
  }

  write_and_publish(draft, fill) catch failure {
    _ = Disk.unlink(draft.handle)
    fail failure
  }

  io.sync_parent(target)
}

fn write_and_publish<E>(draft: io.File, fill: fn(fn([u8]) fails io.Error) fails E | io.Error) {
  // It isn't executable even if the image is, unless the disk refuses a new mode, as FAT may.
  not_executable = file_details.metadata_of(draft).mode & 0o666
  file_details.set_metadata(draft, mode: not_executable) catch failure {
    if failure.reason is not :denied | :unsupported { fail failure }
  }

  file_changes.write_from(draft, 0, (edit writer) => fill(bytes => writer.add(bytes)))
  draft.sync()
  match Disk.publish(draft.handle, even_if_canceled: false, stays_open: false) {
    :done => {}
    :failed(reason) => fail draft.error(reason)
    else => fail draft.error(:other)
  }
}
