// Saves a recording by the steps of `io.save_with`, so a crash leaves the old file or the whole new
// one. But here each core writes its own parts, and the disk takes them while later ones are still
// being recorded. If it's canceled, it stops between parts and leaves nothing behind.
import cores
import io
import sockets
import system { Disk, FsError, OpenFile }
import tasks
import ./recording { Part, Recording }

// How long a slow disk has to finish what it's doing after a signal. A second Ctrl-C doesn't wait.
const grace = 30s

// A signal that ended the program at once would leave the unfinished file, hidden and at full size.
pub fn save_until_signal(path: Path, recording: Recording) {
  (failure, received) = sockets.until_signal([:int, :term, :hup], grace, () => {
    save(path, recording) catch e { return some(e) }
    none
  })

  if received is some(signal) {
    Signals.exit_with_signal(signal)
    tasks.quit(signal.exit_code())
  }

  if failure is some(e) { fail e }
}

fn save(path: Path, recording: Recording) {
  if start_draft(path) is some(draft) {
    finish(draft.file, recording) catch reason {
      _ = tasks.uncanceled(forever, () => Disk.unlink(draft.file))
      fail io.error(path, reason)
    }

    io.sync_parent(path)
  } else {
    // This follows a link, writes to /dev/null, or says why the file can't be saved.
    io.save_with(path, write => recording.record(bytes => {
      if not tasks.yield_now() { fail io.error(path, :canceled) }
      write(bytes)
    }))
  }
}

// A hidden file beside the real one. Its folder has to stay open for as long as it is.
type Draft { file: OpenFile, folder: OpenFile }

// Returns none unless the path is an ordinary one, and a file can be saved there.
fn start_draft(path: Path) -> Draft? {
  name = try path.name()
  text = path.display()

  // A draft would be renamed over a device such as /dev/null. But /dev/shm is a folder of ordinary
  // files that are kept in memory, so it's saved like any other, as it is by `io.save`.
  is_device = text.starts_with("/dev/") and not text.starts_with("/dev/shm/")
  if is_device or not text.ends_with(name.bytes) or Disk.save_target(path) is not :same {
    return none
  }

  :ok(folder) = Disk.open_to_change(:path(path)) else return none
  :ok(file) = Disk.draft(folder, name.bytes, :writable, none) else return none
  Draft { file, folder }
}

fn finish(draft: OpenFile, recording: Recording) fails FsError {
  // The file gets its name only once all of it is written and durable.
  claim before Disk.publish(_, _, _) { write_parts returned _ and last Disk.sync returned :done }

  // A sync that fails loses its bytes, even if a later one succeeds.
  claim before Disk.publish(_, _, _) { keep_syncing returned none }

  // This only makes the writes quicker. If there's no room, they'll fail too.
  _ = Disk.reserve(draft, 0, recording.size())
  failures = tasks.race(
    () => {
      write_parts(draft, recording) catch reason { return some(reason) }
      none
    },
    () => keep_syncing(draft),
  )

  if (failures.1 else failures.0) is some(reason) { fail reason }
  if Disk.sync(draft, true) is :failed(reason) { fail reason }
  match Disk.publish(draft, false, false) {
    :done => {}
    :failed(reason) => fail reason
    :timed_out => fail FsError.busy
    :canceled => fail FsError.canceled
    :malformed => fail FsError.other
  }
}

fn write_parts(draft: OpenFile, recording: Recording) fails FsError {
  _ = cores.fold_stream(
    Part.first(),
    (edit upcoming) => recording.next_part(edit upcoming),
    :any_order,
    0,
    (take part) => {
      claim before OpenFile.write_at(_, written_at, _) { written_at == part.at }

      if not tasks.yield_now() { fail FsError.canceled }
      at = part.at
      recording.record_part(part, bytes => draft.write_at(at, bytes))
      1
    },
    (edit count, take written) => { count += written },
  )
}

// Sends what's been written to the disk until it's canceled, which leaves little for the last sync.
fn keep_syncing(draft: OpenFile) -> FsError? {
  claim if result is none { Disk.sync_yielding never returned :failed(_) }

  while tasks.sleep(1ms) is :woke {
    // A sync that was abandoned would hide its failure.
    if tasks.uncanceled(forever, () => Disk.sync_yielding(draft, false)) is :failed(reason) {
      return reason
    }
  }

  none
}
