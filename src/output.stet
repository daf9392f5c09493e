// Sends the roll to its file or stream, and is the only code that changes files. It does what
// `io.save_or_print` does, but more quickly for a large file. After saving a file, it also removes
// the unfinished rolls that killed runs left in that file's folder.
import file_changes
import file_details
import io
import queue
import system { FileId, OpenFile, Overwrite }
import tasks

// Passes `fill` a function that adds to the output, which has to come to exactly `size` bytes. A
// file is synced after every `sync_interval` bytes or so, as well as at the end.
pub fn write<E>(
  out: Path?,
  size: Size,
  sync_interval: Size,
  fill: fn(fn([u8]) fails io.Error) fails E | io.Error,
) {
  // No file is changed but the output, apart from removing leftovers.
  claim before io.save_or_print(saved, _) { saved == out }
  claim never uses files except [
    files.read,
    io.save_or_print,
    file_changes.remove_temps,
    fill,
    fill_draft,
    Disk.draft,
  ]

  // allow(bypassed-provider): The spy only has to see the draft being made.
  with Draft = NotedDraft {}, Disk = DraftSpy {} {
    io.save_or_print(out, add => {
      if size > sync_interval and out is some(path) and Draft.file() is some(draft) {
        fill_draft(path, draft, size, sync_interval, fill)
      } else {
        fill(add)
      }
    })

    // A pipe or a device can have a path too, but only an ordinary file gets a draft.
    is_ordinary_file = Draft.file() is not none
    if is_ordinary_file and out is some(path) {
      // The roll is saved, so a leftover that can't be removed is no reason to fail.
      remove_leftovers(path) catch _ {}
    }
  }
}

// A save only removes a killed run's draft if that has the name it wants for its own, and runs that
// overlap take different names. Drafts are beside the file itself, and not beside a link to it.
fn remove_leftovers(saved: Path) {
  _ = file_changes.remove_temps(file_details.resolve_link(saved).parent() else ".")
}

// Keeps the disk busy from the start, so that the save's own sync has little left to do. It writes
// to the draft itself, since the save's `add` would copy the bytes first.
fn fill_draft<E>(
  path: Path,
  draft: FileId,
  size: Size,
  sync_interval: Size,
  fill: fn(fn([u8]) fails io.Error) fails E | io.Error,
) {
  // This only saves time. If it can't be done, the writes will say whether that matters.
  _ = Disk.reserve(draft, 0, size)

  _ = queue.Queue<()>.new(1).with_handle(
    requests => tasks.all(
      () => {
        var written: Size = 0, next_sync = sync_interval
        fill(bytes => {
          if Disk.write_at(draft, written, bytes) is :failed(reason) { fail io.error(path, reason) }
          written += bytes.size
          if written >= next_sync and queue.try_put(requests, ()) {
            next_sync = written + sync_interval
          }

          _ = tasks.yield_now()
        })

        if written != size { panic("the output isn't the size that was reserved for it") }

        // Any sync that's under way has to end first, or the save's own might only wait for it.
        queue.close(requests)
      },
      () => while queue.pop(requests) is :ok(_) { sync(path, draft) },
    )
  )
}

fn sync(path: Path, draft: FileId) {
  match Disk.sync_yielding(draft, false) {
    :done => {}
    :failed(reason) => fail io.error(path, reason)
    :canceled | :timed_out => fail io.error(path, :canceled)
    :malformed => fail io.error(path, :other)
  }
}

// A save writes to a hidden draft, which it doesn't show to its caller. So the save is given a Disk
// that passes on every call unchanged, and notes which file that is. A stream has no draft.
type DraftSpy {}

DraftSpy is Disk {
  fn draft(self, folder: OpenFile, name: [u8], overwrite: Overwrite, mode: Int?) -> Disk.draft {
    result = Disk.draft(folder, name, overwrite, mode)
    if result is :ok(file) { Draft.note(file.id()) }
    result
  }

  forward open, open_like, open_to_change, open_above, save_target, draft_in_turn, draft_like
  forward create_to_replace, publish, copy_range, read_at, read_at_yielding, write_at, sync
  forward sync_yielding, resize, reserve, truncate_and_reopen, size, stat_file, lock, is_locked
  forward sync_parent, unlink, keep_open, free_space, close, real_path
}

shared port Draft = NotedDraft { file, note }

type NotedDraft { id: FileId? = none }

fn NotedDraft.file(self) -> FileId? { @id }

fn NotedDraft.note(edit self, id: FileId) { @id = id }
