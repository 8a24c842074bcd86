// Keeps a slow or hung disk, such as a memory stick or a network share, from holding up the
// presses.
import cores
import io
import tasks

// Runs `work`, whose calls on files are made by another thread. If the task is canceled, it gives
// up on them, and fails with an error that names `path`.
pub fn use<R: Owned>(path: Path, work: concurrent fn() -> R fails io.Error) -> R fails io.Error {
  cores.without_blocking(work) catch cores.Interrupted(_) { fail io.error(path, :canceled) }
}

// As long as `as_cleanup` allows.
const step_wait = 5s

// Like `use`, for a step that has to follow the one before it even if the task is canceled. Each
// then gets its own time, so a slow disk finishes them all, and a hung one is given up on.
pub fn finish(path: Path, work: concurrent fn() fails io.Error) fails io.Error {
  if tasks.is_canceled() {
    tasks.uncanceled(step_wait, () => use(path, work))
  } else {
    as_cleanup(() => use(path, work))
  }
}

pub type Handle = file(io.File) | lock(io.Lock)

// Dropping a handle is a call on its disk too, and may have to write all that's been cached. If the
// task is canceled, this doesn't wait for that.
pub fn close(take handle: Handle) {
  // The closure can't take what it captures, so it gets the handle through a port.
  with Handover = Slot { handle } {
    cores.without_blocking(() => { _handle = Handover.empty() }) catch cores.Interrupted(_) {}
  }
}

locked port Handover = Slot { empty }

type Slot { handle: Handle? }

fn Slot.empty(edit self) -> Handle? { @handle.take() }
