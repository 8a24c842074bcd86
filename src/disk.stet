// Keeps a slow or hung disk, such as a memory stick or a network share, from holding up the
// presses.
import cores
import io

// Runs `work`, whose calls on files are made by another thread. If the task is canceled, it gives
// up on them, and fails with an error that names `path`.
pub fn use<R: Owned>(path: Path, work: concurrent fn() -> R fails io.Error) -> R fails io.Error {
  cores.without_blocking(work) catch cores.Interrupted(_) { fail io.error(path, :canceled) }
}
