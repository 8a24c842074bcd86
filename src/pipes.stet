// Reads the converter's two pipes. We may be slow to take what's in them, so once the converter has
// exited they're read ahead, and the pieces wait in a backlog until they're wanted.
import exec { Stream }
import net

const pipe_bytes = 65_536

// A helper that fills its pipe all the time is always waiting for us, and only the amount shows
// that it will never stop. This is more than the stitches of the largest machine file.
const flood_bytes = 256 << 20

// What's read ahead is joined into pieces of about this size. A slow disk then has few writes to
// make, and no piece takes so long to scan that it holds up a press.
const joined_bytes = 1 << 20

pub data Pipe { stream: Stream, conn: net.ConnId }

pub type Piece = bytes(List<u8>) | timed_out | ended

// Returns the pipe's next piece, whether or not that was read ahead.
pub fn read(pipe: Pipe) -> Piece {
  if Backlog.next(pipe.stream) is some(piece) { return piece }

  var piece = List<u8>()
  result = Net.read(pipe.conn, edit piece, pipe_bytes)
  Backlog.end_read(pipe.stream, piece.size)
  match result {
    :ok(_) => :bytes(piece)
    :timed_out => :timed_out
    else => :ended
  }
}

// Moves what has arrived to the backlog, without waiting.
pub fn read_ahead(pipe: Pipe) {
  if not Backlog.may_read_ahead(pipe.stream) { return }

  var piece = List<u8>()
  piece.reserve(pipe_bytes)
  _ = Net.read_some(pipe.conn, edit piece, pipe_bytes)
  Backlog.keep(pipe.stream, piece)
}

pub shared port Backlog = BacklogState {
  note_exit,
  next,
  end_read,
  keep,
  may_read_ahead,
  is_empty,
  times_full,
}

pub type BacklogState {
  stitches: Unread = Unread {},
  warnings: Unread = Unread {},
  has_exited: Bool = false,
  full_reads: Int = 0,
}

type Unread {
  pieces: Deque<List<u8>> = Deque(),
  is_being_read: Bool = false,
  bytes_since_exit: Int = 0,
}

fn Unread.is_flooded(self) -> Bool { @bytes_since_exit > flood_bytes }

pub fn BacklogState.new() -> BacklogState { BacklogState {} }

fn BacklogState.of(self, stream: Stream) -> edit Unread {
  if stream is :output { @stitches } else { @warnings }
}

pub fn BacklogState.note_exit(edit self) { @has_exited = true }

// If this returns none, the caller has the pipe to itself until it calls `end_read`.
pub fn BacklogState.next(edit self, stream: Stream) -> Piece? {
  edit unread = @of(stream)

  // The rest of a flood is dropped, since it could take hours to write or to print.
  if unread.is_flooded() { return :ended }
  if unread.pieces.pop_front() is some(piece) { return :bytes(piece) }
  unread.is_being_read = true
  none
}

pub fn BacklogState.end_read(edit self, stream: Stream, size: Size) {
  @of(stream).is_being_read = false
  if @has_exited { @count(stream, size) }
}

pub fn BacklogState.keep(edit self, stream: Stream, piece: [u8]) {
  if piece.is_empty() { return }

  @count(stream, piece.size)
  edit pieces = @of(stream).pieces
  if edit pieces.last() is some(last) and last.size < joined_bytes {
    last.extend(piece)
  } else {
    pieces.push_back(piece)
  }
}

fn BacklogState.count(edit self, stream: Stream, size: Size) {
  @of(stream).bytes_since_exit += size

  // A pipe is full once each of its pages is in use, and one may be only half used.
  if size >= pipe_bytes / 2 { @full_reads += 1 }
}

// Two readers at once could get the pieces out of order.
pub fn BacklogState.may_read_ahead(self, stream: Stream) -> Bool {
  not @of(stream).is_being_read and not @of(stream).is_flooded()
}

pub fn BacklogState.is_empty(self, stream: Stream) -> Bool { @of(stream).pieces.is_empty() }

// How often a pipe has been found full since the exit. Each time, its writer may have had to wait.
pub fn BacklogState.times_full(self) -> Int { @full_reads }
