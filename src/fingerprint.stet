// Tells files apart by their bytes.
import codec
import file_details
import io
import sha256 { Sha256 }
import system
import ./disk

pub type Digest = [u8; 32]

// A digest as it appears in a file's name: its first 128 bits, in hex.
pub fn short_hex(digest: Digest) -> Text { codec.hex(digest[..16]) }

// std's proof of SHA-256 covers texts that are shorter than this, which is an exbibyte.
pub const max_hashed_bytes = 1 << 60

// Reads the file in pieces, and lets the presses be heard between them.
pub fn digest(path: Path) -> Digest {
  claim before file_details.open_regular_file(opened) { identical(opened, path) }
  claim before digest_of_file(file) {
    any file_details.open_regular_file(_) returned opened { identical(opened, file) }
  }

  claim if succeeds { last digest_of_file returned found and found == result }

  disk.use(path, () => digest_of_file(file_details.open_regular_file(path)))
}

fn digest_of_file(file: io.File) -> Digest {
  // It's the SHA-256 of all that the file holds, if nothing changes that meanwhile.
  claim never uses files except [files.read]
  claim every contents: List<u8> {
    if succeeds and io.holds(file.name, contents) { result == sha256.sha256_of(contents) }
  }

  var input = file.reader(), hash = Sha256.new()
  while input.fill(1) > 0 {
    invariant every contents: List<u8> {
      if io.holds(file.name, contents) {
        input.position() <= contents.size and hash.has_input(contents[..input.position()])
      }
    }

    hash.add(input.buffered())
    input.skip(input.buffered().size)
  }

  // The whole file has been hashed, and std proves that this gives SHA-256's digest.
  prove every contents: List<u8> {
    if io.holds(file.name, contents) { hash.digest_spec() == sha256.sha256_of(contents) }
  } by {
    hash.digest_matches_spec(contents)
  }

  hash.digest()
}

// All that can be told of a file at one time. One that we may not read still has its stamps.
pub type Version = gone | unknown | found(file: Stamp, link: Stamp, digest: Digest?)

// The system sets `changed` at every edit. Unlike a file's date, no program can put it back.
pub type Stamp { inode: Int, size: Int, modified: system.FileTime, changed: system.FileTime }

// The disk failed while a design was being read.
pub data Unreadable { cause: io.Error }

// It's no failure if the file is gone, is being replaced or isn't ours to read. The converter may
// still have better luck, and says so itself if it hasn't.
pub fn version(path: Path) -> Version {
  claim if succeeds and result.digest() is some(found) {
    any digest(read_from) returned bytes_digest {
      identical(read_from, path) and bytes_digest == found
    }
  }

  // Nothing that could be found out is left out.
  claim if succeeds {
    every digest(_) returned found { result.digest() == found }
  }

  claim if succeeds {
    match result {
      :found(file, _, _) => stamp(path, true) returned file and digest called
      else => stamp failed _
    }
  }

  (file, link) = (stamp(path, follow: true), stamp(path, follow: false)) catch e {
    if e.reason is :other { fail Unreadable { cause: e } }
    return if e.reason is :missing { :gone } else { :unknown }
  }

  bytes_digest: Digest? = digest(path) catch e {
    if e.reason is :other { fail Unreadable { cause: e } } else { none }
  }

  :found(file, link, bytes_digest)
}

fn stamp(path: Path, follow: Bool) -> Stamp {
  claim if succeeds {
    any file_details.metadata(of, follows) returned some(found) {
      identical(of, path)
        and follows == follow
        and result.size == found.size
        and result.modified == found.modified
    }
  }

  found =
    disk.use(path, () => file_details.metadata(path, follow)) else fail io.error(path, :missing)
  Stamp { inode: found.inode, size: found.size, modified: found.modified, changed: found.changed }
}

pub fn Version.digest(self) -> Digest? {
  if self is :found(_, _, bytes_digest) { bytes_digest } else { none }
}

// Whether the file is known to have other bytes or another date than it had.
pub fn has_changed(before: Version, after: Version) -> Bool {
  :found(now, _, _) = after else return false
  :found(then, _, _) = before else return before is :gone
  now.modified != then.modified
    or now.size != then.size
    or (before.digest() is some(had) and after.digest() is some(has) and had != has)
}

// Equal bytes aren't enough, since the converter may have read an edit that was then undone.
pub fn digest_if_untouched(before: Version, after: Version) -> Digest? {
  if before == after { before.digest() } else { none }
}
