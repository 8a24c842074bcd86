// The output folder. Stitches go into a hidden draft, which gets a visible name only by an atomic
// rename, after its bytes are on the disk.
import codec
import io
import sha256 { Sha256 }
import ./disk
import ./fingerprint { Digest }
import ./format
import ./receipts
import ./stitches { Scanner }

const draft_prefix = ".nextcolor-draft-"

pub fn whole_name(design: Str) -> Text { "{design}.stitches" }

// The word comes first, where a narrow screen shows it, and the ending is never a whole design's.
pub fn sample_name(design: Str) -> Text {
  claim result.size <= 255  // Linux allows no longer name.

  "SAMPLE-{shortened(design)}.sample"
}

// The digest keeps apart long names that begin alike.
fn shortened(design: Str) -> Text {
  claim result.size <= 241

  if design.size <= 241 { return design }
  "{design.first_bytes(208)}-{codec.hex(sha256.sha256(design)[..16])}"
}

pub proof fn no_sample_has_a_real_name(sampled: Str, design: Str) {
  claim sample_name(sampled) != whole_name(design)
}

pub fn is_result_name(name: Str) -> Bool {
  name.ends_with(".stitches")
    or name.ends_with(".sample")
    or name.starts_with(draft_prefix)
    or receipts.is_receipt(name)
}

// Each run has its own name for drafts. A lock on a network share may not keep out other machines,
// and one run must never rename another's draft.
pub type Folder { path: Path, lock: io.Lock, draft_name: Text, earlier_receipts: Set<Text> }

// Makes the folder if it's missing. Fails with :busy if another run is using it.
pub fn Folder.open(path: Path) -> Folder {
  // The receipts that it knows of are just those in the folder.
  claim if succeeds {
    identical(result.path, path) and any io.list_names(listed) returned names {
      identical(listed, path) and every name: Text {
        result.earlier_receipts.has(name) == (names.has(name) and receipts.is_receipt(name))
      }
    }
  }

  claim before io.make_folders(made, _) { identical(made, path) }
  claim before io.lock(locked, _, _) { identical(locked, as_folder(path)) }

  // It removes nothing but drafts, and only once no other run can be using them.
  claim before io.remove(removed, _) {
    io.lock returned _ and any io.list_names(_) returned names {
      any name in names {
        name.starts_with(draft_prefix) and identical(removed, file_in(path, name))
      }
    }
  }

  // It leaves no draft.
  claim if succeeds {
    any io.list_names(_) returned names {
      any remove_drafts(folder, cleared) returned _ { identical(folder, path) and cleared == names }
    }
  }

  // What it finds in the folder can't be undone by a power cut.
  claim if succeeds { io.sync(path) returned _ }

  (lock, names) = disk.use(path, () => {
    io.make_folders(path)
    held = io.lock(as_folder(path), 0s)

    // A run that was killed may have left a draft, or a rename that isn't on the disk yet.
    found = io.list_names(path)
    remove_drafts(path, found)
    io.sync(path)
    (held, found)
  })

  draft_name = "{draft_prefix}{codec.hex(Random.bytes(8))}"
  Folder { path, lock, draft_name, earlier_receipts: Set.of(names.filter(receipts.is_receipt)) }
}

pub fn Folder.close(take self) { disk.close(:lock(take @lock)) }

fn remove_drafts(folder: Path, names: [Text]) {
  claim if succeeds {
    every name in names {
      not name.starts_with(draft_prefix) or io.remove(file_in(folder, name), _) returned _
    }
  }

  for name in names {
    if name.starts_with(draft_prefix) { io.remove(file_in(folder, name), durable: false) }
  }
}

// With the slash, `io.lock` never makes a file.
fn as_folder(path: Path) -> Path { "{path}/" }

fn file_in(folder: Path, name: Str) -> Path { "{folder}/{name}" }

// A name is data, so it can't lead out of the folder.
pub spec fn is_in(folder: Path, path: Path) -> Bool {
  any name: Text { identical(path, file_in(folder, name)) }
}

fn Folder.file(self, name: Str) -> Path { file_in(@path, name) }

// Whether the design and its stitches have both been read, and their receipt is there or isn't.
spec fn Folder.has_looked_for_receipt(self, design: Str, source: Path, is_there: Bool) -> Bool {
  any fingerprint.digest(stitches_path) returned saved {
    any fingerprint.digest(source_path) returned current {
      identical(stitches_path, @file(whole_name(design)))
        and identical(source_path, source)
        and @earlier_receipts.has(receipts.name(design, saved, current)) == is_there
    }
  }
}

// Whether the design's file holds just what was saved from the bytes that are now at `source`.
pub fn Folder.is_done(self, design: Str, source: Path) -> Bool {
  claim never uses files except [files.read]

  // It says yes only for a receipt with this name and the digests that the two files have now.
  claim if succeeds and result { @has_looked_for_receipt(design, source, true) }

  // It says no only if the stitches are missing, a file can't be read, or there's no such receipt.
  claim before io.exists(path) { identical(path, @file(whole_name(design))) }
  claim if succeeds {
    fingerprint.digest never failed io.Error { reason: :canceled, .. }
  }

  claim if succeeds and not result {
    io.exists returned false
      or fingerprint.digest failed _
      or @has_looked_for_receipt(design, source, false)
  }

  path = @file(whole_name(design))
  if not disk.use(path, () => io.exists(path)) { return false }

  // A file that can't be read can't be shown to be right, and mustn't hold up the other designs.
  // But a read that the last press cut short says nothing about its file.
  (saved, current) = (fingerprint.digest(path), fingerprint.digest(source)) catch e {
    if e.reason is :canceled { fail e }
    return false
  }

  @earlier_receipts.has(receipts.name(design, saved, current))
}

pub fn Folder.new_draft(self) -> Draft {
  // A draft starts as a new, empty file.
  claim before io.create_new(path, _) { identical(path, @file(@draft_name)) }
  claim if succeeds {
    result.written.is_empty()
      and identical(result.path, @file(@draft_name))
      and any io.create_new(_, _) returned file { identical(file, result.file) }
  }

  path = @file(@draft_name)
  file = disk.use(path, () => io.create_new(path, none))
  Draft { path, file, hash: Sha256.new(), scanner: Scanner.new() }
}

pub fn Folder.discard_draft(self) {
  claim before io.remove(path, _) { identical(path, @file(@draft_name)) }
  claim if succeeds { io.remove returned _ }

  @remove(@draft_name)
}

// `source` is the digest of what the converter read. If that isn't known, there's no receipt, and
// the next run converts the design again.
pub fn Folder.save_whole(self, draft: Draft, design: Str, source: Digest?) {
  proved require format.is_design(draft.written)

  // The file is saved just as it was written.
  claim io.File.add never called and io.File.resize never called
  claim before Draft.publish(published, target) {
    identical(published, draft) and identical(target, @file(whole_name(design)))
  }

  claim if succeeds { io.rename returned _ }

  // The only receipt that's made is for the bytes that were written, and it's there in time.
  claim before io.create_new(path, _) {
    source is some(digest) and any saved: Digest {
      identical(path, @file(receipts.name(design, saved, digest)))
        and (draft.written.size >= fingerprint.max_hashed_bytes
          or saved == sha256.sha256_of(draft.written))
    }
  }

  claim before io.rename(_, _, _) {
    source is none
      or io.create_new returned _
      or io.create_new failed io.Error { reason: :exists, .. }
  }

  // Nothing is removed until the design is saved, and then only what it makes out of date.
  claim before Folder.remove(folder, name) {
    io.rename returned _
      and identical(folder, self)
      and (name == sample_name(design)
        or any receipts.outdated(known, of, saved) returned old_receipts {
          identical(known, @earlier_receipts)
            and of == design
            and saved == draft.hash.digest()
            and old_receipts.has(name)
        })
  }

  claim never uses io.remove except [Folder.remove]

  // The receipt comes first, so that the rename alone decides whether the design is saved. The
  // rename syncs the folder, and with it the receipt.
  saved = draft.hash.digest()
  proof if draft.written.size < fingerprint.max_hashed_bytes {
    draft.hash.digest_matches_spec(draft.written)
  }

  if source is some(digest) { @add_receipt(receipts.name(design, saved, digest)) }
  draft.publish(@file(whole_name(design)))

  // The design is saved by now, and an old file that can't be removed doesn't change that.
  @remove(sample_name(design)) catch _ {}
  for name in receipts.outdated(@earlier_receipts, design, saved) {
    @remove(name) catch _ {}
  }
}

fn Folder.add_receipt(self, name: Str) {
  path = @file(name)
  disk.use(path, () => io.create_new(path, none).close()) catch io.Error { reason: :exists, .. } {}
}

spec fn sample_line(colors: Int) -> [u8] {
  noun = if colors == 1 { "color" } else { "colors" }
  "SAMPLE ONLY: " + decimal_with_commas(colors) + " " + noun + " of an unfinished design\n"
}

// Keeps the draft's finished colors. Its last line isn't `end`, so a sample can't pass for the
// design even if someone renames it.
pub fn Folder.save_sample(self, draft: Draft, design: Str) {
  spec cut = draft.scanner.finished_bytes
  spec count = format.color_count(draft.written[..cut])
  proved require stitches.is_color_change(draft.written, cut)
  proved require format.is_whole_colors(draft.written[..cut])

  // The file is cut there, and then gets one more line, which counts its colors.
  claim before io.File.resize(file, size) {
    identical(file, draft.file) and size == cut and io.File.add never called
  }

  claim before io.File.add(file, line) {
    identical(file, draft.file)
      and io.File.resize returned _
      and io.File.add never called
      and line == sample_line(count)
  }

  claim before Draft.publish(published, target) {
    identical(published, draft)
      and identical(target, @file(sample_name(design)))
      and io.File.add returned _
  }

  claim before io.File.add(_, _) { io.rename never called }
  claim before io.File.resize(_, _) { io.rename never called }
  claim if succeeds { io.rename returned _ }

  colors = draft.scanner.finished_colors.with_noun("color", "colors")
  disk.use(draft.path, () => {
    draft.file.resize(draft.scanner.finished_bytes)
    draft.file.add("SAMPLE ONLY: {colors} of an unfinished design\n")
  })

  draft.publish(@file(sample_name(design)))
}

fn Folder.remove(self, name: Str) {
  claim before io.remove(path, _) { identical(path, @file(name)) }

  path = @file(name)
  as_cleanup(() => disk.use(path, () => io.remove(path, durable: false)))
}

// The scanner has read what's in the file, so it knows what the file may be saved as.
pub type Draft {
  path: Path,
  file: io.File,
  hash: Sha256,
  pub readonly scanner: Scanner,
  // All that was sent to the file. If a write failed, the part that wasn't scanned may be missing.
  pub readonly written: ProofOnly<List<u8>> = proof_only([]),
}
  claim @written.starts_with(@scanner.seen)
  claim @written.size >= fingerprint.max_hashed_bytes or @hash.has_input(@written)

// Writes a piece of the converter's output, and scans it as `Scanner.feed` does.
pub fn Draft.add(edit self, piece: [u8], stops_at_change: Bool = false) -> Bool {
  // Nothing is added once a write has failed or the scanner has stopped.
  proved require @scanner.seen == @written

  // The piece is written once, and counts as scanned only after that has succeeded.
  claim @written == old @written + piece
  claim identical(@file, old @file) and identical(@path, old @path)
  claim before io.File.add(file, bytes) {
    identical(file, old @file) and bytes == piece and io.File.add never called
  }

  claim io.File.add returned _ or (fails and @scanner.seen == old @scanner.seen)
  claim if succeeds and not result { @scanner.seen == @written }
  claim if succeeds {
    result == (stops_at_change and @scanner.finished_bytes > old @scanner.finished_bytes)
  }

  claim if stops_at_change {
    every at in old @scanner.finished_bytes + 1..@scanner.finished_bytes {
      not stitches.is_color_change(@scanner.seen, at)
    }
  }

  @hash.add(piece)
  @written = proof_only(@written + piece)
  disk.use(@path, () => @file.add(piece))
  @scanner.feed(piece, stops_at_change)
}

pub fn Draft.close(take self) { disk.close(:file(take @file)) }

fn Draft.publish(self, target: Path) {
  // The bytes are on the disk before they get a name, and so is the name before this returns.
  claim before io.rename(from, to, durable) {
    identical(from, @path)
      and identical(to, target)
      and durable
      and any io.File.sync(file) returned _ { identical(file, @file) }
  }

  claim if succeeds { io.rename returned _ }

  disk.use(@path, () => @file.sync())

  // A rename that has begun gets time to finish, or we couldn't say whether the design was saved.
  as_cleanup(() => disk.use(target, () => io.rename(@path, target)))
}
