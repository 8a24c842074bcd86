// A draft takes in the converter's text, and is then either saved or discarded.
part of output

// The scanner has read what's in the file, so it knows what the file may be saved as. For a machine
// file, the text goes only to the scanner, and the file stays empty until it's saved.
pub type Draft {
  pub readonly path: Path,
  file: io.File,
  hash: Sha256,
  pub readonly scanner: Scanner,
  // All the text that was added. If a write failed, the part that wasn't scanned may be missing.
  pub readonly written: ProofOnly<List<u8>> = proof_only([]),
}
  claim @written.starts_with(@scanner.seen)
  claim @written[..@scanner.finished_bytes] == @scanner.seen[..@scanner.finished_bytes]
  claim @scanner.finished_bytes == 0 or stitches.is_color_change(@written, @scanner.finished_bytes)
  claim if @form() is :text {
    @written.size >= fingerprint.max_hashed_bytes or @hash.has_input(@written)
  }

pub fn Draft.form(self) -> Form { @scanner.form }

pub fn Folder.new_draft(self) -> Draft {
  // A draft starts as a new, empty file.
  claim before io.create_new(path, _) { identical(path, @file(@draft_name)) and is_in(@path, path) }
  claim if succeeds {
    result.written.is_empty()
      and result.form() == @form
      and identical(result.path, @file(@draft_name))
      and is_in(@path, result.path)
      and any io.create_new(_, _) returned file { identical(file, result.file) }
  }

  path = @file(@draft_name)
  file = disk.use(path, () => io.create_new(path, none))
  Draft { path, file, hash: Sha256.new(), scanner: Scanner.new(@form) }
}

// Writes a piece of the converter's output, and scans it as `Scanner.feed` does.
pub fn Draft.add(edit self, piece: [u8], stops_at_change: Bool = false) -> Bool {
  // Nothing is added once a write has failed or the scanner has stopped.
  proved require @scanner.seen == @written

  // The piece is written once, and counts as scanned only after that has succeeded.
  claim @written == old @written + piece
  claim identical(@file, old @file) and identical(@path, old @path) and @form() == (old self).form()
  claim before io.File.add(file, bytes) {
    (old self).form() is :text
      and identical(file, old @file)
      and bytes == piece
      and io.File.add never called
  }

  claim @form() is :dst or io.File.add returned _ or (fails and @scanner.seen == old @scanner.seen)
  claim if succeeds and not result { @scanner.seen == @written }
  claim if succeeds {
    result == (stops_at_change and @scanner.finished_bytes > old @scanner.finished_bytes)
  }

  claim if stops_at_change {
    every at in old @scanner.finished_bytes + 1..@scanner.finished_bytes {
      not stitches.is_color_change(@scanner.seen, at)
    }
  }

  @written = proof_only(@written + piece)
  if @scanner.form is :text {
    @hash.add(piece)
    disk.use(@path, () => @file.add(piece))
  }

  @scanner.feed(piece, stops_at_change)
}

fn Draft.publish(self, target: Path) {
  // The bytes are on the disk before they get a name, and so is the name before this returns.
  claim before io.rename(from, to, durable) {
    identical(from, @path)
      and identical(to, target)
      and durable
      and any io.File.sync(file) returned _ { identical(file, @file) }
  }

  claim if succeeds { io.rename returned _ }

  disk.use(@path, () => @file.sync())

  // A rename that has begun gets time to finish, or we couldn't say whether the design was saved.
  as_cleanup(() => disk.use(target, () => io.rename(@path, target)))
}

pub fn Draft.close(take self) { disk.close(:file(take @file)) }

pub fn Folder.discard_draft(self) {
  claim before io.remove(path, _) {
    identical(path, @file(@draft_name))
      or identical(path, @file(naming.sheet_draft_name(@draft_name)))
  }

  claim if succeeds {
    io.remove(@file(@draft_name), _) returned _
      and (@form is :text or io.remove(@file(naming.sheet_draft_name(@draft_name)), _) returned _)
  }

  @remove(@draft_name)
  if @form is :dst { @remove(naming.sheet_draft_name(@draft_name)) }
}
