// Saves stitches as text. The draft's file already holds them.
part of output

// Saves a whole design's text and its receipt, removes its sample, and returns the text's digest.
fn Folder.save_whole_as_text(self, draft: Draft, design: Str, source: Digest?) -> Digest {
  proved require draft.form() is :text

  // The file is saved just as it was written.
  claim io.File.add never called and io.File.resize never called
  claim before Draft.publish(published, target) {
    identical(published, draft) and identical(target, @file(whole_name(:text, design)))
  }

  // The only receipt that's made is for the bytes that were written.
  claim before io.create_new(path, _) {
    source is some(digest) and any saved: Digest {
      identical(path, @file(@receipt(design, saved, digest)))
        and (draft.written.size >= fingerprint.max_hashed_bytes
          or saved == sha256.sha256_of(draft.written))
    }
  }

  claim if succeeds { result == draft.hash.digest() }
  claim never uses io.remove except [Folder.remove]

  // The receipt comes first, so that the rename alone decides whether the design is saved.
  saved = draft.hash.digest()
  proof if draft.written.size < fingerprint.max_hashed_bytes {
    draft.hash.digest_matches_spec(draft.written)
  }

  if source is some(digest) { @add_receipt(design, saved, digest) }
  draft.publish(@file(whole_name(:text, design)))
  @remove(sample_name(:text, design)) catch _ {}
  saved
}

// Its last line isn't `end`, so a sample can't pass for the design even if someone renames it.
fn Folder.save_sample_as_text(self, draft: Draft, design: Str, last_line: Str) {
  spec cut = draft.scanner.finished_bytes

  // The file is cut there, and then gets one more line, which counts its colors.
  claim before io.File.resize(file, size) {
    identical(file, draft.file) and size == cut and io.File.add never called
  }

  claim before io.File.add(file, line) {
    identical(file, draft.file)
      and io.File.resize returned _
      and io.File.add never called
      and line == last_line
  }

  claim before Draft.publish(published, target) {
    identical(published, draft)
      and identical(target, @file(sample_name(:text, design)))
      and io.File.add returned _
  }

  claim before io.File.add(_, _) { io.rename never called }
  claim before io.File.resize(_, _) { io.rename never called }
  claim if succeeds { io.rename returned _ }

  disk.use(draft.path, () => {
    draft.file.resize(draft.scanner.finished_bytes)
    draft.file.add(last_line)
  })

  draft.publish(@file(sample_name(:text, design)))
}
