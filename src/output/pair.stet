// Saves a machine file and its color sheet. No call renames two files at once, so the old sheet
// goes first and the new one comes last. In between, a machine file stands alone.
part of output

// A pair's receipt and its tags are both named after these.
data Digests { machine: Digest, sheet: Digest }

fn digests_of(files: Files) -> Digests {
  Digests { machine: sha256.sha256(files.machine), sheet: sha256.sha256(files.sheet) }
}

// Saves a whole design's two files and its receipt, and removes its sample. Returns the pair's
// digest.
fn Folder.save_whole_as_pair(
  self,
  draft: Draft,
  files: Files,
  design: Str,
  source: Digest?,
) -> Digest {
  claim before Folder.publish_pair(folder, filled, saved_files, pair) {
    identical(folder, self)
      and identical(filled, draft)
      and saved_files == files
      and pair == whole_pair(design)
  }

  // The only receipt that's made is for these two files.
  spec both = receipts.digest_of_pair(sha256.sha256(files.machine), sha256.sha256(files.sheet))
  claim if succeeds { result == both }
  claim before Folder.add_receipt(folder, name, saved, digest) {
    identical(folder, self) and name == design and saved == both and source == digest
  }

  // The sample is removed once the design is saved, and not before.
  claim if succeeds { Folder.publish_pair returned _ and Folder.remove_pair called }
  claim before Folder.remove_pair(folder, pair) {
    Folder.publish_pair returned _ and identical(folder, self) and pair == sample_pair(design)
  }

  // Only the pairs that it has replaced or removed lose their tags.
  claim before Folder.remove_tags(_, pair, _) {
    Folder.publish_pair(_, _, _, pair) returned _ or Folder.remove_pair(_, pair) returned _
  }

  claim never uses files except [
    Folder.add_receipt,
    Folder.tag_and_publish_pair,
    Folder.remove_pair,
    Folder.remove_tags,
  ]

  digests = digests_of(files)
  saved = receipts.digest_of_pair(digests.machine, digests.sheet)
  if source is some(digest) { @add_receipt(design, saved, digest) }
  @tag_and_publish_pair(draft, files, digests, whole_pair(design))
  sample = sample_pair(design)
  @remove_pair(sample) catch _ { return saved }
  @remove_tags(sample, kept: []) catch _ {}
  saved
}

// Writes the two drafts, and gives them their names.
fn Folder.publish_pair(self, draft: Draft, files: Files, pair: PairName) {
  spec machine_path = @file(pair.machine())
  spec sheet_path = @file(pair.sheet())
  spec sheet_draft_path = @file(naming.sheet_draft_name(@draft_name))

  claim before io.create_new(path, _) { is_in(@path, path) }
  claim before io.remove(path, _) { is_in(@path, path) }
  claim before io.rename(from, to, _) {
    is_in(@path, to) and (is_in(@path, from) or identical(from, draft.path))
  }

  // Nothing visible changes until both drafts are on the disk, each written once.
  claim fill.calls.size <= 2
  claim never uses io.File.add except [fill]
  claim before io.create_new(path, _) { identical(path, sheet_draft_path) }
  claim before io.remove(path, _) {
    identical(path, sheet_path)
      and io.rename never called
      and (any fill(file, bytes) returned _ {
        identical(file, draft.file) and bytes == files.machine
      })
      and any io.create_new(_, _) returned made {
        any fill(file, bytes) returned _ { identical(file, made) and bytes == files.sheet }
      }
  }

  // The machine file changes only once the old sheet is gone for good. The new sheet comes only
  // once its machine file is there for good.
  claim before io.rename(from, to, durable) {
    durable
      and io.remove(sheet_path, true) returned _
      and if io.rename never called {
        identical(from, draft.path) and identical(to, machine_path)
      } else {
        io.rename(draft.path, machine_path, true) returned _
          and identical(from, sheet_draft_path)
          and identical(to, sheet_path)
      }
  }

  claim if succeeds { io.rename(sheet_draft_path, sheet_path, true) returned _ }

  (machine, sheet) = (@file(pair.machine()), @file(pair.sheet()))
  sheet_draft = @file(naming.sheet_draft_name(@draft_name))
  disk.use(draft.path, () => fill(draft.file, files.machine))
  disk.use(sheet_draft, () => fill(io.create_new(sheet_draft, none), files.sheet))

  // Each step is on the disk before the next begins, or a power cut could keep only a later one.
  disk.finish(sheet, () => io.remove(sheet))
  disk.finish(machine, () => io.rename(draft.path, machine))
  disk.finish(sheet, () => io.rename(sheet_draft, sheet))
}

fn fill(file: io.File, bytes: [u8]) {
  claim before io.File.add(target, added) {
    identical(target, file) and added == bytes and io.File.add never called
  }

  claim before io.File.sync(target) { identical(target, file) and io.File.add returned _ }
  claim if succeeds { io.File.sync returned _ }

  file.add(bytes)
  file.sync()
}

fn Folder.remove_pair(self, pair: PairName) {
  claim before io.remove(path, _) {
    is_in(@path, path)
      and (identical(path, @file(pair.sheet())) or identical(path, @file(pair.machine())))
  }

  (machine, sheet) = (@file(pair.machine()), @file(pair.sheet()))
  disk.finish(machine, () => {
    io.remove(sheet, durable: false)
    io.remove(machine, durable: false)
  })
}
