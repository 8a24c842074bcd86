// Saves a machine file and its color sheet. No call renames two files at once, so the old sheet
// goes first and the new one comes last. In between, a machine file stands alone.
part of output

fn machine_name(stem: Str) -> Text { "{stem}.dst" }

fn sheet_name(stem: Str) -> Text { "{stem}.colors" }

fn Folder.sheet_draft_name(self) -> Text { "{@draft_name}-sheet" }

// Saves a whole design, and returns the digest of its two files.
fn Folder.save_machine_file(
  self,
  draft: Draft,
  files: Files,
  design: Str,
  source: Digest?,
) -> Digest {
  saved = receipts.digest_of_pair(sha256.sha256(files.machine), sha256.sha256(files.sheet))
  if source is some(digest) { @add_receipt(@receipt(design, saved, digest)) }
  @save_pair(draft, files, design)
  @remove_pair(sample_stem(design)) catch _ {}
  saved
}

fn Folder.save_pair(self, draft: Draft, files: Files, stem: Str) {
  (machine, sheet) = (@file(machine_name(stem)), @file(sheet_name(stem)))
  sheet_draft = @file(@sheet_draft_name())
  disk.use(draft.path, () => fill(draft.file, files.machine))
  disk.use(sheet_draft, () => fill(io.create_new(sheet_draft, none), files.sheet))

  // Each step is on the disk before the next begins, or a power cut could keep only a later one.
  disk.finish(sheet, () => io.remove(sheet))
  disk.finish(machine, () => io.rename(draft.path, machine))
  disk.finish(sheet, () => io.rename(sheet_draft, sheet))
}

fn fill(file: io.File, bytes: [u8]) {
  file.add(bytes)
  file.sync()
}

fn Folder.remove_pair(self, stem: Str) {
  (machine, sheet) = (@file(machine_name(stem)), @file(sheet_name(stem)))
  disk.finish(machine, () => {
    io.remove(sheet, durable: false)
    io.remove(machine, durable: false)
  })
}
