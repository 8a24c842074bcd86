// All that's here only for the folders that earlier versions filled. The first of those named a
// pair after its design's full name, and none of them made tags.
part of output

// Sets a receipt's subject apart from those from before short names, such as "dst/rose.pes". Their
// files have the old label, so they mustn't count even if they were renamed by hand. A name that's
// kept whole needs no mark, since its files are the same as they were.
fn short_name_mark(design: Str) -> Str {
  if whole_pair(design).stem == design { "" } else { "short/" }
}

// A pair from before tags is known by its receipt. It needs tags all the same, since a save that's
// cut short may leave only half of it.
fn Folder.tag_older_pair(self, design: Str) {
  pair = whole_pair(design)
  :file(machine) = @look_at(pair.machine()) else return
  :file(sheet) = @look_at(pair.sheet()) else return
  if not @was_saved_for(design, receipts.digest_of_pair(machine, sheet)) { return }

  @add_tag(pair.machine(), machine)
  @add_tag(pair.sheet(), sheet)
}

// Whether the pair with this digest was saved under the design's short name.
fn Folder.was_saved_for(self, design: Str, saved: Digest) -> Bool {
  // The stitches' digest is the middle one of a receipt's three.
  found = @earlier_receipts.filter(receipt => receipt.contains("-{fingerprint.short_hex(saved)}-"))

  // Another design's receipt doesn't show what the pair was named, but the label may.
  found.any(receipt => receipts.is_for_design(receipt, receipt_subject(:dst, design)))
    or (not found.is_empty() and @label_spells_out(whole_pair(design)))
}

// A label that's full may have been cut short, and so could be another name's.
fn Folder.label_spells_out(self, pair: PairName) -> Bool {
  path = @file(pair.machine())
  disk.use(path, () => {
    file = file_details.open_regular_file(path)
    var input = file.reader()
    _ = input.fill(pattern.header_bytes)
    pair.stem.size < pattern.label_bytes
      and input.buffered().starts_with("LA:{pair.stem.pad_end(pattern.label_bytes)}\r")
  })
}
