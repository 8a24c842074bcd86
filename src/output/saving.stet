// Saves a draft as a whole design or as a sample. text.stet and pair.stet each do one form's share.
part of output

// `source` is the digest of what the converter read. If that isn't known, there's no receipt, and
// the next run converts the design again.
pub fn Folder.save_whole(self, draft: Draft, design: Str, source: Digest?) {
  proved require format.is_design(draft.written) and draft.form() == @form
  proved require draft.scanner.is_whole() and draft.scanner.seen == draft.written

  // A machine file sews just what the converter gave.
  claim before Folder.save_whole_as_pair(_, _, files, _, _) {
    sewing.sews(files.machine, sewing.holes_in(draft.written))
  }

  // The draft is saved under this design's name, in the folder's form.
  claim before Folder.save_whole_as_text(folder, saved, name, digest) {
    identical(folder, self)
      and identical(saved, draft)
      and name == design
      and digest == source
      and @form is :text
  }

  claim before Folder.save_whole_as_pair(folder, saved, files, name, digest) {
    identical(folder, self)
      and identical(saved, draft)
      and name == design
      and digest == source
      and @form is :dst
      and files == draft.scanner.pattern.whole(whole_pair(design).stem)
  }

  claim if succeeds {
    io.rename returned _ and after io.create_new(_, _) returned _ { io.rename returned _ }
  }

  // Nothing is written to a file once it has a visible name.
  claim before io.File.add(_, _) { io.rename never called }

  // The receipt is there in time. The rename syncs the folder, and with it the receipt.
  claim before io.rename(_, _, _) { source is none or Folder.add_receipt returned _ }

  // Receipts are removed only once the design is saved, and only those that it makes out of date.
  claim before Folder.remove(folder, name) {
    io.rename returned _
      and identical(folder, self)
      and ((@form is :text and name == sample_name(:text, design))
        or any receipts.outdated(known, of, saved) returned old_receipts {
          identical(known, @earlier_receipts)
            and of == receipt_subject(@form, design)
            and (Folder.save_whole_as_text returned saved
              or Folder.save_whole_as_pair returned saved)
            and old_receipts.has(name)
        })
  }

  claim never uses files except [
    Folder.save_whole_as_text,
    Folder.save_whole_as_pair,
    Folder.remove,
  ]
  claim before io.create_new(path, _) { is_in(@path, path) }
  claim before io.remove(path, _) { is_in(@path, path) }

  saved = match @form {
    :text => @save_whole_as_text(draft, design, source)
    :dst => {
      files = draft.scanner.pattern.whole(whole_pair(design).stem)
      @save_whole_as_pair(draft, files, design, source)
    }
  }

  // The design is saved by now, and an old file that can't be removed doesn't change that.
  for name in receipts.outdated(@earlier_receipts, receipt_subject(@form, design), saved) {
    @remove(name) catch _ {}
  }
}

spec fn sample_line(colors: Int) -> [u8] {
  noun = if colors == 1 { "color" } else { "colors" }
  "SAMPLE ONLY: " + decimal_with_commas(colors) + " " + noun + " of an unfinished design\n"
}

// Keeps the draft's finished colors.
pub fn Folder.save_sample(self, draft: Draft, design: Str) {
  spec cut = draft.scanner.finished_bytes
  spec count = format.color_count(draft.written[..cut])
  proved require stitches.is_color_change(draft.written, cut)
  proved require format.is_whole_colors(draft.written[..cut]) and draft.form() == @form

  claim never uses files except [Folder.save_sample_as_text, Folder.tag_and_publish_pair]
  claim before Folder.save_sample_as_text(folder, saved, name, line) {
    identical(folder, self)
      and identical(saved, draft)
      and name == design
      and @form is :text
      and line == sample_line(count)
  }

  // A machine file sews just the finished colors.
  claim before Folder.publish_pair(_, _, files, _) {
    sewing.sews(files.machine, sewing.holes_in(draft.written[..cut]))
  }

  // Both files are of the finished colors, and the sheet ends with a line that counts them.
  claim before Folder.publish_pair(folder, saved, files, name) {
    identical(folder, self)
      and identical(saved, draft)
      and name == sample_pair(design)
      and @form is :dst
      and files.machine == draft.scanner.pattern.finished_colors(name.stem).machine
      and files.sheet == draft.scanner.pattern.finished_colors(name.stem).sheet + sample_line(count)
  }

  claim if succeeds {
    io.rename returned _ and after io.create_new(_, _) returned _ { io.rename returned _ }
  }

  // Nothing is written to a file once it has a visible name.
  claim before io.File.add(_, _) { io.rename never called }
  claim before io.File.resize(_, _) { io.rename never called }

  colors = draft.scanner.finished_colors.with_noun("color", "colors")
  last_line = "SAMPLE ONLY: {colors} of an unfinished design\n"
  if @form is :text { return @save_sample_as_text(draft, design, last_line) }

  pair = sample_pair(design)
  var files = draft.scanner.pattern.finished_colors(pair.stem)
  files.sheet.extend(last_line)
  @tag_and_publish_pair(draft, files, digests_of(files), pair)
}
