// The output folder, which one run holds at a time. Each result is written to a hidden draft, and
// gets a visible name only by an atomic rename, after its bytes are on the disk.
part output/done, output/draft, output/ownership, output/pair

import file_details
import io
import sha256 { Sha256 }
import ./disk
import ./fingerprint { Digest }
import ./format
import ./forms { Form }
import ./naming { PairName, sample_name, sample_pair, whole_name, whole_pair }
import ./pattern { Files }
import ./receipts
import ./sewing
import ./stitches { Scanner }
import ./tags

// Each run has its own name for drafts. A lock on a network share may not keep out other machines,
// and one run must never rename another's draft.
pub type Folder {
  pub readonly path: Path,
  pub readonly form: Form,
  lock: io.Lock,
  draft_name: Text,
  earlier_receipts: Set<Text>,
  earlier_tags: Map<Text, List<Text>>,  // by their families
}

// Makes the folder if it's missing. Fails with :busy if another run is using it.
pub fn Folder.open(path: Path, form: Form) -> Folder {
  // The receipts that it knows of are just those in the folder.
  claim if succeeds {
    identical(result.path, path)
      and result.form == form
      and any io.list_names(listed) returned names {
        identical(listed, path) and every name: Text {
          result.earlier_receipts.has(name) == (names.has(name) and receipts.is_receipt(name))
        }
      }
  }

  claim before io.make_folders(made, _) { identical(made, path) }
  claim before io.lock(locked, _, _) { identical(locked, as_folder(path)) }

  // It removes nothing but drafts, and only once no other run can be using them.
  claim before io.remove(removed, _) {
    io.lock returned _ and any io.list_names(_) returned names {
      any name in names {
        naming.is_draft(name) and identical(removed, file_in(path, name))
      }
    }
  }

  // It leaves no draft.
  claim if succeeds {
    any io.list_names(_) returned names {
      any remove_drafts(folder, cleared) returned _ { identical(folder, path) and cleared == names }
    }
  }

  // What it finds in the folder can't be undone by a power cut.
  claim if succeeds { io.sync(path) returned _ }

  (lock, names) = disk.use(path, () => {
    io.make_folders(path)
    held = io.lock(as_folder(path), 0s)

    // A run that was killed may have left a draft, or a rename that isn't on the disk yet.
    found = io.list_names(path)
    remove_drafts(path, found)
    io.sync(path)
    (held, found)
  })

  Folder {
    path,
    form,
    lock,
    draft_name: naming.new_draft_name(),
    earlier_receipts: Set.of(names.filter(receipts.is_receipt)),
    earlier_tags: names.filter(tags.is_tag).group_by(tag => tags.family_of(tag)),
  }
}

pub fn Folder.close(take self) { disk.close(:lock(take @lock)) }

fn remove_drafts(folder: Path, names: [Text]) {
  claim if succeeds {
    every name in names {
      not naming.is_draft(name) or io.remove(file_in(folder, name), _) returned _
    }
  }

  for name in names {
    if naming.is_draft(name) { io.remove(file_in(folder, name), durable: false) }
  }
}

// With either ending, `io.lock` never makes a file. A slash can't be added to "/.", since a Path
// keeps "/./" for marking names that are data.
fn as_folder(path: Path) -> Path {
  if path.display().ends_with("/.") { path } else { "{path}/" }
}

fn file_in(folder: Path, name: Str) -> Path { "{folder}/{name}" }

// A name is data, so it can't lead out of the folder.
pub spec fn is_in(folder: Path, path: Path) -> Bool {
  any name: Text { identical(path, file_in(folder, name)) }
}

fn Folder.file(self, name: Str) -> Path {
  claim is_in(@path, result)

  file_in(@path, name)
}

// `source` is the digest of what the converter read. If that isn't known, there's no receipt, and
// the next run converts the design again.
pub fn Folder.save_whole(self, draft: Draft, design: Str, source: Digest?) {
  proved require format.is_design(draft.written) and draft.form() == @form
  proved require draft.scanner.is_whole() and draft.scanner.seen == draft.written

  // A machine file sews just what the converter gave.
  claim before Folder.save_machine_file(_, _, files, _, _) {
    sewing.sews(files.machine, sewing.holes_in(draft.written))
  }

  // The draft is saved under this design's name, in the folder's form.
  claim before Folder.save_text(folder, saved, name, digest) {
    identical(folder, self)
      and identical(saved, draft)
      and name == design
      and digest == source
      and @form is :text
  }

  claim before Folder.save_machine_file(folder, saved, files, name, digest) {
    identical(folder, self)
      and identical(saved, draft)
      and name == design
      and digest == source
      and @form is :dst
      and files == draft.scanner.pattern.whole(whole_pair(design).stem)
  }

  claim if succeeds {
    io.rename returned _ and after io.create_new(_, _) returned _ { io.rename returned _ }
  }

  // The receipt is there in time. The rename syncs the folder, and with it the receipt.
  claim before io.rename(_, _, _) { source is none or Folder.add_receipt returned _ }

  // Receipts are removed only once the design is saved, and only those that it makes out of date.
  claim before Folder.remove(folder, name) {
    io.rename returned _
      and identical(folder, self)
      and ((@form is :text and name == sample_name(:text, design))
        or any receipts.outdated(known, of, saved) returned old_receipts {
          identical(known, @earlier_receipts)
            and of == receipt_subject(@form, design)
            and (Folder.save_text returned saved or Folder.save_machine_file returned saved)
            and old_receipts.has(name)
        })
  }

  claim never uses files except [Folder.save_text, Folder.save_machine_file, Folder.remove]
  claim before io.create_new(path, _) { is_in(@path, path) }
  claim before io.remove(path, _) { is_in(@path, path) }

  saved = match @form {
    :text => @save_text(draft, design, source)
    :dst => {
      files = draft.scanner.pattern.whole(whole_pair(design).stem)
      @save_machine_file(draft, files, design, source)
    }
  }

  // The design is saved by now, and an old file that can't be removed doesn't change that.
  for name in receipts.outdated(@earlier_receipts, receipt_subject(@form, design), saved) {
    @remove(name) catch _ {}
  }
}

// Saves a whole design as text, and returns its digest.
fn Folder.save_text(self, draft: Draft, design: Str, source: Digest?) -> Digest {
  proved require draft.form() is :text

  // The file is saved just as it was written.
  claim io.File.add never called and io.File.resize never called
  claim before Draft.publish(published, target) {
    identical(published, draft) and identical(target, @file(whole_name(:text, design)))
  }

  // The only receipt that's made is for the bytes that were written.
  claim before io.create_new(path, _) {
    source is some(digest) and any saved: Digest {
      identical(path, @file(@receipt(design, saved, digest)))
        and (draft.written.size >= fingerprint.max_hashed_bytes
          or saved == sha256.sha256_of(draft.written))
    }
  }

  claim if succeeds { result == draft.hash.digest() }
  claim never uses io.remove except [Folder.remove]

  // The receipt comes first, so that the rename alone decides whether the design is saved.
  saved = draft.hash.digest()
  proof if draft.written.size < fingerprint.max_hashed_bytes {
    draft.hash.digest_matches_spec(draft.written)
  }

  if source is some(digest) { @add_receipt(@receipt(design, saved, digest)) }
  draft.publish(@file(whole_name(:text, design)))
  @remove(sample_name(:text, design)) catch _ {}
  saved
}

spec fn sample_line(colors: Int) -> [u8] {
  noun = if colors == 1 { "color" } else { "colors" }
  "SAMPLE ONLY: " + decimal_with_commas(colors) + " " + noun + " of an unfinished design\n"
}

// Keeps the draft's finished colors.
pub fn Folder.save_sample(self, draft: Draft, design: Str) {
  spec cut = draft.scanner.finished_bytes
  spec count = format.color_count(draft.written[..cut])
  proved require stitches.is_color_change(draft.written, cut)
  proved require format.is_whole_colors(draft.written[..cut]) and draft.form() == @form

  claim never uses files except [Folder.save_text_sample, Folder.save_tagged_pair]
  claim before Folder.save_text_sample(folder, saved, name, line) {
    identical(folder, self)
      and identical(saved, draft)
      and name == design
      and @form is :text
      and line == sample_line(count)
  }

  // A machine file sews just the finished colors.
  claim before Folder.save_pair(_, _, files, _) {
    sewing.sews(files.machine, sewing.holes_in(draft.written[..cut]))
  }

  // Both files are of the finished colors, and the sheet ends with a line that counts them.
  claim before Folder.save_pair(folder, saved, files, name) {
    identical(folder, self)
      and identical(saved, draft)
      and name == sample_pair(design)
      and @form is :dst
      and files.machine == draft.scanner.pattern.finished_colors(name.stem).machine
      and files.sheet == draft.scanner.pattern.finished_colors(name.stem).sheet + sample_line(count)
  }

  claim if succeeds {
    io.rename returned _ and after io.create_new(_, _) returned _ { io.rename returned _ }
  }

  colors = draft.scanner.finished_colors.with_noun("color", "colors")
  last_line = "SAMPLE ONLY: {colors} of an unfinished design\n"
  if @form is :text { return @save_text_sample(draft, design, last_line) }

  pair = sample_pair(design)
  var files = draft.scanner.pattern.finished_colors(pair.stem)
  files.sheet.extend(last_line)
  @save_tagged_pair(draft, files, pair)
}

// Its last line isn't `end`, so a sample can't pass for the design even if someone renames it.
fn Folder.save_text_sample(self, draft: Draft, design: Str, last_line: Str) {
  spec cut = draft.scanner.finished_bytes

  // The file is cut there, and then gets one more line, which counts its colors.
  claim before io.File.resize(file, size) {
    identical(file, draft.file) and size == cut and io.File.add never called
  }

  claim before io.File.add(file, line) {
    identical(file, draft.file)
      and io.File.resize returned _
      and io.File.add never called
      and line == last_line
  }

  claim before Draft.publish(published, target) {
    identical(published, draft)
      and identical(target, @file(sample_name(:text, design)))
      and io.File.add returned _
  }

  claim before io.File.add(_, _) { io.rename never called }
  claim before io.File.resize(_, _) { io.rename never called }
  claim if succeeds { io.rename returned _ }

  disk.use(draft.path, () => {
    draft.file.resize(draft.scanner.finished_bytes)
    draft.file.add(last_line)
  })

  draft.publish(@file(sample_name(:text, design)))
}

fn Folder.remove(self, name: Str) {
  claim before io.remove(path, _) { identical(path, @file(name)) and is_in(@path, path) }

  path = @file(name)
  as_cleanup(() => disk.use(path, () => io.remove(path, durable: false)))
}
