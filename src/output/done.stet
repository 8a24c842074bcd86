// Records what's done by receipts, and finds it out from them.
part of output

pub type Lookup = present | absent | too_long(io.Error)

// Asks the disk for the longest of the design's real names. Only it knows how long one may be.
pub fn Folder.look_up(self, design: Str) -> Lookup {
  claim never uses files except [files.read]
  claim before io.exists(path) { identical(path, @file(naming.longest_name(@form, design))) }
  claim if succeeds { (result is :absent) == (io.exists returned false) }

  path = @file(naming.longest_name(@form, design))
  is_there = disk.use(path, () => io.exists(path)) catch e {
    if e.reason is :invalid { return :too_long(e) }
    fail e
  }

  if is_there { :present } else { :absent }
}

// Whether the design's file holds just what was saved from the bytes that are now at `source`.
pub fn Folder.is_done(self, design: Str, source: Path) -> Bool {
  claim never uses files except [files.read]

  // It says yes only for a receipt with this name and the digests that the two files have now.
  claim if succeeds and result { @has_looked_for_receipt(design, source, true) }

  // It says no only if a file can't be read, or there's no such receipt.
  claim if succeeds {
    fingerprint.digest never failed io.Error { reason: :canceled, .. }
  }

  claim if succeeds and not result {
    fingerprint.digest failed _ or @has_looked_for_receipt(design, source, false)
  }

  // A file that can't be read can't be shown to be right, and mustn't hold up the other designs.
  // But a read that the last press cut short says nothing about its file.
  (saved, current) = (@digest_of_saved(design), fingerprint.digest(source)) catch e {
    if e.reason is :canceled { fail e }
    return false
  }

  @earlier_receipts.has(@receipt(design, saved, current))
}

// Whether the design and its stitches have both been read, and their receipt is there or isn't.
spec fn Folder.has_looked_for_receipt(self, design: Str, source: Path, is_there: Bool) -> Bool {
  any Folder.digest_of_saved(folder, of) returned saved {
    any fingerprint.digest(source_path) returned current {
      identical(folder, self)
        and of == design
        and identical(source_path, source)
        and @earlier_receipts.has(@receipt(design, saved, current)) == is_there
    }
  }
}

fn Folder.digest_of_saved(self, design: Str) -> Digest {
  claim if succeeds {
    any fingerprint.digest(path) returned digest {
      identical(path, @file(whole_name(@form, design))) and match @form {
        :text => result == digest
        :dst => any fingerprint.digest(sheet_path) returned sheet {
          identical(sheet_path, @file(whole_pair(design).sheet()))
            and result == receipts.digest_of_pair(digest, sheet)
        }
      }
    }
  }

  digest = fingerprint.digest(@file(whole_name(@form, design)))
  if @form is :text { return digest }

  receipts.digest_of_pair(digest, fingerprint.digest(@file(whole_pair(design).sheet())))
}

fn Folder.receipt(self, design: Str, saved: Digest, source: Digest) -> Text {
  receipts.name(receipt_subject(@form, design), saved, source)
}

// The name that a design has in its receipts. No design's own has a slash, so the two forms never
// count or remove each other's. It's the full name, even with --dst, since a converter may read the
// same bytes differently under another ending.
fn receipt_subject(form: Form, design: Str) -> Text {
  if form is :text { design } else { "dst/{short_name_mark(design)}{design}" }
}

pub proof fn forms_share_no_receipt_subject(as_text: Str, as_dst: Str) {
  require not as_text.has('/')
  claim receipt_subject(:text, as_text) != receipt_subject(:dst, as_dst)
}

fn Folder.add_receipt(self, design: Str, saved: Digest, source: Digest) {
  claim before Folder.add_marker(folder, name) {
    identical(folder, self) and name == @receipt(design, saved, source)
  }

  claim if succeeds { Folder.add_marker returned _ }

  @add_marker(@receipt(design, saved, source))
}
