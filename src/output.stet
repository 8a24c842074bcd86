// The output folder, which one run holds at a time. Each result is written to a hidden draft, and
// gets a visible name only by an atomic rename, after its bytes are on the disk.
part output/done
part output/draft
part output/earlier_versions
part output/ownership
part output/pair
part output/saving
part output/text

import file_details
import io
import sha256 { Sha256 }
import ./disk
import ./fingerprint { Digest }
import ./format
import ./forms { Form }
import ./naming { PairName, sample_name, sample_pair, whole_name, whole_pair }
import ./pattern { Files }
import ./receipts
import ./sewing
import ./stitches { Scanner }
import ./tags

// Each run has its own name for drafts. A lock on a network share may not keep out other machines,
// and one run must never rename another's draft.
pub type Folder {
  pub readonly path: Path,
  pub readonly form: Form,
  lock: io.Lock,
  draft_name: Text,
  earlier_receipts: Set<Text>,
  earlier_tags: Map<Text, List<Text>>,  // by their families
}

// Makes the folder if it's missing. Fails with :busy if another run is using it.
pub fn Folder.open(path: Path, form: Form) -> Folder {
  // The receipts that it knows of are just those in the folder.
  claim if succeeds {
    identical(result.path, path)
      and result.form == form
      and any io.list_names(listed) returned names {
        identical(listed, path) and every name: Text {
          result.earlier_receipts.has(name) == (names.has(name) and receipts.is_receipt(name))
        }
      }
  }

  claim before io.make_folders(made, _) { identical(made, path) }
  claim before io.lock(locked, _, _) { identical(locked, as_folder(path)) }

  // It removes nothing but drafts, and only once no other run can be using them.
  claim before io.remove(removed, _) {
    io.lock returned _ and any io.list_names(_) returned names {
      any name in names {
        naming.is_draft(name) and identical(removed, file_in(path, name))
      }
    }
  }

  // It leaves no draft.
  claim if succeeds {
    any io.list_names(_) returned names {
      any remove_drafts(folder, cleared) returned _ { identical(folder, path) and cleared == names }
    }
  }

  // What it finds in the folder can't be undone by a power cut.
  claim if succeeds { io.sync(path) returned _ }

  (lock, names) = disk.use(path, () => {
    io.make_folders(path)
    held = io.lock(as_folder(path), 0s)

    // A run that was killed may have left a draft, or a rename that isn't on the disk yet.
    found = io.list_names(path)
    remove_drafts(path, found)
    io.sync(path)
    (held, found)
  })

  Folder {
    path,
    form,
    lock,
    draft_name: naming.new_draft_name(),
    earlier_receipts: Set.of(names.filter(receipts.is_receipt)),
    earlier_tags: names.filter(tags.is_tag).group_by(tag => tags.family_of(tag)),
  }
}

pub fn Folder.close(take self) { disk.close(:lock(take @lock)) }

fn remove_drafts(folder: Path, names: [Text]) {
  claim if succeeds {
    every name in names {
      not naming.is_draft(name) or io.remove(file_in(folder, name), _) returned _
    }
  }

  for name in names {
    if naming.is_draft(name) { io.remove(file_in(folder, name), durable: false) }
  }
}

// With either ending, `io.lock` never makes a file. A slash can't be added to "/.", since a Path
// keeps "/./" for marking names that are data.
fn as_folder(path: Path) -> Path {
  if path.display().ends_with("/.") { path } else { "{path}/" }
}

fn file_in(folder: Path, name: Str) -> Path { "{folder}/{name}" }

// A name is data, so it can't lead out of the folder.
pub spec fn is_in(folder: Path, path: Path) -> Bool {
  any name: Text { identical(path, file_in(folder, name)) }
}

fn Folder.file(self, name: Str) -> Path {
  claim is_in(@path, result)

  file_in(@path, name)
}

// Makes a receipt or a tag, which is an empty file whose name says it all.
fn Folder.add_marker(self, name: Str) {
  claim before io.create_new(path, _) { identical(path, @file(name)) and is_in(@path, path) }
  claim if succeeds {
    io.create_new returned _ or io.create_new failed io.Error { reason: :exists, .. }
  }

  path = @file(name)
  disk.use(path, () => io.create_new(path, none).close()) catch io.Error { reason: :exists, .. } {}
}

fn Folder.remove(self, name: Str) {
  claim before io.remove(path, _) { identical(path, @file(name)) and is_in(@path, path) }

  path = @file(name)
  as_cleanup(() => disk.use(path, () => io.remove(path, durable: false)))
}
