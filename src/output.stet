// The output folder. Stitches go into a hidden draft, which gets a visible name only by an atomic
// rename, after its bytes are on the disk.
import io
import system

// One run at a time holds the folder, and it converts one design at a time, so one name will do.
const draft_name = ".nextcolor-draft"

pub fn whole_name(design: Str) -> Text { "{design}.stitches" }

// The word comes first, where a narrow screen shows it, and the ending is never a whole design's.
pub fn sample_name(design: Str) -> Text { "SAMPLE-{design}.sample" }

pub fn is_result_name(name: Str) -> Bool {
  name.ends_with(".stitches") or name.ends_with(".sample") or name == draft_name
}

pub type Folder { path: Path, lock: io.Lock }

// Makes the folder if it's missing. Fails with :busy if another run is using it.
pub fn Folder.open(path: Path) -> Folder {
  io.make_folders(path)
  folder = Folder { path, lock: io.lock("{path}/", 0s) }

  // A run that was killed may have left a draft, or a rename that isn't on the disk yet.
  folder.discard_draft()
  io.sync(path)
  folder
}

fn Folder.file(self, name: Str) -> Path { "{@path}/{name}" }

// Returns when the design was saved whole, or none if it hasn't been.
pub fn Folder.saved_at(self, design: Str) -> system.FileTime? {
  stat = try io.stat(@file(whole_name(design)))
  if stat.kind is :file { stat.modified } else { none }
}

pub fn Folder.new_draft(self) -> Draft { Draft { file: io.create_new(@file(draft_name), none) } }

pub fn Folder.discard_draft(self) {
  as_cleanup(() => io.remove(@file(draft_name), durable: false))
}

pub fn Folder.save_whole(self, take draft: Draft, design: Str) {
  @publish(draft, whole_name(design))

  // The design is saved by now, and an old sample that can't be removed doesn't change that.
  as_cleanup(() => io.remove(@file(sample_name(design)), durable: false)) catch _ {}
}

// Keeps the draft's first `size` bytes. Its last line isn't `end`, so a sample can't pass for the
// design even if someone renames it.
pub fn Folder.save_sample(self, take draft: Draft, design: Str, size: Int, colors: Int) {
  draft.file.resize(size)
  draft.add("SAMPLE ONLY: {colors.with_noun("color", "colors")} of an unfinished design\n")
  @publish(draft, sample_name(design))
}

fn Folder.publish(self, take draft: Draft, name: Str) {
  draft.file.sync()

  // A rename that has begun isn't canceled, or we couldn't say whether the design was saved.
  as_cleanup(() => io.rename(@file(draft_name), @file(name)))
}

pub type Draft { file: io.File }

pub fn Draft.add(self, text: [u8]) { @file.add(text) }
