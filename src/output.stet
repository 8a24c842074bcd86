// The output folder. Stitches go into a hidden draft, which gets a visible name only by an atomic
// rename, after its bytes are on the disk.
import codec
import io
import system
import ./disk
import ./stitches { Scanner }

const draft_prefix = ".nextcolor-draft-"

pub fn whole_name(design: Str) -> Text { "{design}.stitches" }

// The word comes first, where a narrow screen shows it, and the ending is never a whole design's.
pub fn sample_name(design: Str) -> Text { "SAMPLE-{design}.sample" }

pub proof fn no_sample_has_a_real_name(sampled: Str, design: Str) {
  claim sample_name(sampled) != whole_name(design)
}

pub fn is_result_name(name: Str) -> Bool {
  name.ends_with(".stitches") or name.ends_with(".sample") or name.starts_with(draft_prefix)
}

// Each run has its own name for drafts. A lock on a network share may not keep out other machines,
// and one run must never rename another's draft.
pub type Folder { path: Path, lock: io.Lock, draft_name: Text }

// Makes the folder if it's missing. Fails with :busy if another run is using it.
pub fn Folder.open(path: Path) -> Folder {
  lock = disk.use(path, () => {
    io.make_folders(path)
    io.lock("{path}/", 0s)
  })

  // A run that was killed may have left a draft, or a rename that isn't on the disk yet.
  disk.use(path, () => {
    for name in io.list_names(path) {
      if name.starts_with(draft_prefix) { io.remove("{path}/{name}", durable: false) }
    }

    io.sync(path)
  })

  Folder { path, lock, draft_name: "{draft_prefix}{codec.hex(Random.bytes(8))}" }
}

fn Folder.file(self, name: Str) -> Path { "{@path}/{name}" }

// Returns when the design was saved whole, or none if it hasn't been.
pub fn Folder.saved_at(self, design: Str) -> system.FileTime? {
  path = @file(whole_name(design))
  stat = try disk.use(path, () => io.stat(path))
  if stat.kind is :file { stat.modified } else { none }
}

pub fn Folder.new_draft(self) -> Draft {
  path = @file(@draft_name)
  Draft { path, file: disk.use(path, () => io.create_new(path, none)), scanner: Scanner.new() }
}

pub fn Folder.discard_draft(self) { @remove(@draft_name) }

pub fn Folder.save_whole(self, take draft: Draft, design: Str) {
  proved require draft.scanner.seen.ends_with("\nend\n")

  draft.publish(@file(whole_name(design)))

  // The design is saved by now, and an old sample that can't be removed doesn't change that.
  @remove(sample_name(design)) catch _ {}
}

// Keeps the draft's finished colors. Its last line isn't `end`, so a sample can't pass for the
// design even if someone renames it.
pub fn Folder.save_sample(self, take draft: Draft, design: Str) {
  proved require stitches.is_color_change(draft.scanner.seen, draft.scanner.finished_bytes)

  colors = draft.scanner.finished_colors.with_noun("color", "colors")
  disk.use(draft.path, () => {
    draft.file.resize(draft.scanner.finished_bytes)
    draft.file.add("SAMPLE ONLY: {colors} of an unfinished design\n")
  })

  draft.publish(@file(sample_name(design)))
}

fn Folder.remove(self, name: Str) {
  path = @file(name)
  as_cleanup(() => disk.use(path, () => io.remove(path, durable: false)))
}

// The scanner has read what's in the file, so it knows what the file may be saved as.
pub type Draft { path: Path, file: io.File, pub readonly scanner: Scanner }

// Writes a piece of the converter's output, and scans it as `Scanner.feed` does.
pub fn Draft.add(edit self, piece: [u8], stops_at_change: Bool = false) -> Bool {
  disk.use(@path, () => @file.add(piece))
  @scanner.feed(piece, stops_at_change)
}

fn Draft.publish(take self, target: Path) {
  disk.use(@path, () => @file.sync())

  // A rename that has begun gets time to finish, or we couldn't say whether the design was saved.
  as_cleanup(() => disk.use(target, () => io.rename(@path, target)))
}
