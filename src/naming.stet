// The names of a design's results, its samples and its drafts.
import codec
import sha256
import ./fingerprint
import ./forms { Form }
import ./receipts
import ./tags

pub fn file_name(path: Str) -> Str {
  (before, after) = path.cut_last('/')
  after else before
}

// What a design's files are named after.
pub fn stem_of(form: Form, design: Str) -> Str {
  if form is :dst { short_name(design) } else { design }
}

// Drops the last dot and what follows it, unless that would leave nothing.
fn short_name(design: Str) -> Str {
  spec has_ending = any at in 1..design.size { design[at] == '.' }
  claim design.starts_with(result) and (result.size < design.size) == has_ending
  claim if has_ending {
    design[result.size] == '.' and every at in result.size + 1..design.size { design[at] != '.' }
  }

  (before, _) = design.cut_last('.')
  if before.is_empty() { design } else { before }
}

// The one name that a machine file, its sheet and its label go by.
pub data PairName { stem: Text }

pub fn PairName.machine(self) -> Text { "{@stem}.dst" }

pub fn PairName.sheet(self) -> Text { "{@stem}.colors" }

pub fn PairName.both(self) -> List<Text> { [@machine(), @sheet()] }

pub fn whole_pair(design: Str) -> PairName { PairName { stem: short_name(design) } }

pub fn sample_pair(design: Str) -> PairName { PairName { stem: sample_stem(:dst, design) } }

pub fn whole_name(form: Form, design: Str) -> Text {
  if form is :dst { whole_pair(design).machine() } else { "{design}.stitches" }
}

// If this fits in a folder, so do the other names of the whole design.
pub fn longest_name(form: Form, design: Str) -> Text {
  if form is :dst { whole_pair(design).sheet() } else { whole_name(form, design) }
}

// As text, its ending is never a whole design's. A machine needs the same ending for both.
pub fn sample_name(form: Form, design: Str) -> Text {
  claim result.size <= 255  // Linux allows no longer name.

  if form is :dst { sample_pair(design).machine() } else { "{sample_stem(form, design)}.sample" }
}

// The word comes first, where a narrow screen shows it.
fn sample_stem(form: Form, design: Str) -> Text { "SAMPLE-{cut_to_fit(stem_of(form, design))}" }

// The digest keeps apart long names that begin alike.
fn cut_to_fit(stem: Str) -> Text {
  claim result.size <= 241

  if stem.size <= 241 { return stem }
  "{stem.first_bytes(208)}-{fingerprint.short_hex(sha256.sha256(stem))}"
}

// Such a design's machine file could be taken for another's sample, or be replaced by it.
pub fn is_named_like_sample(design: Str) -> Bool { design.starts_with_no_case_ascii("SAMPLE-") }

pub proof fn no_sample_has_a_real_name(sampled_as: Form, sampled: Str, form: Form, design: Str) {
  require form is :text or not is_named_like_sample(design)
  claim sample_name(sampled_as, sampled) != whole_name(form, design)
  claim form is :text or sample_pair(sampled).sheet() != whole_pair(design).sheet()
  claim sample_pair(sampled).sheet().size <= 255
}

// What converting the design with --dst may replace or remove, in the order that they're checked.
pub fn names_at_stake(design: Str) -> List<Text> {
  whole_pair(design).both() + sample_pair(design).both()
}

const draft_prefix = ".nextcolor-draft-"

pub fn new_draft_name() -> Text { "{draft_prefix}{codec.hex(Random.bytes(8))}" }

pub fn sheet_draft_name(draft: Str) -> Text { "{draft}-sheet" }

pub fn is_draft(name: Str) -> Bool { name.starts_with(draft_prefix) }

// Whether a run in this form counts a file of this name in its folder as a result.
pub fn is_result_name(form: Form, name: Str) -> Bool {
  name.ends_with(".stitches")
    or name.ends_with(".sample")
    or (form is :dst and (name.ends_with(".dst") or name.ends_with(".colors") or tags.is_tag(name)))
    or is_draft(name)
    or receipts.is_receipt(name)
}
