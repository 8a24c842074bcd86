// A tag says that this program put these bytes under this file name. Like a receipt, it's an empty,
// hidden file whose name says it all. But each file has its own, so it also covers a sample, half
// of a pair, and a design that got no receipt.
import sha256
import unicode
import ./fingerprint { Digest, short_hex }

const prefix = ".nextcolor-tag-"

pub fn is_tag(name: Str) -> Bool { name.starts_with(prefix) }

pub fn name(file: Str, bytes: Digest) -> Text {
  claim is_tag(result)

  "{family(file)}-{short_hex(bytes)}"
}

// What all the tags of one file begin with. The file's name itself could make them too long.
//
// Rose.dst and rose.dst get families that differ only in case. So a disk that takes them for one
// file finds the same tags for both, and a disk that tells them apart tells their tags apart too.
pub fn family(file: Str) -> Text {
  any_case = short_hex(sha256.sha256(unicode.lower(file)))
  exact_case = in_letter_case(sha256.sha256(file))
  "{prefix}{any_case}-{exact_case}"
}

pub fn family_of(tag: Str) -> Text { tag.cut_last('-').0 }

// Writes the top bit of each byte as x for 0 or X for 1, which only case tells apart.
fn in_letter_case(digest: Digest) -> Text {
  digest[..].map(byte => if byte < 128 { "x" } else { "X" }).join("")
}
