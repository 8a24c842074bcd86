// A tag says that this program put these bytes under this file name. Like a receipt, it's an empty,
// hidden file whose name says it all. But each file has its own, so it also covers a sample, half
// of a pair, and a design that got no receipt.
import codec
import sha256
import unicode
import ./fingerprint { Digest }

const prefix = ".nextcolor-tag-"

pub fn is_tag(name: Str) -> Bool { name.starts_with(prefix) }

pub fn name(file: Str, bytes: Digest) -> Text {
  claim is_tag(result)

  "{family(file)}-{codec.hex(bytes[..16])}"
}

// What all the tags of one file begin with. The file's name itself could make them too long.
pub fn family(file: Str) -> Text {
  "{prefix}{codec.hex(sha256.sha256(unicode.lower(file))[..16])}-{spelling(file)}"
}

pub fn family_of(tag: Str) -> Text { tag.cut_last('-').0 }

// Only the case of these letters tells Rose.dst from rose.dst. So two files share their tags just
// if the disk ignores case, and they're the same file.
fn spelling(file: Str) -> Text {
  sha256.sha256(file)[..].map(byte => if byte < 128 { "x" } else { "X" }).join("")
}
