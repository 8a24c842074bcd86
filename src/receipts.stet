// A receipt says that a design with this name and these bytes was converted to these stitches. It's
// an empty, hidden file whose name has the three digests, so it can't be half written. What it says
// stays true whatever happens to the stitches, so it needn't be saved in one step with them.
import sha256
import ./fingerprint { Digest, short_hex }

const prefix = ".nextcolor-receipt-"

pub fn is_receipt(name: Str) -> Bool { name.starts_with(prefix) }

pub fn name(design: Str, stitches: Digest, source: Digest) -> Text {
  claim is_receipt(result)

  "{prefix_for(design)}{short_hex(stitches)}-{short_hex(source)}"
}

// Stands for the stitches of a machine file and its sheet, so that one receipt covers both.
pub fn digest_of_pair(machine: Digest, sheet: Digest) -> Digest {
  claim result == sha256.sha256_of(machine[..] + sheet[..])

  sha256.sha256(concat([machine, sheet]))
}

// A receipt is for one design name, one design and one set of stitches, as far as the first 128
// bits of their digests tell.
pub proof fn name_is_unique(
  design: Str,
  stitches: Digest,
  source: Digest,
  other_design: Str,
  other_stitches: Digest,
  other_source: Digest,
) {
  claim if name(design, stitches, source) == name(other_design, other_stitches, other_source) {
    is_alike(sha256.sha256(design), sha256.sha256(other_design))
      and is_alike(stitches, other_stitches)
      and is_alike(source, other_source)
  }
}

spec fn is_alike(a: Digest, b: Digest) -> Bool { a[..16] == b[..16] }

pub fn is_for_design(receipt: Str, design: Str) -> Bool { receipt.starts_with(prefix_for(design)) }

// Returns the design's receipts that are for stitches other than these.
pub fn outdated(receipts: Set<Text>, design: Str, stitches: Digest) -> Set<Text> {
  claim every receipt in result { receipts.has(receipt) }

  // Neither the receipts for these stitches nor those of another design are among them.
  claim every other: Text, other_stitches: Digest, source: Digest {
    if result.has(name(other, other_stitches, source)) {
      is_alike(sha256.sha256(other), sha256.sha256(design))
        and not is_alike(other_stitches, stitches)
    }
  }

  own = prefix_for(design)
  current = "{own}{short_hex(stitches)}"
  receipts.filter(receipt => receipt.starts_with(own) and not receipt.starts_with(current))
}

// The design's name itself could make the receipt's too long.
fn prefix_for(design: Str) -> Text { "{prefix}{short_hex(sha256.sha256(design))}-" }
