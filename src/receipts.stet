// A receipt says that a design with this name and these bytes was converted to these stitches. It's
// an empty, hidden file whose name has the three digests, so it can't be half written. What it says
// stays true whatever happens to the stitches, so it needn't be saved in one step with them.
import codec
import sha256
import ./fingerprint { Digest }

const prefix = ".nextcolor-receipt-"

pub fn is_receipt(name: Str) -> Bool { name.starts_with(prefix) }

pub fn name(design: Str, stitches: Digest, source: Digest) -> Text {
  "{prefix_for(design)}{short(stitches)}-{short(source)}"
}

// Returns the design's receipts that are for stitches other than these.
pub fn outdated(receipts: Set<Text>, design: Str, stitches: Digest) -> Set<Text> {
  own = prefix_for(design)
  current = "{own}{short(stitches)}"
  receipts.filter(receipt => receipt.starts_with(own) and not receipt.starts_with(current))
}

// The design's name itself could make the receipt's too long.
fn prefix_for(design: Str) -> Text { "{prefix}{short(sha256.sha256(design))}-" }

fn short(digest: Digest) -> Text { codec.hex(digest[..16]) }
