// Writes what earlier versions of the program saved.
import codec
import sha256
import server/scenarios { write_file }
import ./designs { whole }
import ./folder { Pair, pair_for }

// Writes a pair, and its receipt for a design that holds `whole`.
pub fn save_without_tags(pair: Pair, stem: Str, subject: Str) {
  Pair { machine: some(machine), sheet: some(sheet) } = pair else panic("it's whole")
  write_file("out/{stem}.dst", machine)
  write_file("out/{stem}.colors", sheet)

  of_pair = sha256.sha256(concat([sha256.sha256(machine), sha256.sha256(sheet)]))
  digests = [sha256.sha256(subject), of_pair, sha256.sha256(whole)]
  write_file(
    "out/.nextcolor-receipt-{digests.map(digest => codec.hex(digest[..16])).join("-")}",
    "",
  )
}

// Writes a design, with the pair and the receipt that it got before short names. The pair is named
// `stem`, as if by hand.
pub fn save_as_before(design: Str, stem: Str) {
  write_file(design, whole)
  save_without_tags(pair_for(design, 3), stem, "dst/{design}")
}
