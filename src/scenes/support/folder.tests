// Reads what's in the output folder.
import codec
import io
import server/scenarios { main_host, read_file, read_file_bytes }

pub fn output_names() -> List<Text> { main_host().run_function(() => io.list_names("out")) }

pub fn is_receipt(name: Str) -> Bool { name.starts_with(".nextcolor-receipt-") }

pub fn is_tag(name: Str) -> Bool { name.starts_with(".nextcolor-tag-") }

// Lists the output folder, with any hidden files other than receipts and tags.
pub fn saved() -> Text {
  output_names().filter(name => not is_receipt(name) and not is_tag(name)).join(" ")
}

pub fn sample() -> Text? { read_file("out/SAMPLE-rose.sample") }

pub fn logo_stitches() -> Text? { read_file("out/logo.stitches") }

pub data Pair { machine: List<u8>?, sheet: Text? }

pub fn pair_named(stem: Str) -> Pair {
  Pair { machine: read_file_bytes("out/{stem}.dst"), sheet: read_file("out/{stem}.colors") }
}

// The files for the first colors of `whole`, worked out by hand.
pub fn pair_for(stem: Str, colors: Int) -> Pair {
  reach = "{colors + 1}".pad_start(5)
  header = "LA:{stem.pad_end(16)}\rST:      {2 * colors + 1}\rCO:  {colors - 1}\r+X:{reach}\r"
    + "-X:    0\r+Y:{reach}\r-Y:    0\rAX:+{reach}\rAY:+{reach}\rMX:+    0\rMY:+    0\rPD:******\r"
  records =
    codec.from_hex("810003810003{"0000c3810003".repeat(colors - 1)}0000f3") else panic("hex")
  entries = ["1. red: 2 stitches\n", "2. green: 1 stitch\n", "3. blue: 1 stitch\n"]
  notice = "SAMPLE ONLY: {colors.with_noun("color", "colors")} of an unfinished design\n"
  Pair {
    machine: concat(["{header}\u{1a}".pad_end(512), records]),
    sheet: "{entries[..colors].join("")}Size: 0.{colors} x 0.{colors} mm\n"
      + if colors < 3 { notice } else { "" },
  }
}
