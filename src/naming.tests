test "a short name leaves out the last dot and what follows, unless that dot comes first" {
  (design, short) = each(
    ("rose.pes", "rose"),
    ("fern.v2.jef", "fern.v2"),
    ("ivy.", "ivy"),
    ("logo", "logo"),
    (".draft", ".draft"),
    (".draft.pes", ".draft"),
    ("..pes", "."),
    ("...", ".."),
    ("刺.繍", "刺"),
  )

  expect stem_of(:dst, design) == short and stem_of(:text, design) == design
}
