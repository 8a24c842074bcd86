import clock { FakeRandom }
import io
import system { FakeDisk }

with Fs, Disk, FileInfo, FileControl = FakeDisk.new(), Random = FakeRandom.new()

test "a draft gets the design's name only when it's saved" {
  folder = Folder.open("out", :text)
  var draft = folder.new_draft()
  _ = draft.add("color red\nsti")
  _ = draft.add("tch 1 1\nend\n")
  expect io.list_names("out") == [folder.draft_name]
  folder.save_whole(draft, "rose.svg", none)
  expect io.list_names("out") == ["rose.svg.stitches"]
  expect io.read_text("out/rose.svg.stitches") == "color red\nstitch 1 1\nend\n"
}

test "a draft that a killed run left is removed" {
  Fs.files["out/.nextcolor-draft-0123"] = copy "color red\n".bytes
  _folder = Folder.open("out", :text)
  expect io.list_names("out").is_empty()
}

test "a second run can't use the folder, and leaves the first one's draft alone" {
  folder = Folder.open("out", :text)
  _draft = folder.new_draft()
  expect Folder.open("out", :text) fails io.Error { reason: :busy, .. }
  expect io.list_names("out") == [folder.draft_name]
}

test "a run that the lock didn't keep out can't get its draft saved by this one" {
  ours = Folder.open("out", :text)
  var draft = ours.new_draft()
  _ = draft.add("color red\nstitch 1 1\nend\n")

  // Another machine clears the folder's drafts, and starts its own.
  io.remove("out/{ours.draft_name}")
  var theirs = Folder.open("elsewhere", :text)
  theirs.path = "out"
  _their_draft = theirs.new_draft()

  expect ours.save_whole(draft, "rose", none) fails io.Error { reason: :missing, .. }
  expect io.list_names("out") == [theirs.draft_name]
}

const two_colors = "color red\nstitch 1 1\ncolor gold\nstitch 300 -2\n"

fn names_besides_tags() -> List<Text> { io.list_names("out").filter(name => not tags.is_tag(name)) }

fn visible_names() -> List<Text> {
  io.list_names("out").filter(name => not name.starts_with("."))
}

test "a machine file and its sheet replace their sample, and are done only together" {
  Fs.files["rose"] = copy "petals".bytes
  folder = Folder.open("out", :dst)
  var cut = folder.new_draft()
  _ = cut.add(two_colors)
  folder.save_sample(cut, "rose")
  expect names_besides_tags() == ["SAMPLE-rose.colors", "SAMPLE-rose.dst"]
  expect io.read("out/SAMPLE-rose.dst").starts_with("LA:SAMPLE-rose     \rST:      2\rCO:  0\r")
  expect io.read_text("out/SAMPLE-rose.colors")
    == "1. red: 1 stitch\nSize: 0.0 x 0.0 mm\nSAMPLE ONLY: 1 color of an unfinished design\n"

  var draft = folder.new_draft()
  _ = draft.add("{two_colors}end\n")
  folder.save_whole(draft, "rose", sha256.sha256("petals"))
  expect visible_names() == ["rose.colors", "rose.dst"]
  expect io.read("out/rose.dst").size == 512 + 3 * 6
  folder.close()

  expect not Folder.open("out", :text).is_done("rose", "rose")
  later = Folder.open("out", :dst)
  expect later.is_done("rose", "rose")
  io.save(each<Path>("out/rose.dst", "out/rose.colors"), "changed")
  expect not later.is_done("rose", "rose")
}

test "if the old sheet can't be removed, the old machine file stays, and both drafts go" {
  Fs.files["out/rose.dst"] = copy "old".bytes
  Fs.files["out/rose.colors/in_the_way"] = []
  folder = Folder.open("out", :dst)
  var draft = folder.new_draft()
  _ = draft.add("{two_colors}end\n")
  expect folder.save_whole(draft, "rose", none) fails io.Error { .. }
  folder.discard_draft()
  expect names_besides_tags() == ["rose.colors", "rose.dst"]
  expect io.read_text("out/rose.dst") == "old"
}
