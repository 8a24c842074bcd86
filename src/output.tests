import clock { FakeRandom }
import io
import system { FakeDisk }

with Fs, Disk, FileInfo, FileControl = FakeDisk.new(), Random = FakeRandom.new()

test "a draft gets the design's name only when it's saved" {
  folder = Folder.open("out")
  var draft = folder.new_draft()
  _ = draft.add("color red\nsti")
  _ = draft.add("tch 1 1\nend\n")
  expect io.list_names("out") == [folder.draft_name]
  folder.save_whole(draft, "rose.svg", none)
  expect io.list_names("out") == ["rose.svg.stitches"]
  expect io.read_text("out/rose.svg.stitches") == "color red\nstitch 1 1\nend\n"
}

test "a draft that a killed run left is removed" {
  Fs.files["out/.nextcolor-draft-0123"] = copy "color red\n".bytes
  _folder = Folder.open("out")
  expect io.list_names("out").is_empty()
}

test "a second run can't use the folder, and leaves the first one's draft alone" {
  folder = Folder.open("out")
  _draft = folder.new_draft()
  expect Folder.open("out") fails io.Error { reason: :busy, .. }
  expect io.list_names("out") == [folder.draft_name]
}

test "a run that the lock didn't keep out can't get its draft saved by this one" {
  ours = Folder.open("out")
  var draft = ours.new_draft()
  _ = draft.add("color red\nstitch 1 1\nend\n")

  // Another machine clears the folder's drafts, and starts its own.
  io.remove("out/{ours.draft_name}")
  var theirs = Folder.open("elsewhere")
  theirs.path = "out"
  _their_draft = theirs.new_draft()

  expect ours.save_whole(draft, "rose", none) fails io.Error { reason: :missing, .. }
  expect io.list_names("out") == [theirs.draft_name]
}
