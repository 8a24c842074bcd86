import io
import system { FakeDisk }

with Fs, Disk, FileInfo, FileControl = FakeDisk.new()

test "a draft gets the design's name only when it's saved" {
  folder = Folder.open("out")
  draft = folder.new_draft()
  draft.add("one ")
  draft.add("two")
  expect io.list_names("out") == [".nextcolor-draft"]
  folder.save_whole(draft, "rose.svg")
  expect io.list_names("out") == ["rose.svg.stitches"]
  expect io.read_text("out/rose.svg.stitches") == "one two"
}

test "a draft that a killed run left is removed" {
  Fs.files["out/.nextcolor-draft"] = copy "color red\n".bytes
  _folder = Folder.open("out")
  expect io.list_names("out").is_empty()
}

test "a second run can't use the folder, and leaves the first one's draft alone" {
  folder = Folder.open("out")
  _draft = folder.new_draft()
  expect Folder.open("out") fails io.Error { reason: :busy, .. }
  expect io.list_names("out") == [".nextcolor-draft"]
}
