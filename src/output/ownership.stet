// Tells our machine files and sheets from the user's. A file is ours only if it has a tag, which it
// gets before its name and loses only once it's gone.
part of output

// Something of the user's has a name that converting the design may replace or remove.
pub data InTheWay { name: Text }

// Makes sure that the design may replace or remove whatever has its names, or fails with the first
// file that's in its way. That may add tags to an older pair. Text results are simply replaced.
pub fn Folder.take_over_names(self, design: Str) {
  claim if succeeds and @form is :dst {
    every name in naming.names_at_stake(design) { Folder.is_free_or_ours(self, name) returned true }
  }

  claim io.remove never called and io.rename never called

  if @form is :text { return }
  names = naming.names_at_stake(design)
  first = @find_in_the_way(names, from: 0) else return

  @tag_older_pair(design)
  if @find_in_the_way(names, from: first) is some(at) { fail InTheWay { name: names[at] } }
}

// Returns the position of the next of these names that's neither free nor ours.
fn Folder.find_in_the_way(self, names: [Text], from: Size) -> Size? {
  claim never uses files except [files.read]
  claim if succeeds {
    every at in from..(result else names.size) {
      at < names.size and Folder.is_free_or_ours(self, names[at]) returned true
    }
  }

  for at in from..names.size {
    if not @is_free_or_ours(names[at]) { return at }
  }

  none
}

fn Folder.is_free_or_ours(self, name: Str) -> Bool {
  claim if succeeds {
    any Folder.look_at(_, seen) returned found {
      seen == name and match found {
        :nothing => result
        :file(bytes) => io.exists(@file(tags.name(name, bytes))) returned result
        :something_else => not result
      }
    }
  }

  match @look_at(name) {
    :nothing => true
    :file(bytes) => {
      tag = @file(tags.name(name, bytes))
      disk.use(tag, () => io.exists(tag))
    }
    :something_else => false
  }
}

// We save no links or folders, and a file that can't be read can't be shown to be ours.
type Found = nothing | file(Digest) | something_else

fn Folder.look_at(self, name: Str) -> Found {
  claim if succeeds {
    match result {
      :nothing => file_details.metadata(@file(name), false) returned none
      :file(bytes) => fingerprint.digest(@file(name)) returned bytes
      :something_else => true
    }
  }

  path = @file(name)
  found = disk.use(path, () => file_details.metadata(path, follow: false)) else return :nothing
  if found.kind is not :file { return :something_else }

  bytes = fingerprint.digest(path) catch e {
    if e.reason is :canceled { fail e }
    return :something_else
  }

  :file(bytes)
}

fn Folder.tag_and_publish_pair(self, draft: Draft, files: Files, digests: Digests, pair: PairName) {
  proved require digests.machine == sha256.sha256(files.machine)
    and digests.sheet == sha256.sha256(files.sheet)
  spec machine_tag = tags.name(pair.machine(), sha256.sha256(files.machine))
  spec sheet_tag = tags.name(pair.sheet(), sha256.sha256(files.sheet))

  // Both tags are on the disk before anything visible changes.
  claim before Folder.publish_pair(folder, _, saved_files, name) {
    identical(folder, self)
      and saved_files == files
      and name == pair
      and Folder.add_marker(self, machine_tag) returned _
      and Folder.add_marker(self, sheet_tag) returned _
      and after Folder.add_marker(_, _) returned _ { io.sync(@path) returned _ }
  }

  // The old files keep theirs until they've been replaced.
  claim before Folder.remove_tags(folder, name, kept) {
    Folder.publish_pair returned _
      and identical(folder, self)
      and name == pair
      and kept.has(machine_tag)
      and kept.has(sheet_tag)
  }

  Digests { machine, sheet } = digests
  @add_tag(pair.machine(), machine)
  @add_tag(pair.sheet(), sheet)
  disk.use(@path, () => io.sync(@path))
  @publish_pair(draft, files, pair)
  kept = [tags.name(pair.machine(), machine), tags.name(pair.sheet(), sheet)]
  @remove_tags(pair, kept) catch _ {}
}

fn Folder.add_tag(self, file: Str, bytes: Digest) {
  claim before Folder.add_marker(folder, name) {
    identical(folder, self) and name == tags.name(file, bytes)
  }

  claim if succeeds { Folder.add_marker returned _ }

  @add_marker(tags.name(file, bytes))
}

// Removes the tags of a pair that has been replaced or removed. Any that stay do no harm, so the
// last press doesn't wait for this.
fn Folder.remove_tags(self, pair: PairName, kept: [Text]) {
  // A power cut mustn't bring back a file without its tag.
  claim before io.remove(path, _) {
    io.sync(@path) returned _
      and is_in(@path, path)
      and any tag in @old_tags(pair) { identical(path, @file(tag)) and not kept.has(tag) }
  }

  outdated = @old_tags(pair).filter(tag => not kept.has(tag))
  if outdated.is_empty() { return }

  disk.use(@path, () => {
    io.sync(@path)
    for tag in outdated { io.remove(@file(tag), durable: false) }
  })
}

fn Folder.old_tags(self, pair: PairName) -> List<Text> {
  pair.both().flat_map(file => { copy (@earlier_tags.get(tags.family(file)) else []) })
}
