// Checks the whole batch before any work starts, and finds what's left to do.
import file_details
import io
import unicode
import ./disk
import ./forms { Form }
import ./naming
import ./output

pub data Design { name: Text, path: Path }

// The batch can't be run as it was given.
pub data Refused { reason: Text }

// No two of them have the same file name.
pub spec fn have_own_names(batch: [Design]) -> Bool {
  every later in 0..batch.size {
    every earlier in 0..later { batch[earlier].name != batch[later].name }
  }
}

pub fn designs(paths: [Path], out: Path, form: Form) -> List<Design> {
  claim if succeeds {
    have_own_names(result) and result.size == paths.size and every at, design in result {
      identical(design.path, paths[at]) and design.name == file_name(design.path.display())
    }
  }

  // No design's file would replace another's.
  claim if succeeds {
    every later, design in result {
      every other in result[..later] {
        naming.whole_name(form, other.name) != naming.whole_name(form, design.name)
      }
    }
  }

  claim if succeeds and form is :dst {
    every design in result { not naming.is_named_like_sample(design.name) }
  }

  var found = List<Design>(), path_by_name = Map<Text, Text>()
  for index, path in paths {
    invariant have_own_names(found) and found.size == index
    invariant every at, design in found {
      identical(design.path, paths[at])
        and design.name == file_name(design.path.display())
        and path_by_name.has(unicode.lower(naming.stem_of(form, design.name)))
    }

    shown = path.display()
    stat = disk.use(path, () => io.stat(path)) else fail io.error(path, :missing)
    if stat.kind is :folder { fail io.error(path, :is_folder) }
    if stat.kind is not :file { fail io.error(path, :not_file) }

    if disk.use(
      path,
      () => is_result(path, out, form) or (form is :dst and is_own_result(path, out)),
    ) {
      fail Refused { reason: "{shown} is a result in the output folder, and not a design" }
    }

    name = file_name(shown)
    if form is :dst and naming.is_named_like_sample(name) {
      fail Refused { reason: "{shown} is named like a sample" }
    }

    // An embroidery machine's memory stick doesn't tell Rose from rose.
    key = unicode.lower(naming.stem_of(form, name))
    if path_by_name.get(key) is some(other) {
      fail Refused { reason: "{other} and {shown} would be saved under the same name" }
    }

    path_by_name[key] = shown
    found.push(Design { name, path })
  }

  found
}

// Whether the path leads to a file that a run may replace or remove.
fn is_result(path: Path, out: Path, form: Form) -> Bool {
  target = io.real_path(path)
  name = file_name(target)
  naming.is_result_name(form, name)
    and io.exists(out)
    and target == "{io.real_path(out).trim_suffix("/")}/{name}"
}

// Whether the design's own machine file or sheet would replace it. `is_result` misses that for a
// link that leads out of the folder, and for ROSE.DST on a disk that ignores case.
fn is_own_result(path: Path, out: Path) -> Bool {
  shown = path.display()
  design = file_name(shown)
  naming.whole_pair(design).both().any(name => {
    name.equals_no_case_ascii(design) and identity("{out}/{name}") == identity(path)
  })
}

// Tells one file or link from any other.
fn identity(path: Path) -> (Int, Int)? {
  file_details.metadata(path, follow: false).map(found => (found.device, found.inode))
}

pub fn remaining(batch: [Design], folder: output.Folder) -> List<Design> {
  proved require have_own_names(batch)

  // No design is added or repeated.
  claim before output.Folder.is_done(checked, _, _) { identical(checked, folder) }
  claim if succeeds {
    have_own_names(result) and result.size <= batch.size and result.all(design => batch.has(design))
  }

  // One that's found to be done is left out.
  claim if succeeds {
    every output.Folder.is_done(_, name, _) returned is_done {
      is_done != result.any(design => design.name == name)
    }
  }

  // A design is left out only if it was found to be done.
  claim if succeeds {
    every design in batch {
      result.has(design) or output.Folder.is_done(_, design.name, design.path) returned true
    }
  }

  var left = List<Design>()
  for design in batch {
    is_done = folder.is_done(design.name, design.path) catch e {
      // The error for a name that's too long has only the short name in it.
      if e.reason is :invalid and naming.stem_of(folder.form, design.name) != design.name {
        fail Refused { reason: "{design.path.display()}: {e.unquoted()}" }
      }

      fail e
    }

    if not is_done { left.push(design) }
  }

  left
}

fn file_name(path: Str) -> Str {
  (before, after) = path.cut_last('/')
  after else before
}
