// Checks the whole batch before any work starts, and finds what's left to do.
import io
import unicode
import ./forms { Form }
import ./naming { file_name }
import ./output
import ./refusals { Refused }

pub data Design { name: Text, path: Path }

// No two of them have the same file name.
pub spec fn have_own_names(batch: [Design]) -> Bool {
  every later in 0..batch.size {
    every earlier in 0..later { batch[earlier].name != batch[later].name }
  }
}

pub fn designs(paths: [Path], out: Path, form: Form) -> List<Design> {
  claim if succeeds {
    have_own_names(result) and result.size == paths.size and every at, design in result {
      identical(design.path, paths[at]) and design.name == file_name(design.path.display())
    }
  }

  // No design's file would replace another's.
  claim if succeeds {
    every later, design in result {
      every other in result[..later] {
        naming.whole_name(form, other.name) != naming.whole_name(form, design.name)
      }
    }
  }

  claim if succeeds and form is :dst {
    every design in result { not naming.is_named_like_sample(design.name) }
  }

  var found = List<Design>(), path_by_name = Map<Text, Text>()
  for index, path in paths {
    invariant have_own_names(found) and found.size == index
    invariant every at, design in found {
      identical(design.path, paths[at])
        and design.name == file_name(design.path.display())
        and path_by_name.has(name_key(form, design.name))
    }

    refusals.check_design(path, out, form)

    shown = path.display()
    name = file_name(shown)
    key = name_key(form, name)
    if path_by_name.get(key) is some(other) {
      fail Refused { reason: "{other} and {shown} would be saved under the same name" }
    }

    path_by_name[key] = shown
    found.push(Design { name, path })
  }

  found
}

// Two designs with the same key would be saved under the same name, since an embroidery machine's
// memory stick doesn't tell Rose from rose.
fn name_key(form: Form, design: Str) -> Text { unicode.lower(naming.stem_of(form, design)) }

// Returns the designs that aren't done. Refuses the batch if a result's name wouldn't fit.
pub fn remaining(batch: [Design], folder: output.Folder) -> List<Design> {
  proved require have_own_names(batch)

  // No design is added or repeated.
  claim before output.Folder.is_done(checked, _, _) { identical(checked, folder) }
  claim if succeeds {
    have_own_names(result) and result.size <= batch.size and result.all(design => batch.has(design))
  }

  // One that's found to be done is left out.
  claim if succeeds {
    every output.Folder.is_done(_, name, _) returned is_done {
      is_done != result.any(design => design.name == name)
    }
  }

  // A design is left to do only if its file is missing, or it was found not to be done.
  claim before output.Folder.look_up(checked, _) { identical(checked, folder) }
  claim if succeeds {
    every design in result {
      output.Folder.look_up(_, design.name) returned :absent
        or output.Folder.is_done(_, design.name, design.path) returned false
    }
  }

  // A design is left out only if it was found to be done.
  claim if succeeds {
    every design in batch {
      result.has(design) or output.Folder.is_done(_, design.name, design.path) returned true
    }
  }

  var left = List<Design>()
  for design in batch {
    match folder.look_up(design.name) {
      :too_long(cause) => fail name_too_long(design, folder.form, cause)
      :absent => left.push(design)
      :present => if not folder.is_done(design.name, design.path) { left.push(design) }
    }
  }

  left
}

// `cause` names the result. If that has only part of the design's name, the design is named too.
fn name_too_long(design: Design, form: Form, cause: io.Error) -> Refused {
  is_named_in_full = naming.stem_of(form, design.name) == design.name
  which = if is_named_in_full { "" } else { "{design.path.display()}: " }
  Refused { reason: "{which}{cause.unquoted()}" }
}
