// The checks that one design has to pass, whatever else is in its batch.
import file_details
import io
import ./disk
import ./forms { Form }
import ./naming { file_name }

// The batch can't be run as it was given.
pub data Refused { reason: Text }

pub fn check_design(path: Path, out: Path, form: Form) {
  claim if succeeds and form is :dst { not naming.is_named_like_sample(file_name(path.display())) }

  check_is_file(path)

  shown = path.display()
  if disk.use(
    path,
    () => leads_to_result(path, out, form) or would_replace_itself(path, out, form),
  ) {
    fail Refused { reason: "{shown} is a result in the output folder, and not a design" }
  }

  if form is :dst and naming.is_named_like_sample(file_name(shown)) {
    fail Refused { reason: "{shown} is named like a sample" }
  }
}

fn check_is_file(path: Path) {
  stat = disk.use(path, () => io.stat(path)) else fail io.error(path, :missing)
  if stat.kind is :folder { fail io.error(path, :is_folder) }
  if stat.kind is not :file { fail io.error(path, :not_file) }
}

// Whether the path, with its links followed, ends at a result's name in the output folder. Any
// design of any run might replace or remove that file.
fn leads_to_result(path: Path, out: Path, form: Form) -> Bool {
  target = io.real_path(path)
  name = file_name(target)
  naming.is_result_name(form, name)
    and io.exists(out)
    and target == "{io.real_path(out).trim_suffix("/")}/{name}"
}

// Whether the path itself is where the design's own machine file or sheet would go, as with a link
// at out/rose.dst, or out/ROSE.DST on a disk that ignores case. Text always gets a longer name.
fn would_replace_itself(path: Path, out: Path, form: Form) -> Bool {
  shown = path.display()
  design = file_name(shown)
  form is :dst and naming.whole_pair(design).both().any(name => {
    name.equals_no_case_ascii(design) and identity("{out}/{name}") == identity(path)
  })
}

// Tells one file or link from any other.
fn identity(path: Path) -> (Int, Int)? {
  file_details.metadata(path, follow: false).map(found => (found.device, found.inode))
}
