// The names of the files in an input folder.

pub fn path_in(folder: Path, name: Str) -> Path { "{folder}/{name}" }

// Returns what's before the extension, or none if the name lacks that or has nothing else.
pub fn stem_of(name: Str, extension: Str) -> Text? {
  claim (result is not none) == (name.size > extension.size and name.ends_with(extension))
  claim if result is some(stem) { name == "{stem}{extension}" }

  stem = try name.strip_suffix(extension)
  if stem.is_empty() { none } else { stem }
}
