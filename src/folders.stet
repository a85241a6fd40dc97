// Paths inside the capture folder, whose own path is "".
import sorted { SortedMap }

// Returns the paths that are inside the folder, at any depth.
pub fn below<V>(entries: SortedMap<Text, V>, folder: Str) -> List<Text> {
  prefix = if folder.is_empty() { "" } else { "{folder}/" }
  sorted.with_prefix(entries.iter(), prefix).map((path, _) => copy path)
}

pub fn parent_of(path: Str) -> Str { path[..path.find_last('/') else 0] }
