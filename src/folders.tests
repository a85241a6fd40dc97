test "a folder's paths leave out itself, and the names that only begin as its own does" {
  var entries = SortedMap<Text, ()>.new()
  for path in ["run", "run.a", "run/a", "run/b/c", "run0", "run2/a"] { _ = entries.put(path, ()) }
  expect below(entries, "run") == ["run/a", "run/b/c"]
  expect below(entries, "") == entries.keys()
}
