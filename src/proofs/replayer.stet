// Facts about cutting bytes into rows, for the proofs of src/replayer.stet.
part of replayer

// More bytes leave the finished parts alone.
proof fn last_part_goes_on(start: [u8], ended: [[u8]], unfinished: [u8], more: [u8]) {
  require start.parts('\n') == ended + [unfinished]
  claim (start + more).parts('\n') == ended + (unfinished + more).parts('\n')

  if start.find_last('\n') is some(at) {
    prove start == start[..at] + ['\n'] + start[at + 1..]
    parts_join(start[..at], '\n', unfinished + more)
  }
}

// A bad row stays bad, whatever follows it.
proof fn start_of_a_valid_trace(
  start: [u8],
  ended: [[u8]],
  unfinished: [u8],
  first: [[u8]],
  rest: [u8],
) {
  require start.parts('\n') == ended + [unfinished], first.is_prefix_of(ended)
  claim if are_valid(rows_in(start + rest)) { are_valid(ended_rows(first)) }

  last_part_goes_on(start, ended, unfinished, rest)
  spec whole = rows_in(start + rest)
  prove every at in 0..first.size { whole[at] == ended_rows(first)[at] }
}

// A NUL anywhere makes a trace invalid.
pub proof fn nul_is_never_valid(contents: [u8]) {
  claim if contents.has(0) { not are_valid(rows_in(contents)) }

  some_part_has(contents)
}

proof fn some_part_has(contents: [u8]) {
  claim if contents.has(0) {
    any part in contents.parts('\n') { part.has(0) }
  }

  decreases contents.size

  if contents.find_last('\n') is some(at) {
    prove contents == contents[..at] + ['\n'] + contents[at + 1..]
    some_part_has(contents[..at])
  }
}
