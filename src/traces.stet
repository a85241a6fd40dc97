// Reads a trace file, and replays it.
import io
import system { Stat }
import tasks
import xxh
import ./audit { Audit, ReportOptions }
import ./replayer { BadRow, Replayer }

const chunk_bytes = 64 * 1024

// One bad row refuses the whole trace, since every later event might depend on it.
pub type Verdict = audited(Audit) | refused(reason: Text)

// Identifies the bytes that a verdict was made from.
pub data Reading { digest: u64, reads: Size }

pub data Replayed { verdict: Verdict, reading: Reading }

// A valid trace has each row's event replayed, once and in order, and any other is refused. It has
// the options that were asked for.
pub spec fn is_verdict_on(contents: [u8], options: ReportOptions, verdict: Verdict) -> Bool {
  match verdict {
    :audited(audit) => replayer.is_valid_trace(contents)
      and audit.history == replayer.events_in(replayer.rows_in(contents))
      and audit.options() == options
    :refused(_) => not replayer.is_valid_trace(contents)
  }
}

// Fails with :changed unless the file stays as it was `at_start`.
pub fn replay(file: io.File, at_start: Stat, options: ReportOptions) -> Replayed {
  claim never uses files except [files.read]
  claim every contents: List<u8> {
    if succeeds and io.holds(file.name, contents) {
      is_verdict_on(contents, options, result.verdict)
    }
  }

  // No verdict comes from a file until it has read the same twice. A pipe can only be read once.
  claim if succeeds and at_start.kind is :file { last read_again returned some(_) }

  var source = Source { hash: xxh.Xxh64.new() }
  verdict: Verdict = :audited(replay_rows(edit source, file, options)) catch BadRow(bad) {
    :refused("row {bad.number}: {bad.problem.message}")
  }

  if at_start.kind is not :file { return Replayed { verdict, reading: source.reading() } }

  // The Stat shows a rewrite that's under way. A finished one can leave it as it was, by `cp -p` or
  // within one tick of the disk's clock, and it takes a second reading to show that.
  if file.stat() != at_start { fail file.error(:changed) }
  reading = read_again(file, source.reading()) else fail file.error(:changed)
  Replayed { verdict, reading }
}

// Makes the same reads again, and returns none if they give other bytes. Otherwise it returns a
// reading that goes on to the file's end or a NUL, since a replay stops at a bad row.
pub fn read_again(file: io.File, reading: Reading) -> Reading? {
  var source = Source { hash: xxh.Xxh64.new() }
  for _ in 0..reading.reads { _ = source.next_chunk(file) }
  if source.reading() != reading { return none }

  while source.next_chunk(file) is some(chunk) and not chunk.has(0) {}
  source.reading()
}

fn replay_rows(edit source: Source, file: io.File, options: ReportOptions) -> Audit {
  require source.at == 0
  claim every contents: List<u8> {
    if io.holds(file.name, contents) {
      if succeeds {
        is_verdict_on(contents, options, :audited(result))
      } else if fails BadRow(_) {
        not replayer.is_valid_trace(contents)
      }
    }
  }

  var replay = Replayer.new(options)
  while source.next_chunk(file) is some(chunk) {
    invariant replay.options() == options
    invariant every contents: List<u8> {
      if io.holds(file.name, contents) {
        source.at <= contents.size and replay.fed == contents[..source.at]
      }
    }

    prove every contents: List<u8> {
      if io.holds(file.name, contents) { contents == replay.fed + chunk + contents[source.at..] }
    }

    replay = replay.feed(chunk)

    // A NUL refuses the trace, so stop there. A file that a rig reserved and never filled would
    // otherwise be read into memory as one huge row.
    if chunk.has(0) {
      proof replayer.nul_is_never_valid(replay.fed)
      prove every contents: List<u8> {
        if io.holds(file.name, contents) { not replayer.are_valid(replayer.rows_in(contents)) }
      } by {
        replayer.nul_is_never_valid(contents)
      }

      break
    }
  }

  replay.finish()
}

type Source { hash: xxh.Xxh64, at: Size = 0, reads: Size = 0 }

fn Source.reading(self) -> Reading { Reading { digest: @hash.digest(), reads: @reads } }

// Returns none at the end of the file.
fn Source.next_chunk(edit self, file: io.File) -> List<u8>? {
  if not tasks.yield_now() { fail file.error(:canceled) }
  var chunk = List.filled(chunk_bytes, u8(0))
  size = file.read_at(@at, edit chunk)
  @reads += 1
  if size == 0 { return none }

  chunk.truncate(size)
  @at += size
  @hash.add(chunk)
  chunk
}
