// Reads a trace file, and replays it.
import io
import streams
import system
import tasks
import xxh
import ./audit { Audit }
import ./rows

// One bad row refuses the whole trace, since every later event might depend on it.
pub type Verdict = audited(Audit) | refused(reason: Text)

// The digest is of the bytes that the verdict was made from.
pub data Replayed { verdict: Verdict, digest: u64 }

pub fn replay(file: io.File) -> Replayed {
  var source = Source { hash: xxh.Xxh64.new() }
  verdict = replay_rows(edit source, file)
  Replayed { verdict, digest: source.hash.digest() }
}

fn replay_rows(edit source: Source, file: io.File) -> Verdict {
  var reader = streams.LineReader.new(system.no_limit)
  var parser = rows.Parser.new(), audit = Audit.new()
  while next_row(edit reader, edit source, file) {
    row = if reader.number == 1 { without_byte_order_mark(reader.line()) } else { reader.line() }
    event = parser.parse(row) catch problem {
      return :refused("row {reader.number}: {problem.message}")
    }

    if event is some(found) { audit.replay(found) }
  }

  :audited(audit)
}

fn without_byte_order_mark(row: [u8]) -> [u8] { row.strip_prefix("\u{feff}") else row }

fn next_row(edit reader: streams.LineReader, edit source: Source, file: io.File) -> Bool {
  reader.next(() => source.next_chunk(file)) catch streams.LineTooLong(_) {
    panic("rows have no limit")
  }
}

type Source { hash: xxh.Xxh64, at: Size = 0, has_met_nul: Bool = false }

// Stops after a chunk that has a NUL, which the parser will refuse. A file that a rig reserved and
// never filled would otherwise be read into memory as one huge row.
fn Source.next_chunk(edit self, file: io.File) -> List<u8>? {
  if @has_met_nul { return none }
  if not tasks.yield_now() { fail file.error(:canceled) }
  chunk = try file.next_at(edit @at)
  @hash.add(chunk)
  @has_met_nul = chunk.has(0)
  chunk
}
