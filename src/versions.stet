// What's remembered of a trace that has had its report.
import system { FileTime, Stat }
import ./traces { Reading }

// A rewrite within one tick of the disk's clock can leave the Stat as it was, so it takes the
// digest too to tell a new trace from a second announcement of the old one.
pub data Version {
  stat: Stat,
  reading: Reading,
  // Linux's ctime, which `cp -p` can't put back. It also moves for a chmod or a new link, so it
  // only says that the file is worth reading again. It's none if its tick hadn't passed yet.
  touched: FileTime?,
  // The ctime at its replay, if that was for a close or a move in.
  taken_as_closed: FileTime? = none,
}
