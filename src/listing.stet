// Lists the whole capture folder, at the start and whenever changes to it were lost.
import io
import ./inbox { Inbox }
import ./landing
import ./news { News }
import ./unreadable { Unreadable }

// Returns the subfolders that had to be left out.
pub fn note_whole_folder(edit inbox: Inbox, top: Path) -> Unreadable {
  var left_out = Unreadable.new()
  entries = io.Folder.open_to_read(top).walk(
    enter: path => not landing.is_temporary(path),
    on_failure: (path, _) => left_out.log_and_add(path),
  )

  now = Clock.monotonic()
  for entry in entries {
    if entry.stat.kind is :folder or landing.is_temporary(entry.name) { continue }
    news: News = if inbox.was_reported(entry.name, entry.stat) { :listed_again } else { :listed }
    inbox.note(entry.name, news, now)
  }

  inbox.doubt("", now)
  left_out
}
