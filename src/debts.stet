// A trace that lands is owed a report or a warning. Linux only tells of names, so this works out
// from the order of its news when a name has passed from one trace to another.
import ./news { News }

pub data Debt {
  news: News,
  // This alone proves nothing, since a file that's swapped in is announced as leaving too.
  has_left: Bool = false,
}

// Whether this news under its name has to be of a later trace.
pub fn Debt.is_displaced_by(self, news: News) -> Bool {
  @has_left or (news is :moved_in and @news.is_announced())
}

// Returns the debt under a name after this news.
pub fn after(earlier: Debt?, news: News) -> Debt {
  debt = earlier else return Debt { news }
  if news.is_announced() or debt.has_left { Debt { news } } else { debt }
}
