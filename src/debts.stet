// A trace that lands is owed a report or a warning, and `Debt.miss` says when it's a warning.
//
// Linux only tells of names, and a look goes by name too. So it takes the order of the news and the
// looks to work out when a name has passed from one trace to another. A subfolder that went before
// anyone could look inside is for src/subfolders.stet to warn of.
import logging
import sorted { SortedMap }
import system { FileTime, Stat }
import ./folders
import ./news { News }
import ./versions { Version }

// What's owed under one name.
pub type Debt {
  // How the watch learned of the trace. It's none if the name is only being checked on.
  owed_for: News? = none,
  // This alone proves nothing, since a file that's swapped in is announced as leaving too.
  has_left: Bool = false,
  has_folder_left: Bool = false,  // since the look that settled it
  // It took the name of a trace that had just had its look, so that look may have seen this
  // instead.
  follows_a_look: Bool = false,
  has_new_contents: Bool = false,  // as announced since the last look
}

// What a look met under a name.
pub type Finding =
  | file(stat: Stat, touched: FileTime)
  | file_changed_as_read
  | nothing
  | link  // a symbolic link on the way has taken a subfolder's place
  | not_a_file

// Anything that may show that a trace was missed.
type Clue =
  | news(News, is_after_close: Bool)
  | folder_renamed  // since the look that settled the debt
  | look(Finding, reported: Version?)

type Miss = changed | gone

// Returns the warning that the clue calls for, if any. Every such rule is here.
fn Debt.miss(self, clue: Clue) -> Miss? {
  match clue {
    // A finished trace was still waiting when the name got new contents, or another trace.
    :news(news, true) if news.is_new_contents => :changed
    :news(news, _) if @is_displaced_by(news) => :changed

    // If its own folder had left before, the look may have been in this one. A rename of this one
    // gets no other warning.
    :folder_renamed if @has_folder_left => :changed

    // If the news was of a file or contents that the last replay already read, that replay was
    // meant for an earlier trace.
    :look(:file(stat, touched), some(last))
      if last.stat == stat
        and (@follows_a_look or (@has_new_contents and last.taken_as_closed == touched)) => :changed
    :look(:file_changed_as_read, _) => :changed

    // Only a name that's being checked on after its report may be empty with no warning.
    :look(:nothing, reported) if @owed_for is not none or reported is none => :gone
    :look(:link, _) if @owed_for is not none => :gone

    // The last look met this too, in place of the trace that it was for.
    :look(:not_a_file, none) if @follows_a_look => :gone
    else => none
  }
}

// Whether this news under its name has to be of a later trace.
fn Debt.is_displaced_by(self, news: News) -> Bool {
  earlier = @owed_for else return false
  news.is_trace and (@has_left or (news is :moved_in and earlier.is_announced()))
}

// Returns true if it logged a warning.
fn Debt.warn_if_missed(self, name: Str, clue: Clue) -> Bool {
  message: LogLine = match @miss(clue) else return false {
    :changed => "a trace changed before it could be replayed"
    :gone => "a trace was gone before it could be replayed"
  }

  logging.warn(message, [("trace", "{name}")])
  true
}

pub fn Debt.new() -> Debt { Debt {} }

// `is_after_close` is true if the file had been closed or moved in, and was waiting for its look.
pub fn Debt.note_news(edit self, name: Str, news: News, is_after_close: Bool, settled: Settled) {
  _ = @warn_if_missed(name, :news(news, is_after_close))
  if news.is_new_contents { @has_new_contents = true }
  if news.is_trace { @take_on(name, news, settled) }
}

// Takes on a debt whose trace has this name now, since its subfolder was renamed.
pub fn Debt.inherit(edit self, name: Str, owed_for: News, settled: Settled) {
  _ = @warn_if_missed(name, :news(owed_for, is_after_close: false))
  @take_on(name, owed_for, settled)
}

fn Debt.take_on(edit self, name: Str, news: News, settled: Settled) {
  if settled.looks.get(name) is some(look) and look.debt.is_displaced_by(news) {
    @follows_a_look = true
  }

  // A listing says less than what's known already, unless that trace has left.
  if @owed_for is none or @has_left or news.is_announced() {
    @owed_for = news
    @has_left = false
  }
}

pub fn Debt.note_leaving(edit self) { @has_left = @owed_for is not none }

// If the trace went to a new path with its subfolder, returns what to `inherit` there.
pub fn Debt.note_folder_leaving(edit self, is_renamed: Bool) -> News? {
  // NewSubfolders answers for a folder that leaves so soon after its listing.
  if @has_left or @owed_for is some(:listed_with_folder) { return none }
  if is_renamed { return @owed_for.take() }

  @note_leaving()
  none
}

// Notes that any news from before the trace's listing has been read by now.
pub fn Debt.note_caught_up(edit self) {
  if @owed_for is some(:listed_with_folder) { @owed_for = News.listed }
}

// `reported` is the version that last had a report under that name.
pub fn Debt.note_look(edit self, name: Str, finding: Finding, reported: Version?) {
  _ = @warn_if_missed(name, :look(finding, reported))
  match finding {
    :file(_, _) => {
      @follows_a_look = false
      @has_new_contents = false
    }
    :nothing | :link => {
      @owed_for = none
      @has_left = false
    }
    :file_changed_as_read | :not_a_file => {}
  }
}

data SettlingLook { debt: Debt, reads_before: Size }

// The debts that looks have just settled. The changes that were in the queue at a look may yet show
// that it met a later trace.
pub type Settled { looks: SortedMap<Text, SettlingLook> = SortedMap.new() }

pub fn Settled.new() -> Settled { Settled {} }

pub fn Settled.is_empty(self) -> Bool { @looks.is_empty() }

// `reads_before` is how many reads of the queue came before the look.
pub fn Settled.add(edit self, name: Str, debt: Debt, reads_before: Size) {
  if debt.owed_for is not none { _ = @looks.put(name, SettlingLook { debt, reads_before }) }
}

// Forgets the looks that came after no more than that many reads.
pub fn Settled.confirm(edit self, reads: Size) {
  @looks.retain((_, look) => look.reads_before > reads)
}

pub fn Settled.note_leaving(edit self, name: Str) {
  if edit @looks.get(name) is some(look) { look.debt.note_leaving() }
}

pub fn Settled.note_folder_leaving(edit self, path: Str, is_renamed: Bool) {
  for name in folders.below(@looks, path) {
    edit debt = (@looks.get(name) else panic("it was just listed")).debt
    was_missed = is_renamed and debt.warn_if_missed(name, :folder_renamed)
    debt.has_left = true
    debt.has_folder_left = true
    if was_missed { _ = @looks.remove(name) }
  }
}
