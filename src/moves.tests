// The ways in which a rig can bring a trace or take it away, for the tests of the watch.
import io
import ./folders
import ./rigs { edges, land, link, make_folder, must, remove, remove_tree, rename, write }

// The ways in which a trace can get its name.
pub table Coming     | brings_folder: Bool {
  closed             | false
  moved_in           | false
  linked             | false
  in_new_folder      | true
  in_folder_moved_in | true
  in_renamed_draft   | true  // its folder had a temporary name
}

// The ways in which it can lose it. A plain one takes it, or its own folder, straight out of sight.
pub table Going              | takes_folder: Bool | is_plain: Bool {
  removed                    | false              | true
  moved_out                  | false              | true
  folder_removed             | true               | true
  folder_moved_out           | true               | true
  folder_hidden              | true               | true
  folder_renamed             | true               | false
  folder_renamed_and_removed | true               | false
  parent_moved_out           | true               | false
}

pub type ComingInFolder = Coming where it.brings_folder

pub type GoingWithFolder = Going where it.takes_folder

pub type PlainGoing = Going where it.is_plain

pub fn plain_goings() -> List<Going> { Going.all.filter(going => going.is_plain) }

// Lands run/t, with `number` edges to tell it from the others. A new folder replaces any old one.
pub fn come(how: Coming, number: Int) {
  must(() => {
    if how.brings_folder and io.exists("in/run") { rename("in/run", "replaced{number}") }
    if not how.brings_folder { make_folder("run") }
    match how {
      :closed => land("run/t", edges(number))
      :moved_in => {
        io.save("staged", edges(number), durable: false)
        rename("staged", "in/run/t")
      }
      :linked => {
        remove("in/run/t")
        link("run/t", edges(number))
      }
      :in_new_folder | :in_folder_moved_in | :in_renamed_draft =>
        bring_folder(how, "run", draft => write("{draft}/t", edges(number)))
    }
  })
}

// `fill` gets the whole path that the subfolder has at first.
pub fn bring_folder(how: ComingInFolder, folder: Str, fill: fn(Str)) {
  path = "in/{folder}"
  draft = match how {
    :in_folder_moved_in => "staged"
    :in_renamed_draft => "in/staged.tmp"
    else => copy path
  }

  must(() => io.Folder.open_to_edit(".").make_folders(draft, durable: false))
  fill(draft)
  if draft != path { rename(draft, path) }
}

// Takes away the trace t in that subfolder, or the whole subfolder. `number` goes in any new name.
pub fn go(how: Going, number: Int, folder: Str = "run") {
  path = "in/{folder}"
  parent = folders.parent_of(folder)
  match how {
    :removed => remove("{path}/t")
    :moved_out => rename("{path}/t", "archived{number}")
    :folder_removed => remove_tree(path)
    :parent_moved_out if not parent.is_empty() => {
      rename("in/{parent}", "archived{number}")
      make_folder(parent)
    }
    :folder_moved_out | :parent_moved_out => rename(path, "archived{number}")
    :folder_hidden => rename(path, "in/.archived{number}")
    :folder_renamed => rename(path, "in/done{number}")
    :folder_renamed_and_removed => {
      rename(path, "in/done{number}")
      remove_tree("in/done{number}")
    }
  }
}
