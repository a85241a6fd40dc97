// `replay` gives no report of a trace that's still being written.
import file_details
import sim
import server/scenarios { run_command, write_file }
import ./main { with_tool }

// ## The rig

// Plays a rig on the tool's machine.
fn as_rig(step: fn() fails io.Error) {
  scenarios.main_host().run_function(() => step() catch e { panic("the rig failed: {e}") })
}

// Plays a rig that has written that much of run/t, and holds it open.
fn while_capturing(trace: Str, scene: fn()) {
  as_rig(() => {
    file = io.open_to_write("run/t")
    file.add(trace)
    scene()
    file.close()
  })
}

table Name      | path: Str {
  own           | "run/t"
  hard_link     | "hard"
  link          | "latest"
  link_to_link  | "newest"
  linked_folder | "current/t"
}

// Gives run/t its other names.
fn make_links() {
  as_rig(() => {
    file_details.make_hard_link("run/t", "hard")
    file_details.make_symlink("run/t", "latest")
    file_details.make_symlink("latest", "newest")
    file_details.make_symlink("run", "current")
  })
}

type NameLoss = removed | renamed | replaced

fn take_name(loss: NameLoss) {
  as_rig(() => match loss {
    :removed => io.remove("run/t")
    :renamed => io.rename("run/t", "run/moved")
    :replaced => io.rename("run/whole", "run/t")
  })
}

// ## Tests

test "replay gives no report of a capture that's still running" with scenarios {
  with_tool(() => {
    write_file("run/t", "")
    while_capturing(each("1 mask 3\n2 edge 3\n", "", "nonsense\n"), () => {
      running = run_command("replay run/t")
      expect running.exit_code == 2 and running.stdout == ""
      expect running.stderr.contains(`"level":"error"`)
        and running.stderr.contains("open for writing")
    })
  })
}

test "under any name, a trace gets its report only once it's closed" with scenarios {
  command = "replay {each(Name.all).path}"
  with_tool(() => {
    write_file("run/t", "")
    make_links()
    while_capturing(each("1 edge 3\n", ""), () => {
      running = run_command(command)
      expect running.exit_code == 2 and running.stdout == ""
      expect running.stderr.contains("open for writing")
    })

    finished = run_command(command)
    expect finished.exit_code == 0 and finished.stdout.contains("total: ") and finished.stderr == ""
  })
}

test "an open trace gets no report, however and whenever it loses its name" with scenarios {
  command = "replay {each(Name.own, Name.link).path}"
  loss = each(NameLoss.all)
  operation = each(1..=25)
  with_tool(() => {
    write_file("run/t", "")
    write_file("run/whole", "1 edge 3\n2 edge 3\n")
    make_links()
    while_capturing("1 edge 3\n", () => {
      (replayed, taken) =
        sim.pause_at_file_operation(operation, 1m, () => run_command(command), _ => take_name(loss))
      if operation == 25 { expect taken is none }  // So no operation was left out.
      expect (replayed.exit_code == 2 and replayed.stdout == "")
        or (loss is :replaced and replayed.stdout.contains("total: edges 2,"))
    })
  })
}

test "another user's trace is replayed as far as it goes, since Linux can't say it's open"
    with scenarios {
  with_tool(() => {
    write_file("run/t", "")
    make_links()
    while_capturing("1 edge 3\n", () => {
      scenarios.main_host().edit_disk(disk => { disk.user += 1 })
      replayed = run_command("replay {each(Name.all).path}")
      expect replayed.exit_code == 0 and replayed.stdout.contains("total: edges 1,")
    })
  })
}
