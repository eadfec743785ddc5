// Runs whose record is removed, moved or overwritten, or can't be written.
import server/scenarios {
  HostProcess, Peers, power_loss, read_file, remove_file, run_command, set_disk_fault, wait,
  write_file,
}
import ./fake_controllers { FakeControllers }
import ./helpers {
  command, completed, expect_recorded_run, expect_shown, finished, kill_at, measured, not_heated,
  record, report_of, resume, show, start_until, with_plans,
}
import ./shell { shell }

with scenarios, Peers = FakeControllers {}

fn expect_record_lost(process: HostProcess, rows: [Text]) {
  expect process.wait_for_exit(1m) == 3 and process.stdout() == report_of(rows)
  expect process.stderr().contains("don't resume an older copy")
}

// What a technician may type during a run. Only the harmless ones leave site.rec as it was.
table Chore      | typed: Str                                | is_harmless: Bool {
  copy_out       | "cp site.rec copy"                        | true
  link           | "ln site.rec backup"                      | true
  copy_back      | "cp copy site.rec"                        | false
  copy_to_link   | "cp copy backup"                          | false
  move_in        | "mv copy site.rec"                        | false
  save_in_editor | "cp site.rec draft; mv -b draft site.rec" | false
  move_away      | "mv site.rec moved"                       | false
  move_back      | "mv moved site.rec"                       | false
  remove         | "rm site.rec"                             | false
  empty          | ": > site.rec"                            | false
  add_line       | "echo >> site.rec"                        | false
}

type Chores = List<Chore?> where it.size <= 8

test "no load starts once the record has been removed or replaced" {
  with_plans("a,100 200,", () => {
    process = start_until(record, 500ms)
    earlier = read_file("site.rec") else panic("the run has a record")
    remove_file("site.rec")
    if each(false, true) { write_file("site.rec", earlier) }
    expect process.wait_for_exit(1m) == 3
    expect process.stdout() == report_of(not_heated)
  })
}

test "a record is lost if it's swapped for a copy or emptied, even while the file has a name" {
  with_plans("a,100 200 300,", () => {
    process = start_until(record, 500ms)
    shell(
      each(
        "cp site.rec copy; mv -b copy site.rec",
        "mv site.rec old; cp old site.rec",
        "ln site.rec backup; cp site.rec copy; mv copy site.rec",
        ": > site.rec",
      )
    )
    expect_record_lost(process, not_heated)
    expect Peers.loads.size == 1
  })
}

test "a record that's moved away is lost to its run, and can be resumed where it is" {
  with_plans("a,100 200 300,", () => {
    process = start_until(record, 500ms)
    shell("mv site.rec moved")
    expect_record_lost(process, not_heated)
    expect Peers.loads.size == 1

    resumed = run_command(command("--resume moved"))
    expect resumed.exit_code == 0 and resumed.stdout == report_of(completed("a", [100, 200, 300]))
    expect Peers.loads.size == 3
  })
}

test "a record that's overwritten with a copy from an earlier load is lost" {
  with_plans("a,100 200 300,", () => {
    process = start_until(record, 500ms)
    shell("cp site.rec copy")
    wait(2s)
    shell("cp copy site.rec")
    expect_record_lost(process, [measured, "a,200,1,3,4,0,5,measured", "a,300,0,,,,,not heated"])
    expect Peers.loads.size == 2
  })
}

test "a record that's overwritten with a copy from one reading earlier is lost" {
  with_plans("a,100 200,\nb,100 200,", () => {
    process = start_until(record, 1500ms)
    shell("cp site.rec copy")
    wait(1s)
    shell("cp copy site.rec")
    expect_record_lost(process, not_heated + ["b,100,1,3,4,0,5,measured", "b,200,0,,,,,not heated"])
    expect Peers.loads.size == 1
  })
}

test "a record is lost if only its first line is put back to an earlier one" {
  with_plans("a,100 200 300,", () => {
    process = start_until(record, 500ms)
    shell("head -1 site.rec > header")
    wait(2s)
    size = read_file("site.rec")?.size
    shell("cat header 1<> site.rec")
    expect read_file("site.rec")?.size == size

    expect_record_lost(process, [measured, "a,200,1,3,4,0,5,measured", "a,300,0,,,,,not heated"])
    expect Peers.loads.size == 2
  })
}

test "the exit code is 3 if the record is replaced during the last load" {
  with_plans("a,100 200 300,", () => {
    process = start_until(record, 4500ms)
    shell("cp site.rec copy; mv -b copy site.rec")
    expect_record_lost(process, completed("a", [100, 200, 300]))
  })
}

test "copying a record or linking to it does no harm" {
  with_plans("a,100 200 300,", () => {
    process = start_until(record, 500ms + 1s * each(0..6))
    shell("ln site.rec backup; cp site.rec copy")
    expect process.wait_for_exit(1m) == 0
    expect process.stdout() == report_of(completed("a", [100, 200, 300]))
  })
}

// The run takes a step each second, for nine seconds, and each chore comes between two of those.
test "whatever is done to the record, heat is only given that the file at its name knows of" (
  chores: Chores,
) {
  with_plans("a,100 200 300,\nb,100 200 300,", () => {
    process = start_until(record, 500ms)
    for second in 0..9 {
      if chores.get(second) is some(some(chore)) { shell(chore.typed) }

      earlier_loads = Peers.loads.size
      wait(1s)
      for id in Peers.loads.keys()[earlier_loads..] {
        expect read_file("site.rec")?.contains(id) == true and run_command(show).exit_code == 1
      }
    }

    if process.wait_for_exit(1m) == 0 {
      expect run_command(show).stdout == process.stdout()
    } else {
      expect process.exit_code() == 3 and process.stderr().contains("don't resume an older copy")
      expect chores.any(chore => chore?.is_harmless == false)
    }
  })
}

test "the exit code is 3 if only the record's end is lost" {
  with_plans("a,100 200,", () => {
    process = start_until(record, 3500ms)
    set_disk_fault(:full)
    expect process.wait_for_exit(1m) == 3 and process.stdout() == report_of(finished)
    expect process.stderr().contains(`demag: the record is incomplete: "site.rec": `)
  })
}

test "a record that failed can be resumed once the disk is well" {
  with_plans("a,100 200,", () => {
    process = start_until(record, 500ms)
    set_disk_fault(each(:full, :error, :error_after(1)))
    expect process.wait_for_exit(1m) == 3 and Peers.loads.size == 1
    expect process.stdout() == report_of(not_heated)

    set_disk_fault(:ok)
    expect_recorded_run(resume, 0, finished)
    power_loss()
    expect_shown(0, finished)
    expect Peers.loads.size == 2
  })
}

test "resuming on a full disk starts no load, and loses no reading" {
  with_plans("a,100,\nb,100,", () => {
    kill_at(record, 2500ms)

    set_disk_fault(:full)
    expect run_command(command(resume)).exit_code == 3
    expect_shown(1, [
      "a,100,1,3,4,0,5,complete",
      "b,100,1,,,,,held: the run stopped before it was measured",
    ])
  })
}
