// Commands that can't start. Each exits with 2, and heats nothing.
import server/scenarios {
  Peers, checkpoint, peer_address, read_file, run_command, set_disk_fault, set_peer, write_file,
}
import ./fake_controllers { FakeControllers }
import ./helpers {
  change_plans, command, expect_recorded_run, expect_refused, finished, kill_at, record, refusal,
  report_of, resume, show, start_until, with_plans, with_two_specimens,
}

with scenarios, Peers = FakeControllers {}

// Options and plans

test "only --show can do without the devices' addresses" {
  with_plans("a,100,", () => {
    options = each("", record)
    expect_refused("plans.csv {options}", "--oven is needed (see --help)")
    expect_refused("plans.csv --oven x {options}", "--magnetometer is needed (see --help)")
  })
}

test "no two of the three options go together" {
  with_plans("a,100,", () => {
    options = each("--record a --resume b", "--record a --show b", "--resume a --show b")
    expect_refused(
      command(options),
      "only one of --record, --resume and --show can be given (see --help)",
    )
  })
}

test "nothing is heated if a limit is 0" {
  with_two_specimens(() => {
    (option, zero) =
      each(("--max-firings", "0"), ("--oven-timeout", "0s"), ("--magnetometer-timeout", "0s"))
    result = run_command(command("{option} {zero}"))
    expect result.exit_code == 2 and result.stderr.starts_with("demag: {option}")
    expect Peers.loads.is_empty()
  })
}

test "nothing is heated if the plans are wrong" {
  with_two_specimens(() => {
    expect run_command("no-{command()}") == refusal(`"no-plans.csv": no such file or folder`)

    write_file("plans.csv", "specimen,steps\nA,200 100\n")
    expect run_command(command())
      == refusal("line 2: each step has to be hotter than the one before")

    write_file("plans.csv", "specimen,steps\nA,100\nB,100 701\n")
    expect run_command(command())
      == refusal("B has a step of 701 C, but the oven only reaches 700 C")
    expect Peers.loads.is_empty()
  })
}

test "a fraction in the plans is refused, and not rounded" {
  with_plans("a,100 200,1234.5", () => {
    expect run_command(command())
      == refusal("line 2: stop_below has to be blank, or a whole number from 0 up")

    change_plans("a,100.5 200,")
    expect run_command(command())
      == refusal("line 2: a step has to be whole degrees above 0, but one is 100.5")
    expect Peers.loads.is_empty()
  })
}

// Devices

test "nothing is heated unless both devices are ready" {
  with_two_specimens(() => {
    expect run_command("plans.csv --oven hot --magnetometer cold") == refusal("--oven isn't a URL")
    expect run_command("plans.csv --oven {peer_address("oven")} --magnetometer cold")
      == refusal("--magnetometer isn't a URL")

    arguments = command()
    device = each("oven", "magnetometer")
    set_peer(device, each(:status(503), :status(404), :down, :stall))
    result = run_command(arguments)
    expect result.exit_code == 2 and result.stderr.starts_with("demag: the {device} isn't ready: ")
    expect Peers.loads.is_empty()
  })
}

test "a run that can't start leaves no record" {
  with_plans("a,701,", () => {
    arguments = command(record)
    expect run_command(arguments).stderr.contains("the oven only reaches 700 C")

    device = each("oven", "magnetometer")
    set_peer(device, :down)
    result = run_command(arguments)
    expect result.exit_code == 2 and result.stderr.contains("the {device} isn't ready")
    expect_refused(show, `"site.rec": no such file or folder`)
  })
}

test "an oven that's too small for the unconfirmed load is refused" {
  with_plans("a,100,\nb,100,", () => {
    kill_at(record, 500ms)

    Peers.capacity = 1
    (earlier, since) = (read_file("site.rec"), checkpoint())
    expect run_command(command(resume))
      == refusal("the record's unconfirmed load has 2 specimens, but the oven only holds 1")
    expect read_file("site.rec") == earlier and since.outgoing_calls("PUT").is_empty()
  })
}

// Records

test "a record that exists is kept" {
  with_plans("a,100 200,", () => {
    write_file("site.rec", "kept\n")
    expect_refused(command(record), `"site.rec": it already exists`)
  })
}

test "nothing is heated if the record can't be created" {
  with_plans("a,100,", () => {
    result = run_command(command("--record lost/site.rec"))
    expect result.exit_code == 2 and result.stderr.contains("lost/site.rec")

    set_disk_fault(each(:full, :error, :error_after(1)))
    refused = run_command(command(record))
    expect refused.exit_code == 2 and refused.stderr.contains("site.rec")
    expect read_file("site.rec") is none and Peers.loads.is_empty()
  })
}

test "a record that's in use can't be resumed" {
  with_plans("a,100 200,", () => {
    process = start_until(record, 1500ms)
    expect_refused(command(resume), `"site.rec": another run is using it`)
    expect process.wait_for_exit(1m) == 0 and process.stdout() == report_of(finished)
  })
}

test "a file that's missing, damaged or no record at all is refused" {
  with_plans("a,100 200,", () => {
    arguments = each(command(resume), show)
    expect_refused(arguments, `"site.rec": no such file or folder`)

    expect_recorded_run(record, 0, finished)
    whole = read_file("site.rec") else panic("the run has a record")
    without_last_line = whole.trim().cut_last('\n').0 + "\n"
    for damaged in [whole.replace("200,", "300,"), without_last_line] {
      write_file("site.rec", damaged)
      expect_refused(arguments, `"site.rec": the record is damaged`)
    }

    for other in ["", report_of(finished)] {
      write_file("site.rec", other)
      expect_refused(arguments, `"site.rec": it isn't a record`)
    }
  })
}
