// Records that earlier releases wrote. Every later release has to show and resume them.
import server/scenarios { Peers, run_command, set_peer, write_file }
import ./fake_controllers { FakeControllers }
import ./helpers {
  change_plans, command, completed, expect_plans_refused, expect_recorded_run, expect_refused,
  expect_shown, four_plans, measured, not_heated, resume, show, unconfirmed_pair, unheated_pair,
  unmeasured_pair, with_plans,
}

with scenarios, Peers = FakeControllers {}

// These were written before steps could be added.
const finished_record = [
  `demag record 1 000000000000039f 8664b41d`,
  `9ee422f0 {"max_firings":3,"plans":[{"name":"basalt-1","steps":[500,580],"stop_below":0},{"name":"basalt-2","steps":[500,580],"stop_below":10},{"name":"basalt-3","steps":[500,580],"stop_below":0}]}`,
  `679cb02d {"load":{"job":"4980e258-e02b-4a0b-a9f9-83ee0856a521","celsius":500,"specimens":["basalt-1","basalt-2","basalt-3"]}}`,
  `5cd3e37a {"outcome":"zero_field"}`,
  `66f6eff6 {"reading":{"specimen":"basalt-1","moment":{"x":300,"y":400,"z":0}}}`,
  `49719436 {"reading":{"specimen":"basalt-2","moment":{"x":3,"y":4,"z":0}}}`,
  `39c504fb {"reading":{"specimen":"basalt-3","moment":{"x":30,"y":40,"z":0}}}`,
  `b59e83d5 {"load":{"job":"4980e258-e02b-4a0b-a9f9-83ee0856a522","celsius":580,"specimens":["basalt-1","basalt-3"]}}`,
  `5656e8f6 {"outcome":"zero_field"}`,
  `30b3712a {"reading":{"specimen":"basalt-1","moment":{"x":120,"y":160,"z":0}}}`,
  `8664b41d {"reading":{"specimen":"basalt-3","moment":{"x":6,"y":8,"z":0}}}`,
  "",
].join("\n")

const begun_record = [
  `demag record 1 0000000000000198 517c3bc1`,
  `25de0499 {"max_firings":3,"plans":[{"name":"basalt-1","steps":[400,500,600],"stop_below":0},{"name":"basalt-2","steps":[400,500,600],"stop_below":0}]}`,
  `f8bcb3ce {"load":{"job":"4980e258-e02b-4a0b-a9f9-83ee0856a521","celsius":400,"specimens":["basalt-1"]}}`,
  `5a461068 {"outcome":"zero_field"}`,
  `517c3bc1 {"reading":{"specimen":"basalt-1","moment":{"x":300,"y":400,"z":0}}}`,
  "",
].join("\n")

const troubled_record = [
  `demag record 1 00000000000001ef ed740f86`,
  `4dbb44fa {"max_firings":3,"plans":[{"name":"basalt-1","steps":[100,200],"stop_below":0},{"name":"basalt-2","steps":[100,200],"stop_below":0}]}`,
  `f089c8f4 {"load":{"job":"4980e258-e02b-4a0b-a9f9-83ee0856a521","celsius":100,"specimens":["basalt-1"]}}`,
  `efdfae55 {"outcome":"zero_field"}`,
  `66ceb81d {"unreadable":"basalt-1"}`,
  `6824de80 {"load":{"job":"4980e258-e02b-4a0b-a9f9-83ee0856a522","celsius":100,"specimens":["basalt-2"]}}`,
  `ed740f86 {"outcome":"overheated"}`,
  "",
].join("\n")

// These are what runs leave when they stop before a load that the oven hasn't taken.
const stopped_record = [
  `demag record 1 0000000000000184 3343db8b`,
  `ba3c985f {"max_firings":3,"plans":[{"name":"a","steps":[100,200],"stop_below":0}]}`,
  `1419fc89 {"load":{"job":"j1","celsius":100,"specimens":["a"]}}`,
  `d422c399 {"outcome":"zero_field"}`,
  `a97f6d41 {"reading":{"specimen":"a","moment":{"x":3,"y":4,"z":0}}}`,
  `fa77ef7e {"load":{"job":"j2","celsius":200,"specimens":["a"]}}`,
  `3343db8b {"outcome":"never_started"}`,
  "",
].join("\n")

const given_up_record = [
  `demag record 1 00000000000001d3 2e833700`,
  `471080ce {"max_firings":3,"plans":[{"name":"a","steps":[100,200],"stop_below":0},{"name":"b","steps":[100,200],"stop_below":0},{"name":"c","steps":[100,200],"stop_below":0},{"name":"d","steps":[100,200],"stop_below":0}]}`,
  `00ed4120 {"load":{"job":"j1","celsius":100,"specimens":["a","b"]}}`,
  `06871e18 {"outcome":"zero_field"}`,
  `8ffe4bf4 {"load":{"job":"j2","celsius":100,"specimens":["c","d"]}}`,
  `2e833700 {"outcome":"never_started"}`,
  "",
].join("\n")

const twice_stopped_record = [
  `demag record 1 00000000000001c1 f69a3902`,
  `471080ce {"max_firings":3,"plans":[{"name":"a","steps":[100,200],"stop_below":0},{"name":"b","steps":[100,200],"stop_below":0},{"name":"c","steps":[100,200],"stop_below":0},{"name":"d","steps":[100,200],"stop_below":0}]}`,
  `00ed4120 {"load":{"job":"j1","celsius":100,"specimens":["a","b"]}}`,
  `06871e18 {"outcome":"zero_field"}`,
  `8ffe4bf4 {"load":{"job":"j2","celsius":100,"specimens":["c","d"]}}`,
  `f69a3902 "resumed"`,
  "",
].join("\n")

fn with_record(text: Str, rows: Str, story: fn()) {
  with_plans(rows, () => {
    write_file("site.rec", text)
    story()
  })
}

test "an old record is shown with steps added at the end" {
  with_record(
    finished_record,
    "basalt-1,500 580 620 650 680,\nbasalt-2,500 580,10\nbasalt-3,500 580,",
    () => {
      expect_shown(1, [
        "basalt-1,500,1,300,400,0,500,measured",
        "basalt-1,580,1,120,160,0,200,measured",
        "basalt-1,620,0,,,,,not heated",
        "basalt-2,500,1,3,4,0,5,demagnetized",
        "basalt-3,500,1,30,40,0,50,measured",
        "basalt-3,580,1,6,8,0,10,complete",
      ])
    },
  )
}

test "an old record is still finished if only a demagnetized specimen gains a step" {
  with_record(
    finished_record,
    "basalt-1,500 580,\nbasalt-2,500 580 620,10\nbasalt-3,500 580,",
    () => {
      expect_shown(0, [
        "basalt-1,500,1,300,400,0,500,measured",
        "basalt-1,580,1,120,160,0,200,complete",
        "basalt-2,500,1,3,4,0,5,demagnetized",
        "basalt-3,500,1,30,40,0,50,measured",
        "basalt-3,580,1,6,8,0,10,complete",
      ])
    },
  )
}

test "an old record is shown with steps added before those that are due" {
  with_record(begun_record, "basalt-1,400 450 500 550 600,\nbasalt-2,400 500 550 600,", () => {
    expect_shown(1, [
      "basalt-1,400,1,300,400,0,500,measured",
      "basalt-1,450,0,,,,,not heated",
      "basalt-2,400,0,,,,,not heated",
    ])
  })
}

test "an old record's held and voided specimens are shown as they were" {
  with_record(troubled_record, "basalt-1,100 200 300,\nbasalt-2,100 200 300,", () => {
    expect_shown(1, [
      "basalt-1,100,1,,,,,held: the magnetometer couldn't read it",
      "basalt-2,100,1,,,,,voided: the oven overheated",
    ])
  })
}

test "an old record is left as it was if the oven is down, and takes added steps once it's up" {
  with_record(
    finished_record,
    "basalt-1,500 580 620 650 680,\nbasalt-2,500 580,10\nbasalt-3,500 580,",
    () => {
      arguments = command(resume)
      set_peer("oven", :down)
      refused = run_command(arguments)
      expect (refused.exit_code, refused.stdout) == (2, "")
      expect refused.stderr.contains("oven isn't ready")

      others: List<Text> = [
        "basalt-2,500,1,3,4,0,5,demagnetized",
        "basalt-3,500,1,30,40,0,50,measured",
        "basalt-3,580,1,6,8,0,10,complete",
      ]
      first: List<Text> = ["basalt-1,500,1,300,400,0,500,measured"]
      change_plans("basalt-1,500 580,\nbasalt-2,500 580,10\nbasalt-3,500 580,")
      expect_shown(0, first + ["basalt-1,580,1,120,160,0,200,complete"] + others)

      set_peer("oven", :ok)
      change_plans("basalt-1,500 580 620 650 680,\nbasalt-2,500 580,10\nbasalt-3,500 580,")
      gained = ["basalt-1,580,1,120,160,0,200,measured"] + completed("basalt-1", [620, 650, 680])
      expect_recorded_run(resume, 0, first + gained + others)
    },
  )
}

test "an altered step or limit is refused by name, after a specimen that only gained steps" {
  (text, rows) = each(
    (begun_record, "basalt-1,400 500 600 650,\nbasalt-2,400 550 600 650,"),
    (finished_record, "basalt-1,500 580 620 650 680,\nbasalt-2,500 580 620,4\nbasalt-3,500 580,"),
  )
  with_record(text, rows, () => {
    expect_plans_refused(rows, "the plan for basalt-2 differs from the record's")
  })
}

test "a load that never started leaves its step unheated, and room for a cooler one" {
  with_record(stopped_record, "a,100 200,", () => {
    expect_shown(1, not_heated)
    change_plans("a,100 150 200,")
    expect_shown(1, [measured, "a,150,0,,,,,not heated"])
  })
}

test "a waiting load is shown as never started, unless an earlier run left it unconfirmed" {
  with_record(given_up_record, four_plans, () => {
    expect_shown(1, unmeasured_pair + unheated_pair)
    write_file("site.rec", twice_stopped_record)
    expect_shown(1, unmeasured_pair + unconfirmed_pair)
  })
}

test "an old record's stray fields void a specimen only on its last firing" {
  text = [
    `demag record 1 0000000000000240 03db310c`,
    `bbadf940 {"max_firings":2,"plans":[{"name":"a","steps":[100,200],"stop_below":0},{"name":"b","steps":[100],"stop_below":0},{"name":"c","steps":[100],"stop_below":0}]}`,
    `a34b902c {"load":{"job":"j1","celsius":100,"specimens":["a","b"]}}`,
    `d2626151 {"outcome":"stray_field"}`,
    `49c08b7c {"load":{"job":"j2","celsius":100,"specimens":["a"]}}`,
    `33d606f4 {"outcome":"zero_field"}`,
    `6357abc4 {"reading":{"specimen":"a","moment":{"x":3,"y":4,"z":0}}}`,
    `8a54fdf4 {"load":{"job":"j3","celsius":100,"specimens":["b","c"]}}`,
    `03db310c {"outcome":"stray_field"}`,
    "",
  ].join("\n")
  with_record(text, "a,100 200,\nb,100,\nc,100,", () => {
    expect_shown(1, [
      "a,100,2,3,4,0,5,measured",
      "a,200,0,,,,,not heated",
      "b,100,2,,,,,voided: it cooled in a stray field",
      "c,100,1,,,,,held: it cooled in a stray field",
    ])
  })
}

test "an old record keeps the whole lines that weren't synced, and drops a torn one" {
  text = [
    `demag record 1 00000000000000ed 30ecbc0a`,
    `5b2f1925 {"max_firings":3,"plans":[{"name":"a","steps":[100,200],"stop_below":0},{"name":"b","steps":[100,200],"stop_below":0}]}`,
    `30ecbc0a {"load":{"job":"j1","celsius":100,"specimens":["a","b"]}}`,
    `ae3ceac2 {"outcome":"zero_field"}`,
    `7e58041a {"reading":{"specimen":"a","moment":{"x":3,"y":4,"z":0}}}`,
    `4daf7d37 {"reading":{"specimen":"b","moment":{"x":6,"y"`,
  ].join("\n")
  with_record(text, "a,100 200,\nb,100 200,", () => {
    expect_shown(1, [
      "a,100,1,3,4,0,5,measured",
      "a,200,0,,,,,not heated",
      "b,100,1,,,,,held: the run stopped before it was measured",
    ])
  })
}

test "an old record is damaged if a line that was synced has changed" {
  text = [
    `demag record 1 0000000000000195 4daf7d37`,
    `5b2f1925 {"max_firings":3,"plans":[{"name":"a","steps":[100,200],"stop_below":0},{"name":"b","steps":[100,200],"stop_below":0}]}`,
    `30ecbc0a {"load":{"job":"j1","celsius":100,"specimens":["a","b"]}}`,
    `ae3ceac2 {"outcome":"zero_field"}`,
    `7e58041a {"reading":{"specimen":"a","moment":{"x":3,"y":4,"z":0}}}`,
    `4daf7d37 {"reading":{"specimen":"b","moment":{"x":7,"y":8,"z":0}}}`,
    "",
  ].join("\n")
  with_record(text, "a,100 200,\nb,100 200,", () => {
    expect_refused(show, `"site.rec": the record is damaged`)
  })
}

test "an old record refuses a cooler step while the reading that would allow it isn't synced" {
  text = [
    `demag record 1 00000000000000bc 1c57851b`,
    `d6e89ef4 {"max_firings":3,"plans":[{"name":"a","steps":[200,300],"stop_below":10}]}`,
    `1c57851b {"load":{"job":"j1","celsius":200,"specimens":["a"]}}`,
    `8652e9e6 {"outcome":"zero_field"}`,
    `d188e8eb {"reading":{"specimen":"a","moment":{"x":3,"y":4,"z":0}}}`,
    "",
  ].join("\n")
  with_record(text, "a,100 200 300,10", () => {
    expect_refused(
      show,
      `"site.rec": a step added for a has to be above 200 C, since it may have had that much heat`,
    )
  })
}

test "an old record is shown with the steps that one of its runs added" {
  text = [
    `demag record 1 0000000000000217 9e10b32e`,
    `95761693 {"max_firings":3,"plans":[{"name":"a","steps":[100],"stop_below":0}]}`,
    `6d39b428 {"load":{"job":"j1","celsius":100,"specimens":["a"]}}`,
    `f9619556 {"outcome":"zero_field"}`,
    `aaaebab7 {"reading":{"specimen":"a","moment":{"x":3,"y":4,"z":0}}}`,
    `56f06f26 "resumed"`,
    `fbe8860b {"plans":[{"name":"a","steps":[100,200],"stop_below":0}]}`,
    `f8d53c1c {"load":{"job":"j2","celsius":200,"specimens":["a"]}}`,
    `065db6a9 {"outcome":"zero_field"}`,
    `9e10b32e {"reading":{"specimen":"a","moment":{"x":0,"y":0,"z":-2}}}`,
    "",
  ].join("\n")
  with_record(text, "a,100 200,", () => {
    expect_shown(0, ["a,100,1,3,4,0,5,measured", "a,200,1,0,0,-2,2,complete"])
  })
}

test "an old record is shown with plans as a spreadsheet saves them" {
  text = [
    `demag record 1 00000000000001c4 73ac02a8`,
    `0be78660 {"max_firings":3,"plans":[{"name":"site 7, core 1","steps":[100,200],"stop_below":50},{"name":"b","steps":[100,200],"stop_below":50}]}`,
    `a801e150 {"load":{"job":"j1","celsius":100,"specimens":["site 7, core 1","b"]}}`,
    `c0c0afd4 {"outcome":"zero_field"}`,
    `82f07974 {"reading":{"specimen":"site 7, core 1","moment":{"x":30,"y":-40,"z":0}}}`,
    `73ac02a8 {"reading":{"specimen":"b","moment":{"x":30,"y":-39,"z":8}}}`,
    "",
  ].join("\n")
  with_record(text, "", () => {
    write_file(
      "plans.csv",
      "Steps, Specimen ,stop_below\r\n100 200,\"site 7, core 1\",50\r\n,,\r\n100 200,b,50\r\n",
    )
    expect_shown(1, [
      `"site 7, core 1",100,1,30,-40,0,50,measured`,
      `"site 7, core 1",200,0,,,,,not heated`,
      "b,100,1,30,-39,8,49,demagnetized",
    ])
  })
}
