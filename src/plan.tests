fn problem_in(text: Str) -> Text {
  _ = parse(text) catch e { return "{e}" }
  "accepted"
}

test "plans are read in order" {
  expect parse("specimen,steps,stop_below\nB-2,100 250,40\nA-1,300,\n")
    == [Plan { name: "B-2", steps: [100, 250], stop_below: 40 }, Plan { name: "A-1", steps: [300] }]
}

test "a spreadsheet's habits are accepted" {
  expect parse("\u{feff}Steps, Specimen\r\n 100  200 ,\" A, top \"\r\n,\r\n")
    == [Plan { name: "A, top", steps: [100, 200] }]
}

test "a file may list no specimens" { expect parse("specimen,steps\n").is_empty() }

test "the header has to name the right columns" {
  expect problem_in(each("", "specimen\nA\n", "A,100\n", "specimen,steps,stop_bellow\nA,100,5\n"))
    == "line 1: the columns have to be specimen, steps and, if you need it, stop_below"
}

test "a second stop_below can't hide the first" {
  expect problem_in("specimen,steps,stop_below,Stop_Below\nA,100,5,\n")
    == "line 1: two columns have the same name"
}

test "case is ignored in any alphabet" {
  expect problem_in("specimen,steps\nÅland,100\nB,100\nåland,200\n")
    == "line 4: åland is listed twice"
}

fn problem_in_row(row: Str) -> Text { problem_in("specimen,steps,stop_below\nA,100,\n{row}\n") }

test problem_in_row {
  "B,200 200,"     => "line 3: each step has to be hotter than the one before"
  "B,100 300 200," => "line 3: each step has to be hotter than the one before"
  "B,,"            => "line 3: there are no steps"
  "B,0 100,"       => "line 3: a step has to be whole degrees above 0, but one is 0"
  "B,99.5,"        => "line 3: a step has to be whole degrees above 0, but one is 99.5"
  "B,100,-1"       => "line 3: stop_below has to be blank, or a whole number from 0 up"
  "B,100,5%"       => "line 3: stop_below has to be blank, or a whole number from 0 up"
  " ,100,"         => "line 3: the specimen has no name"
  "a ,200,"        => "line 3: a is listed twice"
  "B,100,200,300"  => "line 3: a row has a different number of cells than the header"
  "\"B,100,"       => "line 3: a quote isn't closed"
}

test "any valid steps are read back" (steps: Steps, stop_below: Strength) {
  words = steps.map(step => "{step}").join(" ")
  expect parse("specimen,steps,stop_below\nA,{words},{stop_below}\n")
    == [Plan { name: "A", steps, stop_below }]
}
