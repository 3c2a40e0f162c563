// These tests run the real main on a simulated machine. This file has the options and bad input,
// and the helpers for the other subjects, which each have a file in end_to_end/.
import server/scenarios { CommandResult, run_command, write_file }

with scenarios

// A pit in the middle of a plateau, which the eruption fills to a depth of 7 m.
pub const pit = "50 50 50\n50 0 50\n50 50 50\n"
pub const pit_plan = `
  {
    "cell_meters": 10,
    "vents": [{"name": "The Pit", "x": 1, "y": 1}],
    "eruptions": [{"cubic_meters": 700}],
    "villages": [{"name": "Rim", "x": 0, "y": 1}, {"name": "Folly", "x": 1, "y": 1}]
  }
  `

pub fn with_tool(scene: fn()) {
  scenarios.run(
    main,
    autostart: false,
    files: [("pit", pit), ("plan", pit_plan), ("tiny", "1"), ("ragged", "1 2\n3")],
    scene,
  )
}

// Maps this ground and plan, on a machine of its own.
pub fn map_of(ground: Str, plan_text: Str, trials: Int) -> CommandResult {
  var outcome = CommandResult {}
  with_tool(() => {
    write_file("heights.txt", ground)
    write_file("plan.json", plan_text)
    outcome = run_command("map --heights heights.txt --plan plan.json --trials {trials}")
  })

  outcome
}

// A run that prints just these lines, and succeeds.
pub fn printed(lines: Str) -> CommandResult { CommandResult { stdout: "{lines}\n" } }

pub fn refusal(message: Str) -> CommandResult {
  CommandResult { exit_code: 2, stderr: "lava: {message}\n" }
}

pub fn burials_of(village: Str, output: Str) -> Int {
  row = output.lines().first_where(line => line.contains(" {village} ")) else panic("no row")
  row.words().list()[2].replace(",", "").to_int() else panic("the third column is a count")
}

test "the table ranks the villages, and accounts for the lava" {
  expect map_of(pit, pit_plan, 3) == printed("""
    Rank  Village  Buried  Share  Mean depth  Mostly from
       1  Folly         3   100%       7.0 m  The Pit
       2  Rim           0     0%           -  -

    Erupted in 3 trials  2,100.000 m³
    Hardened on the map  2,100.000 m³
    Left the map's edge      0.000 m³
    """)
}

test "a map of one cell keeps its lobe, and counts the rest to the liter" {
  plan = `
    {
      "cell_meters": 10,
      "lobe_meters": 3,
      "vents": [{"name": "Maw", "x": 0, "y": 0}],
      "eruptions": [{"cubic_meters": 1234.567}]
    }
    `
  expect map_of("7\n", plan, 1) == printed("""
    Erupted in 1 trial   1,234.567 m³
    Hardened on the map    300.000 m³
    Left the map's edge    934.567 m³
    """)
}

test "a spreadsheet's rows are read, and vents that share a name count as one" {
  ground = "\u{feff}100,100,100\r\n100, 0.5, 100\r\n\r\n100,100,100\r\n"
  plan = `
    {
      "cell_meters": 10,
      "vents": [
        {"name": "Summit", "x": 1, "y": 1, "weight": 3},
        {"name": "Rift", "x": 1, "y": 1, "weight": 2},
        {"name": "Rift", "x": 1, "y": 1, "weight": 2},
        {"name": "Rift", "x": 1, "y": 1, "weight": 2}
      ],
      "eruptions": [{"cubic_meters": 750}],
      "villages": [{"name": "Rim", "x": 0, "y": 1}, {"name": "Pit", "x": 1, "y": 1}]
    }
    `
  expect map_of(ground, plan, 1000) == printed("""
    Rank  Village  Buried  Share  Mean depth  Mostly from
       1  Pit       1,000   100%       7.5 m  Rift
       2  Rim           0     0%           -  -

    Erupted in 1,000 trials  750,000.000 m³
    Hardened on the map      750,000.000 m³
    Left the map's edge            0.000 m³
    """)
}

test "bad input is refused, with the file and the reason" {
  with_tool(() => {
    expect run_command("map --heights x --plan plan") == refusal("x: no such file or folder")
    expect run_command("map --heights ragged --plan plan")
      == refusal("ragged: line 2: expected 2 heights as in the first row, but found 1")
    expect run_command("map --heights tiny --plan plan")
      == refusal(`plan: "The Pit" at x 1, y 1 is off the map, where x is 0 to 0 and y is 0 to 0`)
    expect run_command("map --heights pit --plan pit").exit_code == 2
    expect run_command("map --heights pit --plan plan -n 0").stderr.contains("at least 1")
  })
}

test "a height that's marked as missing isn't mapped as a hole" {
  with_tool(() => {
    write_file("gap", "50 50 50\n50 0 -9999\n50 50 50\n")
    result = run_command("map --heights gap --plan plan -n 3")
    expect result.exit_code == 2 and result.stdout == ""
    expect result.stderr.starts_with("lava: gap: line 2, value 3: ")
  })
}

test "the ground comes from just one place, and a file of heights needs a plan" {
  with_tool(() => {
    for options in ["", "--heights pit", "--plan plan", "--volcano 1 --heights pit --plan plan"] {
      expect run_command("map {options}")
        == refusal("give either --volcano, or --heights and --plan")
    }
  })
}
