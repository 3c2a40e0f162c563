// Where the map is saved, and what happens if it can't be. test/saving.sh tries a real disk.
import server/scenarios { CommandResult, check_all_or_nothing, read_file, run_command }
import ../main { pit, pit_plan, refusal, with_tool }

with scenarios

test "the map is saved, but never over an input" {
  with_tool(() => {
    map = "map --heights pit --plan plan -n 3 -o"
    expect run_command("{map} map.svg").stdout.starts_with("Rank")
    expect read_file("map.svg") is some(svg)
      and svg.starts_with("<svg")
      and svg.ends_with("</svg>\n")

    expect run_command("{map} pit") == refusal("--out would overwrite pit")
    expect run_command("{map} ./plan") == refusal("--out would overwrite plan")
    expect read_file("pit") == pit and read_file("plan") == pit_plan
    expect run_command("{map} nowhere/map.svg").exit_code == 1
  })
}

test "a missing folder is reported without waiting for the trials" {
  with_tool(() => {
    expect run_command("map --heights pit --plan plan -n 1000000000 -o nope/map.svg")
      == CommandResult { exit_code: 1, stderr: "lava: nope/map.svg: no such file or folder\n" }
  })
}

test "a crash or a failing disk never leaves half a map" {
  with_tool(() => check_all_or_nothing("map --heights pit --plan plan -n 1 -o map.svg"))
}
