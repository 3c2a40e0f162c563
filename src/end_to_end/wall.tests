// The saved map, read back and compared with the printed table.
import server/scenarios { read_file, run_command, write_file }
import ../main { burials_of, pit, printed, with_tool }
import ../viewer

with scenarios

// A lumpy slope with its vent off center, so that no flip, turn or shift of its map looks the same.
// Each cell has a village that's named for its place, so the table gives every cell's count.
fn write_slope(columns: Int, rows: Int) {
  var lines = List<Text>(), villages = List<Text>()
  for y in 0..rows {
    lines.push(
      List
        .filled_by(columns, x => "{(7 * x * x + 11 * y * y + 3 * x * y) % 5 - x - 2 * y}")
        .join(" ")
    )
    for x in 0..columns {
      villages.push("\{\"name\": \"{x},{y}\", \"x\": {x}, \"y\": {y}}")
    }
  }

  write_file("slope", lines.join("\n"))
  write_file(
    "towns",
    """
      \{
        "cell_meters": 10,
        "tongue_meters": 40,
        "vents": [\{"name": "Maw", "x": 2, "y": 1}],
        "eruptions": [\{"cubic_meters": 900, "weight": 3}, \{"cubic_meters": 3000}],
        "villages": [{villages.join(",")}]
      }
      """,
  )
}

test "the saved map shades each cell by its own count, in the colors of the key" {
  (columns, rows) = each((11, 7), (6, 9))
  with_tool(() => {
    write_slope(columns, rows)
    output = run_command("map --heights slope --plan towns -n 600 -o map.svg").stdout
    picture = viewer.view(read_file("map.svg") else panic("the map is saved"))
    map = picture.insets[0]
    var shades = List<List<viewer.Paint>>()
    for y in 0..rows {
      for x in 0..columns {
        burials = burials_of("{x},{y}", output)
        shade = map.paints_at(map.center(x, y, columns, rows))
        expect shade == picture.key_for(burials, 600)
        shades.push_unique(shade)
      }
    }

    // Every swatch of the key was tried, and no two are alike.
    expect shades.size == 9
  })
}

test "the wall shortens a name that doesn't fit, and the table keeps it whole" {
  towns = `
    {
      "cell_meters": 10,
      "vents": [{"name": "MOKUAWEOWEO NORTHWEST WALL", "x": 1, "y": 1}],
      "eruptions": [{"cubic_meters": 1000}],
      "villages": [
        {"name": "WAIMANALO HOMESTEADS", "x": 1, "y": 1},
        {"name": "San Giovanni la Punta", "x": 1, "y": 0, "radius_meters": 10}
      ]
    }
    `
  expected = printed("""
    Rank  Village                Buried  Share  Mean depth  Mostly from
       1  WAIMANALO HOMESTEADS        3   100%      10.0 m  MOKUAWEOWEO NORTHWEST WALL
       1  San Giovanni la Punta       3   100%      10.0 m  MOKUAWEOWEO NORTHWEST WALL

    Erupted in 3 trials  3,000.000 m³
    Hardened on the map  3,000.000 m³
    Left the map's edge      0.000 m³
    """)
  with_tool(() => {
    write_file("deep", pit.replace("50", "100"))
    write_file("towns", towns)
    expect run_command("map --heights deep --plan towns --trials 3 -o map.svg") == expected
    picture = viewer.view(read_file("map.svg") else panic("the map is saved"))
    words = picture.words()
    expect words.contains("|WAIMANALO HOMES…|100%|")
      and words.contains("|San Giovanni la Punta|100%|")
    expect words.count("|10.0 m deep, mostly from MOKUAWEOWEO NORTHWEST…|") == 2
    expect words.count("MOKUAWEOWEO NO…, 1,000 m³") == 3
  })
}
