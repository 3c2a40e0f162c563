test "a font has its class's size, or else that of plain text" {
  expect Font.all.map(font => font.size()) == [16.0, 46.0, 21.0, 20.0, 13.0, 12.0, 16.0, 16.0]
}

test "a name is shortened by its width, and not by how many letters it has" {
  expect Font.village.fit("San Giovanni la Punta", 184.0) == "San Giovanni la Punta"
  expect Font.village.fit("WAIMANALO HOMESTEADS", 184.0) == "WAIMANALO HOMES…"
  expect Font.village.fit("W".repeat(30), 184.0) == "W".repeat(10) + "…"
  expect Font.village.fit("i".repeat(40), 184.0) == "i".repeat(40)
}

test "an accent adds no width however it's written, and stays with its letter" {
  letter = each("é", "e\u{301}")
  expect Font.small.width(letter) == Font.small.width("e")
  expect Font.small.fit(letter.repeat(9), 30.0) == letter.repeat(2) + "…"
}

type Room = Int where 50 <= it <= 400

test "any name is whole if it fits, and otherwise its start fits with an ellipsis" (
  font: Font,
  name: Text,
  room: Room,
) {
  shown = font.fit(name, F64(room))
  expect font.width(shown) + overhang <= F64(room)
  if font.width(name) + overhang <= F64(room) {
    expect shown == name
  } else {
    expect shown.strip_suffix("…") is some(start) and name.starts_with(start)
  }
}
