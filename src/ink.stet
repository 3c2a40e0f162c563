// The colors, the lettering and the symbols that the wall map is drawn with.
import markup
import ./labels { Line }
import ./lettering { Font }

// lettering.style has these two as well, since nothing can be interpolated into it.
pub const color = "#2b2623"
pub const paper_color = "#fbf7ee"

pub const sea_color = "#a4cbe8"
pub const coast_color = "#1f5a94"

// Which part of the words is at their x.
pub type Anchor = start | middle | end

fn text_of_class(x: F64, y: F64, class: Str, words: Str) -> Html {
  "<text x='{x.to_fixed(1)}' y='{y.to_fixed(1)}' class='{class}'>{words}</text>\n"
}

pub fn text(x: F64, y: F64, font: Font, words: Str, anchor: Anchor = :start) -> Html {
  class = if anchor == :start { font.class() } else { "{font.class()} {anchor.name}" }
  text_of_class(x, y, class.trim(), words)
}

// A name that's shortened if it's wider than `room`.
pub fn fitted_text(x: F64, y: F64, font: Font, name: Str, room: F64) -> Html {
  text(x, y, font, font.fit(name, room))
}

// A pale halo lets these words be read over the map.
pub fn haloed_text(x: F64, y: F64, font: Font, words: Str, anchor: Anchor) -> Html {
  text_of_class(x, y, "halo {anchor.name} {font.class()}", words)
}

pub fn rank_badge(x: F64, y: F64, rank: Int) -> Html {
  """
    <circle cx="{x}" cy="{y}" r="{labels.marker_radius}" fill="#fff" stroke="{color}" stroke-width="1.5"/>
    {text(x, y + 4.2, :rank, "{rank}", :middle)}
    """
}

pub fn vent_mark(x: F64, y: F64) -> Html {
  "<path d='M{x} {y}m0-9 8 14h-16z' fill='{color}' stroke='#fff' stroke-width='1.5'/>\n"
}

// A dark line on a pale one, so that it shows on any shade.
pub fn fissure_mark(line: Line) -> Html {
  """
    <line x1="{line.x1}" y1="{line.y1}" x2="{line.x2}" y2="{line.y2}" stroke="#fff" stroke-width="3.4" stroke-linecap="round"/>
    <line x1="{line.x1}" y1="{line.y1}" x2="{line.x2}" y2="{line.y2}" stroke="{color}" stroke-width="1.6" stroke-linecap="round"/>

    """
}

// The arrow's tip is at x, y.
pub fn north_arrow(x: F64, y: F64) -> Html {
  """
    {text(x, y - 6.0, :heading, "N", :middle)}
    <polygon points="{x} {y} {x + 8.0} {y + 40.0} {x} {y + 31.0} {x - 8.0} {y + 40.0}" fill="{color}"/>
    """
}

// A village's edge, as a dark line on a pale one, so that it shows on any shade. `unit` is the
// length of one of the page's units where it's drawn.
pub fn village_outline(x: F64, y: F64, radius: F64, unit: F64) -> Html {
  """
    <circle cx="{x}" cy="{y}" r="{radius}" fill="none" stroke="#fff" stroke-opacity=".7" stroke-width="{2.6 * unit}"/>
    <circle cx="{x}" cy="{y}" r="{radius}" fill="none" stroke="#12407a" stroke-width="{1.2 * unit}"/>

    """
}

test "the lettering is in the ink's color, and its halo is in the paper's" {
  sheet = lettering.style.text()
  expect sheet.contains("fill: {color}") and sheet.contains("stroke: {paper_color}")
}
