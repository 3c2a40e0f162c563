// The wall's fonts, and how wide words are in them. The viewer sets the words in type, so this goes
// by measured letters.
import markup
import unicode

pub const style: Html = """
  <style>
  text \{ font: 16px Helvetica, Arial, sans-serif; fill: #2b2623 }
  .title \{ font: bold 46px Georgia, serif }
  .heading \{ font: bold 21px Georgia, serif }
  .lead \{ font: italic 20px Georgia, serif; fill: #655b52 }
  .small \{ font-size: 13px; fill: #655b52 }
  .rank \{ font-size: 12px; font-weight: bold }
  .halo \{ stroke: #fbf7ee; stroke-width: 3.5px; stroke-linejoin: round; paint-order: stroke }
  .village \{ font-weight: bold }
  .vent \{ font-style: italic }
  .middle \{ text-anchor: middle }
  .end \{ text-anchor: end }
  </style>
  """

// Each font but the plain one is the class of that name in the style sheet.
pub type Font = plain | title | heading | lead | small | rank | village | vent

pub fn Font.class(self) -> Text {
  if self == :plain { "" } else { @name }
}

// The size that a rule of the style sheet sets, if it sets one.
fn size_set_by(selector: Str) -> F64? {
  rule = style.text().lines().first_where(line => line.starts_with("{selector} "))
    else panic("the style sheet has no rule for {selector}")
  (before, some(_)) = rule.cut_text("px") else return none
  before.words().last()?.to_float()
}

// Nothing can be interpolated into a style sheet, so the sizes are read out of it, at build time.
const sizes: List<F64> = Font.all.map(font => {
  own = if font == :plain { none } else { size_set_by(".{font.name}") }
  own else size_set_by("text") else panic("plain text has a size")
})

pub fn Font.size(self) -> F64 { sizes[Int(self)] }

// The letters that have each width, in eighteenths of the font's size.
type Widths = List<(Int, Text)>

// A little under 18, since some letters are a hair wider than the tables say.
const units_per_size = 17.9

// Arial and Liberation Sans have Helvetica's widths.
const helvetica: Widths = [
  (4, "'ijlłιіј‘’"),
  (5, " !,./:;I[\\]ft|·ìíîïĩīĭıŧΙІї"),
  (6, "()-`r\{}³ľʻʼ“”"),
  (7, "\"*ťΊг"),
  (8, "°εζτкґ"),
  (9, "J^cksvxyzγκλνξςЈзстухѕҐ"),
  (10, "#$0123456789?L_abdeghnopquðþđħŁŋΓδηθουχГавенопрчьэяђєћџ–"),
  (11, "+<=>FTZ~ßøŦơΖΤαβμρЗКТбдилц"),
  (12, "&ABEKPSVXYÞďəưΑΒΔΕΚΛΞΡΣΥΧσφЅАБВЕЛРУХЧЬжъ"),
  (13, "CDHNRUwÐĐĦŊΗΝΠπψЄЏДИНПСЭЯмы"),
  (14, "GOQØΘΟΩОФЦю"),
  (15, "MmƏΈΜΦΨωМЪфшщњ"),
  (16, "%æƯΉΎЂЋЫ"),
  (17, "WœƠЖШЩљ"),
  (18, "ÆŒ—…"),
  (19, "@ЉЊЮ"),
]

const helvetica_bold: Widths = [
  (5, " ',./I\\ijl|·ıłΙιІіј‘’"),
  (6, "!()-:;[]`ft³ŧї"),
  (7, "*r\{}ľʻʼ"),
  (8, "°ξτгґ"),
  (9, "\"zťΊεζзктҐ“”"),
  (10, "#$0123456789J_aceksvxyγθκλνςЈаесухэєѕ–"),
  (11, "+<=>?FLTZ^bdghnopqu~ßðøþđħŁŋŦΓΖΣΤβδημουχГКТнопрчяђћџ"),
  (12, "EPSVXYÞΕΛΞΡΥΧαρЅЕЗРУХбвдилць"),
  (13, "&ABCDHKNRUÐďĐĦŊəơưΑΒΔΗΚΝΠσφЄЏАБВДИЛНПСЧЬЭЯж"),
  (14, "GOQwØΘΟπψОЦмъ"),
  (15, "MƯΌΜΦΨΩМш"),
  (16, "%mæƏƠΈΏωЂЋФЪфщыю"),
  (17, "WœΉΎЖњ"),
  (18, "@ÆŒЫљ—…"),
  (19, "ШЩЮ"),
  (20, "ЉЊ"),
]

// Many viewers lack Georgia, so the title goes by DejaVu Serif, the widest of its usual stand-ins.
const serif_bold: Widths = [
  (6, " ',.·ʻʼ‘’"),
  (7, "-/:;\\ijl|ıłіј"),
  (8, "!Ift³ŧΙІ"),
  (9, "\"()*J[]_`r°ιЈ–"),
  (10, "svyzѕ“”"),
  (11, "?cexəεζξςгезстхэєґ"),
  (12, "ako\{}ðøΊβγδθνορτυχГабдоуь"),
  (13, "$0123456789FLSTYZbdghnpquþđħŁŋŦΓΖΞΣΤΥηκλμπσЅЗТвиклнпрцчяђћџҐ"),
  (14, "ACEPVXÞßΑΔΕΛΡΧαЄЕРСХЭъ"),
  (15, "#+<=>BGR^w~ΒАБВУЬ"),
  (16, "&DKNOQUÐØĐŊƏΘΚΝΟΦΨΩφЂДКЛОЧЯмф"),
  (17, "%HĦΈΎΗΠψωЋЏИНПФЦЪ"),
  (18, "@æжыюљњ—…"),
  (19, "mÆœшщ"),
  (20, "MWΉΜМ"),
  (21, "Œ"),
  (22, "ЉЫ"),
  (23, "ЊШЩЮ"),
  (24, "Ж"),
]

fn Font.listed_units(self, letter: Char) -> Int? {
  widths = match self {
    :title | :heading | :lead => serif_bold
    :rank | :village => helvetica_bold
    :plain | :small | :vent => helvetica  // A vent's italics are as wide as plain letters.
  }

  words = "{letter}"
  widths.first_where(((_, letters)) => letters.contains(words))?.0
}

// What isn't listed is guessed to be wide, so that it's shortened too soon and not too late.
fn Font.units(self, letter: Char) -> Int {
  if @listed_units(letter) is some(units) { return units }
  if unicode.category(letter) == :nonspacing_mark { return 0 }

  // An accent adds no width, but a font may borrow the rarer accented letters from a wider one.
  if @listed_units(unicode.nfd("{letter}").char_list()[0]) is some(units) {
    return if letter < '\u{500}' { units } else { units + 3 }
  }

  if unicode.is_letter(letter) { 19 } else { 23 }
}

pub fn Font.width(self, words: Str) -> F64 {
  F64(unicode.nfc(words).char_list().sum(letter => @units(letter))) * @size() / units_per_size
}

// The first and last letters' ink can stick out by this much between them.
const overhang = 2.0

// The whole name if it fits in `room`, and otherwise as much as fits with an ellipsis.
pub fn Font.fit(self, name: Str, room: F64) -> Text {
  if @width(name) + overhang <= room { return name }
  var start = "", left = room - overhang - @width("…")
  for letter in unicode.graphemes(name) {
    left -= @width(letter)
    if left < 0.0 { break }
    start.add(letter)
  }

  "{start.trim_end()}…"
}
