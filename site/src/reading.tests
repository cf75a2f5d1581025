// Helpers that mark tiles as a player would, and read the page's drawings back.
import test_tabs { BrowserTab, css, role }
import ./attic { Attic, Pulse }
import ./samples { symbol, tile_of }

pub fn mark(tab: BrowserTab, name: Str, code: Str) {
  tab.click(css("#tile-{name}"))
  tab.click(role(:button, tile_of(code).describe()))
}

pub fn solve(tab: BrowserTab, answer: Attic) {
  for spot, tile in answer.tiles {
    if tile != :dry { mark(tab, answer.grid.name_of(spot), tile.code()) }
  }
}

pub fn agree(tab: BrowserTab) { tab.click(css("dialog button", text: "Start over")) }

// What each tile is marked as. Its label has its name first, and any options after a comma.
pub fn marks(tab: BrowserTab) -> List<Text> {
  tab.texts(css(".tile .name"))
    .map(name => tab.name_of(css("#tile-{name}")).replace("{name}: ", ""))
    .map(label => Text(label.cut(',').0))
}

pub fn right_click(tab: BrowserTab, codes: Str) {
  for code in codes.words() { tab.right_click(role(:button, tile_of(code).describe())) }
}

// A tile's count and its dial, clockwise from the top: "!" for must, "?" for may and "." for can't.
pub fn dial(tab: BrowserTab, name: Str) -> Text {
  var reading = tab.texts(css("#tile-{name} .left")).join("") + " "
  for beat in 1..=12 {
    for (chance, sign) in [("must", "!"), ("may", "?"), ("cannot", ".")] {
      if tab.count(css("#tile-{name} .{chance}:nth-child({beat})")) > 0 { reading.add(sign) }
    }
  }

  reading
}

pub fn notices(tab: BrowserTab) -> List<Text> { tab.texts(css("[role=alert] p")) }

pub fn matched_pans(tab: BrowserTab) -> Text { tab.texts(css(".pan:has(.matched) text")).join("") }

// The marks round a pan's rim, clockwise from the top.
pub fn ring(tab: BrowserTab, label: Str) -> Text {
  twelve_marks(tab, (beat, name) => "#pan-{label} .ring > .{name}:nth-child({beat})")
}

// A strip in the notebook, whose beats come after its button.
pub fn strip(tab: BrowserTab, id: Str) -> Text {
  twelve_marks(tab, (beat, name) => "#{id} > :nth-child({beat + 1}) .{name}")
}

// A line's Others strip. "!" is silent and too many, "+" is single and may be more, and "?" is
// silent and may be more.
pub fn others(tab: BrowserTab, label: Str) -> Text {
  var marks = ""
  for at, sign in strip(tab, "others-{label}").bytes {
    cell = "#others-{label} > :nth-child({at + 2})"
    flags = (tab.count(css("{cell}.too-many")) > 0, tab.count(css("{cell}.may-be-more")) > 0)
    marks.push(match (sign, flags) {
      (_, (false, false)) => sign
      ('.', (true, false)) => '!'
      ('o', (false, true)) => '+'
      ('.', (false, true)) => '?'
      else => panic("a beat has a flag that doesn't suit it")
    })
  }

  marks
}

// A blank beat is "_".
fn twelve_marks(tab: BrowserTab, selector: fn(Int, Str) -> Text) -> Text {
  var marks = ""
  for beat in 1..=12 {
    if tab.count(css(selector(beat, "blank"))) > 0 { marks.add("_") }
    for pulse in Pulse.all {
      if tab.count(css(selector(beat, pulse.name))) > 0 { marks.add(symbol(pulse)) }
    }
  }

  marks
}
