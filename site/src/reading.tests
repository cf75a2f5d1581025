// Helpers that mark tiles as a player would, and read the page's drawings back.
import test_tabs { BrowserTab, css, role }
import ./attic { Attic, Flag, Pulse }
import ./samples { sign, tile_of }

pub fn mark(tab: BrowserTab, name: Str, code: Str) {
  tab.click(css("#tile-{name}"))
  tab.click(role(:button, tile_of(code).describe()))
}

pub fn solve(tab: BrowserTab, answer: Attic) {
  for spot, tile in answer.tiles {
    if tile != :dry { mark(tab, answer.grid.name_of(spot), tile.code()) }
  }
}

pub fn agree(tab: BrowserTab) { tab.click(css("dialog button", text: "Start over")) }

// What each tile is marked as. Its label has its name first, and any options after a comma.
pub fn marks(tab: BrowserTab) -> List<Text> {
  tab.texts(css(".tile .name"))
    .map(name => tab.name_of(css("#tile-{name}")).replace("{name}: ", ""))
    .map(label => Text(label.cut(',').0))
}

pub fn right_click(tab: BrowserTab, codes: Str) {
  for code in codes.words() { tab.right_click(role(:button, tile_of(code).describe())) }
}

// A tile's count and its dial, clockwise from the top: "!" for must, "?" for may and "." for can't.
pub fn dial(tab: BrowserTab, name: Str) -> Text {
  var reading = tab.texts(css("#tile-{name} .left")).join("") + " "
  for beat in 1..=12 {
    for (chance, sign) in [("must", "!"), ("may", "?"), ("cannot", ".")] {
      if tab.count(css("#tile-{name} .{chance}:nth-child({beat})")) > 0 { reading.add(sign) }
    }
  }

  reading
}

pub fn notices(tab: BrowserTab) -> List<Text> { tab.texts(css("[role=alert] p")) }

pub fn matched_pans(tab: BrowserTab) -> Text { tab.texts(css(".pan:has(.matched) text")).join("") }

// The marks round a pan's rim, clockwise from the top.
pub fn ring(tab: BrowserTab, label: Str) -> Text {
  twelve_signs(tab, (beat, name) => "#pan-{label} .ring > .{name}:nth-child({beat})", _ => none)
}

// A strip's beats, which come after its button or its name. This leaves out their flags.
pub fn strip(tab: BrowserTab, id: Str) -> Text {
  twelve_signs(tab, (beat, name) => "{cell(id, beat)} .{name}", _ => none)
}

// A line's Yours and Others strips, with their flags.
pub fn yours(tab: BrowserTab, label: Str) -> Text { flagged_strip(tab, "yours-{label}") }

pub fn others(tab: BrowserTab, label: Str) -> Text { flagged_strip(tab, "others-{label}") }

fn flagged_strip(tab: BrowserTab, id: Str) -> Text {
  twelve_signs(tab, (beat, name) => "{cell(id, beat)} .{name}", beat => flag_of(tab, id, beat))
}

fn cell(id: Str, beat: Int) -> Text { "#{id} > :nth-child({beat + 1})" }

fn flag_of(tab: BrowserTab, id: Str, beat: Int) -> Flag? {
  raised =
    Flag.all.filter(flag => tab.count(css("{cell(id, beat)}.{flag.name.replace("_", "-")}")) > 0)

  expect raised.size <= 1
  raised.first()
}

fn twelve_signs(
  tab: BrowserTab,
  selector: fn(Int, Str) -> Text,
  flag_at: fn(Int) -> Flag?,
) -> Text {
  var signs = ""
  for beat in 1..=12 {
    flag = flag_at(beat)
    if tab.count(css(selector(beat, "blank"))) > 0 { signs.add(sign(none, flag: flag)) }
    for pulse in Pulse.all {
      if tab.count(css(selector(beat, pulse.name))) > 0 { signs.add(sign(pulse, flag: flag)) }
    }
  }

  signs
}
