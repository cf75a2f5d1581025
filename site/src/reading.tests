// Helpers that read the page's drawings back.
import test_tabs { BrowserTab, css }
import ./attic { Pulse }
import ./samples { symbol }

// The marks round a pan's rim, clockwise from the top.
pub fn ring(tab: BrowserTab, label: Str) -> Text {
  twelve_marks(tab, (beat, pulse) => "#pan-{label} .ring > .{pulse.name}:nth-child({beat})")
}

fn twelve_marks(tab: BrowserTab, selector: fn(Int, Pulse) -> Text) -> Text {
  var marks = ""
  for beat in 1..=12 {
    for pulse in Pulse.all {
      if tab.count(css(selector(beat, pulse))) > 0 { marks.add(symbol(pulse)) }
    }
  }

  marks
}
