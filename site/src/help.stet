// The dialog that explains the game.
import icons { Icon }
import widgets/dialog
import widgets/shortcuts
import ./attic { Attic }
import ./dial { OptionsDial, PulseIcon }
import ./grid { Line }
import ./keys
import ./rhythm { Leak, Tile }

// Each column has one of the top row's two leaks.
const example = Attic.parse("3@1 4@3 / - -") else panic("the example is miswritten")

const example_options: List<Tile> = [
  :leak(Leak { spacing: :three, first: 0 }),
  :leak(Leak { spacing: :six, first: 0 }),
]

pub view Help(on.close) {
  <dialog.Dialog class="light sheet-of-paper" aria-label="How to play" on.close={on.close()}>
    <header>
      <h2>"How to play"</h2>
      <button class="ghost icon" aria-label="Close" on.click={on.close()}>
        <Icon name={icons.x}/>
      </button>
    </header>
    <p>
      "Each ceiling tile is dry, or drips every 2, 3, 4 or 6 beats. Click a pan to hear its whole "
      "row or column, over a loop of twelve beats. One drip is a " <b>"plink"</b> ". Two or more "
      "at once are a " <b>"splash"</b> ", and you can't tell how many."
    </p>
    <div class="example">
      <ExampleStrip id="first-leak" label="every 3 from beat 1" line={:column(0)}/>
      <ExampleStrip id="second-leak" label="every 4 from beat 3" line={:column(1)}/>
      <ExampleStrip id="mixture" label="both in one pan" line={:row(0)}/>
    </div>
    <p>
      "Pick a tile, and choose its rhythm. Pans and rhythms read like clocks, with beat 1 at the "
      "top. A pan gets a green check when your marks sound just like it. Check them all, and the attic "
      "plays its own piece of music. You needn't mark the dry tiles, and you never need to guess."
    </p>
    <p>
      "Once you've found a leak, turn on " <b>"Take out my leaks"</b> " to hear past it. "
      <b>"Yours"</b> ", which plays your marks, gives way to " <b>"Others"</b> ", which plays the "
      "pan without them. Each marked leak takes one drip away on its beats, right or wrong. Where "
      "you've marked more drips than a silent or single beat has, it's silent, and its box is "
      "filled in for " <b>"too many"</b> "."
    </p>
    <p>
      "Others counts every crowded beat as two drips, though it may have more. One marked drip "
      "leaves it single, and two or more leave it silent. It then has a small + for "
      <b>"may be more"</b> ". It plays as plain single or silent, so by ear it may hide a drip."
    </p>
    <h3>"One step at a time"</h3>
    <p>
      "A tile's options are its mark, or else whatever you haven't crossed off with "
      <b>"Rule out"</b> ". " <b>"Use silences"</b> " crosses off each rhythm of the selected tile "
      "that drips on a silent beat of its row or column. It leaves a marked tile alone."
    </p>
    <div class="dial-key">
      <OptionsDial options={example_options}/>
      <p>
        "A tile with crossings has a dial. It " <b>"must"</b> " drip on a solid dot, since all its "
        "options do. It " <b>"may"</b> " on a ring, where only some do, and " <b>"can't"</b>
        " on a speck. This one is every 3 or every 6, from beat 1."
      </p>
    </div>
    <p>
      <b>"Hint"</b>
      " points out a mistake, or else takes one step from your marks and crossings: a "
      "tile's last option, what its silences forbid, or what one beat decides. A tile drips on a "
      "single beat if no other in that line could, and on a crowded one if only one other could. It "
      "doesn't drip on a single beat if another must. Work through the step by hand, or let the "
      "hint's button do it."
    </p>
    <p>
      "For a real test, turn off " <b>"Written strips"</b> " and play by ear. Each beat starts "
      "blank, and tapping it jots silent, single, crowded and blank again. Use silences then goes "
      "only by the beats that you've jotted as silent, right or wrong. Hints ignore your jots. "
      "Others still plays, but stays blank, with no flags."
    </p>
    <details>
      <summary>"Keyboard"</summary>
      <p>
        "With " <b>"Rule out"</b> " off, D and the numbers mark the selected tile. Press a number "
        "again to start its leak a beat later. It skips what you've ruled out."
      </p>
      <p>
        "With " <b>"Rule out"</b> " on, D crosses off dry, and a number crosses off every rhythm "
        "of that spacing. Press it again to restore them. A mark that gets crossed off comes off."
      </p>
      <shortcuts.Sheet commands={keys.commands}/>
    </details>
  </dialog.Dialog>
}

view ExampleStrip(id: HtmlName, label: Str, line: Line) {
  strip = example.strip(line)

  <div id={id} role="img" aria-label="{label}: {strip.map(pulse => pulse.name).join(", ")}">
    <span>{label}</span>
    for beat, pulse in strip key beat { <PulseIcon pulse={pulse}/> }
  </div>
}
