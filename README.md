# Pans Under the Roof

A listening puzzle. Rain is coming through a grid of ceiling tiles, and each row and column drips into one pan. Click a pan to hear its twelve-beat loop, then pick a tile and choose how often it drips and from which beat. Once every leak is found, the attic plays as a piece for tuned pans. The page synthesizes all of its sound.

- **Attics** has a tour of twelve, endless fresh ones in four strengths of weather, and one for each day. The page's address names the attic, so it can be shared.
- **Yours** plays what your marks would sound like. A pan gets a green check when the two agree, though the marks may still be on the wrong tiles. A tile with no mark counts as dry.
- Turn off **Written strips** to play by ear, and tap the empty beats to jot down what you hear.
- **Rule out**, or a right click, crosses off a rhythm. **Hint** points out a mistake or explains a next step.
- **How to play** lists the keys. Your work is kept in the browser.

It's written in Stet, whose pages are experimental. It has only been tried in Chromium.

    stet run --watch    # serves the page
    stet test           # runs the tests
    stet prove          # proves the claims
    stet release        # writes the site to site/dist

## The rules, and what's proved

| Rule | Proved | Only tested |
|-|-|-|
| A tile is dry, or drips every 2, 3, 4 or 6 beats. | A dry tile never drips. A leak starts on its first beat and keeps its spacing all the way round the loop (`rhythm`). | That those are the four spacings. |
| A clue says only silent, single or crowded. | Those mean no drips, one, and two or more among a line's tiles (`attic`). | Which tiles make up each row and column. |
| The sound and the strip come from the same counts. | A single beat is given one plink, a crowded beat one splash, and a silent beat neither. On any beat, two attics are given the same sounds exactly when their strips agree there (`sound`). | That the page plays and draws the right line's strip. |
| No puzzle depends on finer differences in loudness. | No other attic of its size has the same clues as a puzzle's answer, and a guess wins exactly when it is that answer (`puzzle`, `solver`). | That a plink and a splash differ in pitch, with about the same energy. |
| The solved attic is the piece. | Every note is a real drip, and from the third bar on every drip is a note (`piece`). | The pitches, the tuning and the playing. |

A solver that never guesses checks each attic every time it's made into a puzzle, and refuses it unless the clues settle every tile. The proof is that whatever it accepts has one answer. It's only tested that it accepts the tour's attics, and that the search for a fresh attic ends.

Hints, saving, Undo, addresses, keys and everything that's drawn are tested, and not proved. The page tests listen through a fake speaker. Real Web Audio output was measured once for steady timing and clipping, and nobody has yet judged it by ear.

## The code

It's in site/src, with each file's tests and styles beside it.

- **Rules:** `rhythm`, `grid`, `attic`, `solver`, `puzzle`, `hint` and `sheet`.
- **Puzzles:** `tour`, `weather` and `level`. Links and saved work name a fresh attic by its seed, so a seed has to go on giving the same attic.
- **Sound:** `sound` and `piece` choose it, `synth` works out its samples, and `speaker` plays them.
- **State:** `address`, `game`, `player`, `preferences` and `keys`. The rest are views, starting from `app`.

The page uses Stet's look, icons, dialog, tooltips, shortcuts and undo. It leaves out extra/data_table, since the strips and the score are drawings with nothing to sort or filter. It leaves out toasts, since a hint has to stay beside the strips while it's read, and list_keys, which moves along only one axis.
