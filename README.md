# Pans Under the Roof

This is a listening puzzle that runs in a web page. Rain is coming through a grid of ceiling tiles, and each row and each column drips into its own pan. You listen to the pans, and work out the rhythm of every leak. Once they're all found, the attic plays as a piece for tuned pans. The page synthesizes all of its sound, and keeps your work in the browser.

## Running it

You need Stet, and node 22.15 or later. Run this in the project's folder, and open http://127.0.0.1:8080.

    stet run --watch

## Playing it

Each tile is dry, or drips every 2, 3, 4 or 6 beats. Click a pan to hear its loop of twelve beats, which is also written as a strip. A beat is silent, single (a plink) or crowded (a splash of two drips or more). Click a tile, and mark it by choosing how often it drips and from which beat. A tile with no mark counts as dry, and you never need to guess.

- **Yours** plays what your marks would sound like. A pan gets a green check when the two agree, though the marks may still be on the wrong tiles.
- **Take out my leaks** replaces Yours with **Others**, which is the pan without the leaks that you've marked.
- **Rule out**, or a right click, crosses off a rhythm, and **Use silences** crosses off all that a tile's silences forbid.
- **Hint** points out a mistake or explains one step.
- **Written strips** can be turned off, so that you play by ear and tap the beats to jot down what you hear.
- **Attics** has a tour of twelve, endless fresh ones in four strengths of weather, and one for each day. The page's address names the attic, so it can be shared.
- **How to play** lists the keys.

### An example

With the page running, open http://127.0.0.1:8080/?attic=4. It has the tiles A1, A2, B1 and B2, and its four pans play these strips. Here `.` is silent, `o` is single and `X` is crowded.

    beat       1  2  3  4  5  6  7  8  9 10 11 12
    row A      X  .  .  o  o  .  o  .  o  o  .  .
    row B      .  .  o  .  .  .  .  .  o  .  .  .
    column 1   o  .  .  o  .  .  o  .  .  o  .  .
    column 2   o  .  o  .  o  .  .  .  X  .  .  .

1. A leak at B1 would be heard in both row B and column 1. Those never sound on the same beat, so B1 is dry.
2. Column 1 is then A1 alone, on beats 1, 4, 7 and 10. Click A1, and choose the 1 beside "every 3". Pan 1 gets its check.
3. Row B is B2 alone, on beats 3 and 9. Click B2, and choose the 3 beside "every 6". Pan B gets its check.
4. Without A1's drips, row A still has beats 5 and 9, and the second drip of beat 1. Click A2, and choose the 1 beside "every 4".

The page says "Every leak is found.", and plays the piece.

## The rules: what's proved and what's only tested

Each rule is listed once, as proved or as only tested. **A rule in bold must always hold,** whatever else changes. The names in parentheses are the files that have the claims.

The proofs are about how each rule is worked out, and how the page uses those answers is only tested. That covers everything that's drawn or put into words, and that each button, key and switch does the right thing to the right attic, line and tile. The proofs don't rule out a crash or a hang, and they take Stet's libraries on trust. Those about the speaker, the switch and saving also rely on Stet's experimental model of a page.

### The puzzle

Proved:

- A dry tile never drips. A leak has one of the four spacings, starts on its first beat and keeps its spacing round the loop (`rhythm`).
- Each tile drips once into its row's pan, once into its column's, and into no other (`grid`). A clue tells only whether a beat has no drips, one, or two or more (`attic`).
- No other attic of its size has the same clues as a puzzle's answer, so nothing depends on finer differences in loudness. A solver that never guesses checks each attic every time that it's made into a puzzle, and the proof is that whatever it accepts has one answer (`puzzle`, `solver`).
- You win exactly when your marks are that answer (`puzzle`, `sheet`).

Only tested:

- All four spacings are offered, the solver accepts the tour's attics, and the search for a fresh attic ends.
- A seed always gives the same attic, since links and saved work name a fresh attic by its seed.

### Sound

Proved:

- A single beat has one plink, a crowded beat one splash, and a silent beat neither. The metronome, if it's on, adds a knock on beat 1 and a tick on the rest (`sound`).
- A pan, Yours and Others each take their sounds from their own strip, round and round from beat 1 (`track`). The speaker is given just those, in order, with no beat skipped or repeated (`player`, `app`).
- No beat starts earlier than it was planned (`speaker`). Stopping or starting a track tells the speaker to drop the beats that are waiting (`player`). The list of sounds to make in advance has every one that will be played (`track`).
- The piece lasts eight bars (`track`). Every note is a real drip, none is struck twice, and no bar is silent if there's a leak. A pan that has joined plays all of its drips to the end, and by the third bar all have joined (`piece`).

Only tested:

- The real speaker makes the right sounds, and has them ready in time. A plink and a splash differ in pitch, with about the same energy. The knock is over an octave below either, and faint on a speaker with no bass, and the tick is fainter still.
- **A pan, Yours or Others keeps strict time through any hold-up of the page of 300 ms or less, at any tempo.** So does the piece. A longer hold-up may stretch one beat.
- What's written changes at once, but the sound may take half a second to follow a change of marks, tempo or metronome, since each beat is sent 450 ms ahead. **From then on, Others plays what it writes, beat for beat.**
- Starting, stopping and changing tracks take about a tenth of a second at most. The playhead stays with the sound, and moves even if the browser has none.
- A track stops when another is played, when the tab is hidden, or when its button goes, even by another tab's doing. Every button goes when another attic opens, and the piece's when the attic is no longer solved. That of Yours or Others goes when the selected tile leaves its line, the attic is solved, or Take out my leaks is turned. Nothing else cuts a track short, unless you stop it.
- The piece's pans join in the right order, with the right pitches and tuning, and ten at once don't clip.

### Yours and Others

Proved:

- On each beat, Others is the pan's drips less the marked ones, whether those are right or wrong, and never fewer than none. A crowded beat counts as two drips (`attic`). Crossings and jots take nothing away (`sheet`).
- A crowded beat with a marked drip is flagged "may be more" on Others. Any other beat with more drips marked than it has is flagged "too many", on Yours and Others alike. Nothing else is flagged (`attic`). Flags make no sound, so by ear Others may hide a drip (`track`).
- If a line's marks are right, Others has no beat with too many and no drip that isn't there, and each unflagged beat is what the remaining tiles would sound like alone (`attic`).
- **Others tells you nothing, in writing, flags or sound, that the pan's strip and your marks don't.** Two pans with the same strip give the same Others for any marks (`attic`, `track`).

Only tested:

- **Take out my leaks changes none of your work, and no pan's own sound.** It leaves Undo and a hint alone too. All that's proved is that the switch itself never saves an attic's work (`preferences`).
- The switch is off at first, and is kept between visits.
- "May be more" shows as a small +. With the strips off, Others still plays, but its beats are blank, have no flags and can't be tapped.

### Marks, crossings and jots

A tile's *options* are its mark, or else whatever isn't crossed off, dry included. It *must* drip on a beat if all its options do, *may* if only some do, and *can't* if none does, or if it has no options. "Could" means must or may.

Proved:

- Options, must, may and can't are worked out just so (`sheet`, `chance`).
- Marking or ruling out a rhythm changes only that tile's mark and that rhythm's crossing. Marking by a number key changes only the mark, Erase only its tile, and a jot only its beat (`sheet`).
- **While Rule out is on, D and the numbers never give a tile a mark, and change only the selected tile.** D crosses off dry, or restores it. A number crosses off every rhythm of its spacing, or restores them if they're all crossed off. A mark comes off only if it gets crossed off (`sheet`).
- Use silences, or S, crosses off just the selected tile's rhythms that drip on a silent beat of its row or column. It changes nothing else, and leaves a marked tile or a solved attic alone. **With the strips on, it never crosses off the right answer. With them off, it gives nothing away,** since it uses only the beats that are jotted as silent, right or wrong (`silences`). Finding the jot for a beat is only tested.

Only tested:

- With Rule out off, a number key skips the rhythms that you've ruled out.
- An unmarked tile with crossings shows "N left" inside a dial, which has a solid dot for must, a ring for may and a speck for can't. A screen reader gets its options.
- A beat with no jot is blank, which looks and reads differently from a silent one, on strips and pans. Tapping goes blank, silent, single, crowded, blank. A silent jot counts as work.

### Hints

Proved:

- A hint points out a mistake exactly when some tile has a wrong mark or its answer crossed off, and it picks such a tile (`hint`).
- **Any other hint follows from just the clues that it names, and the marks and crossings as they stand.** It's about one unmarked tile, and leaves just the options that its reason allows, among which is the answer (`reason`, `step`, `hint`).
- A hint that's showing is judged again at each change, and keeps what's left up to date. One about a mistake stays until that's mended. Any other stays exactly while all of these hold (`Hint.stays` in `hint`):
  - The attic is unsolved, the tile is unmarked, and the reason still holds.
  - It leaves the answer, and no option that it didn't at first.
  - It has an option to cross off, or leaves just one, which is then waiting for its mark.
- **From any notes, taking hints alone solves the attic.** What's proved is that an unsolved puzzle always has a hint, and that carrying one out gives its tile the right mark or crosses off some wrong options, and changes no other tile (`hint`, `no_dead_end`). That a whole run of hints ends is only tested.

Only tested:

- A hint that isn't about a mistake is of the first kind here that applies anywhere. Kinds 2 and 3 always remove an option, and no hint looks at the jots.
  1. The tile has one option left.
  2. The true silences of its row and column forbid some options.
  3. One beat of one of its lines decides whether it drips then. It does if the beat is single and no other tile there could drip, or crowded and only one other could. It doesn't if the beat is single and another tile must.
- Within a kind, a hint takes the step that leaves the fewest options. Ties go to the first tile in reading order, then row before column, then the earliest beat.
- A hint selects its tile, gives its reason, and says what's left, listing up to four options and counting more. Kind 3 names the line, and names and highlights the beat, on its strip and its pan, and the other tile if there's one.
- Its button fills in the tile if one option is left, and otherwise crosses off the rest.
- A hint that has gone doesn't come back.

### Saved work

Proved:

- **Nothing that happens to one attic's saved work changes another attic's work or lamp.** What's proved is that saving under one attic's name writes only its `sheet/ID`, its `lamp/ID` and copies under `unread/`, and that whatever those hold, any other name's work and lamp read the same (`saves`). It's only tested that no two attics share a name, that the page's own copy of the saved work is right, and that damage in the old record keeps to its attic.
- Attics lists as Unfinished just the fresh and daily attics that have a readable mark, crossing or jot, and have never been solved (`saves`). Finding them is only tested, and so is their order, from Drizzle to Tempest and then by rising number.

Only tested:

- An edit reads back. If the browser refuses a save, the page says so, and tries again at the next one.
- An attic whose work can't be read opens blank, with a notice, and keeps its lamp. It can be played and saved as usual, and the unreadable text is first copied under `unread/`.
- The old record that all attics shared, `progress`, stands in for any attic that has no sheet of its own and isn't spoiled in it. It's never written, so after a rollback the old page would show only the work that it had saved itself.
- If none of that record can be read, a notice says so. If its damage can't be put down to particular attics, as when it's cut short, a notice says that some work may be missing. These two come each time that the page opens, until something is saved.
- Each edit is one step for Undo, or none if nothing changes. That includes Use silences, a hint's button and crossing off a whole spacing. Undo keeps the last 1,000 steps, until you reload or leave the attic, or another tab changes that attic.
- **Start over clears only the attic that it asked about, and only once the player agrees.** It doesn't ask if nothing is written, and its question goes if another attic opens. Undo brings the work back, and a lit lamp stays lit.
- An address that names no attic opens the last one that was open, or else the first, with a notice. An address with no attic in it gets no notice, and that includes an empty `?attic=`.
- A notice about saved work or a link can be dismissed. That of a refused save stays when another attic opens, and the others go.

### The keyboard and the screen

These are all only tested.

- Of the tiles, Tab stops only on the selected one, and the arrows reach the others. A tile that has the focus is always the selected one. Only the arrows, Undo and Redo repeat when held.
- On a phone of 390 by 664, the tiles, both clue strips and all sixteen choices fit on screen together, with tiles and choices at least 36 pixels each way. At a width of 320, a jot's cell is at least 22 pixels wide.
- **Whatever a strip plays can be seen on it, under any theme, while the strips are on.**
- With the browser's forced colors on, light or dark, pans keep their own colors, and elsewhere shapes say all that the usual colors do:
  - On a strip, a beat with too many is filled in, and one that may be more has its +. The playhead is a thick ring, a tried beat has a line down each side, and a hint's beat has a dashed ring.
  - The selected tile, its mark among the choices and a playing button have the theme's highlight. A sounding tile has a thick frame, and a hint's other tile a dashed one. A crossed-off choice is faded and struck through.

## Limits

- Stet's pages are experimental, and this one has only been tried in Chromium. Nobody has yet judged the sound by ear.
- The playhead doesn't allow for the delay of wireless headphones, which could be most of a brisk beat.
- On a phone, showing a hint can scroll the top tiles out of view, and the notice of a refused save can cover the last row of choices.
- With a 24-pixel font at a width of 390, the page scrolls sideways.
- D does nothing on a Russian keyboard.
- A browser that's killed may lose its last minute of work.
- Storage fills after about 600 tempests solved by hints, and nothing clears old attics.

## Working on it

    stet test             # runs the tests
    stet test --scripts   # also listens to the built page, and looks at it, in Chromium
    stet prove            # proves the claims
    stet release          # writes the site to site/dist

The code is in site/src, with each file's tests and styles beside it.

- **Rules:** `rhythm`, `grid`, `attic`, `solver`, `puzzle`, `sheet`, `chance`, `silences` and `old_save`.
- **Hints:** `reason`, `step`, `step_search`, `step_words` and `hint`. `no_dead_end` has only proofs.
- **Puzzles:** `tour`, `weather` and `level`.
- **Sound:** `track`, `sound` and `piece` choose it, `synth` works out its samples, and `speaker` plays them.
- **State:** `address`, `saves`, `game`, `selection`, `history`, `edits`, `start_over`, `player`, `playhead`, `preferences` and `keys`. The rest are views, starting from `app`.
- **The tests' helpers:** `samples`, `reading`, `listening` and `other_tab`. signs.json has the signs in which tests write strips.

The page tests listen through a fake speaker. The scripts in test/ render the real one's Web Audio offline, where a test can stall the page or slow its synthesis, so they don't measure real speed. By hand, a pan kept time at each tempo through eight hold-ups of 300 ms. With the processor slowed four times, a pan at Steady and Yours at Brisk kept time through 20 marks, and a dense piece took a second to start.

Two scripts take pictures of each screen at a desktop's size, under Chromium's emulation of a light and a dark high-contrast theme. They check that each word and mark has a contrast of 3 to 1 with its ground, and that each state shows.

The page uses Stet's look, icons, dialog, tooltips, shortcuts and undo. It leaves out extra/data_table, since the strips and the score have nothing to sort or filter, and list_keys, which moves along only one axis. It leaves out toasts, since a hint has to stay beside the strips, and a lasting notice would cover the tiles or the notebook on a phone.
