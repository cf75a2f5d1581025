# Pans Under the Roof

A listening puzzle. Rain is coming through a grid of ceiling tiles, and each row and column drips into one pan. Click a pan to hear its twelve-beat loop, then pick a tile and choose how often it drips and from which beat. Once every leak is found, the attic plays as a piece for tuned pans. The page synthesizes all of its sound.

- **Attics** has a tour of twelve, endless fresh ones in four strengths of weather, and one for each day. The page's address names the attic, so it can be shared.
- **Yours** plays what your marks would sound like. A pan gets a green check when the two agree, though the marks may still be on the wrong tiles. A tile with no mark counts as dry.
- Turn on **Take out my leaks**, and Yours gives way to **Others**, which is the pan without the leaks that you've marked.
- Yours or Others stops once its strip has gone: the selected tile is no longer in its line, however it moved, or the attic is solved, even in another tab. Pans and the piece play on.
- Turn off **Written strips** to play by ear, and tap the blank beats to jot down what you hear.
- **Rule out**, or a right click, crosses off a rhythm, and **Use silences** crosses off all that a tile's silences forbid. **Hint** points out a mistake or explains one step.
- **How to play** lists the keys. With Rule out off, a number key skips the rhythms that you've ruled out, and only the arrows, Undo and Redo repeat when held.
- On a phone of 390 by 664, the tiles, both clue strips and all sixteen choices fit on screen together, with tiles and choices at least 36 pixels each way. At a width of 320, a jot's cell is at least 22 pixels wide.
- Your work is kept in the browser. **Undo** keeps the last 1,000 steps, until you reload or leave the attic, or another tab changes that attic.

It's written in Stet, whose pages are experimental. It has only been tried in Chromium.

    stet run --watch      # serves the page
    stet test             # runs the tests
    stet test --scripts   # also listens to the built page, and looks at it, in Chromium
    stet prove            # proves the claims
    stet release          # writes the site to site/dist

## Working it out

A tile's **options** are its mark, or else whatever isn't crossed off, dry included. It **must** drip on a beat if all its options do, **may** if only some do, and **can't** if none does, or if it has no options. "Could" means must or may.

These must always hold:

- Apart from pointing out a mistake, each hint follows from just the clues that it names, and the marks and crossings as they stand.
- From any notes, taking hints alone solves the attic.
- With the strips on, Use silences never crosses off the right answer. With them off, it gives nothing away.

And these are the other rules:

- **Use silences,** or S, crosses off each rhythm of the selected tile that drips on a silent beat of its row or column. With the strips off, it uses only the beats that are jotted as silent, right or wrong. It's one step for Undo, or none if nothing changes. It never marks or restores anything, and leaves a marked tile or a solved attic alone.
- **A beat with no jot is blank,** which looks and reads differently from a silent one, on strips and pans. Tapping goes blank, silent, single, crowded, blank. A silent jot counts as work. Earlier pages saved no silent jots, so the beats that they showed as silent are now blank.
- **An unmarked tile with crossings** shows "N left" inside a dial, which has a solid dot for must, a ring for may and a speck for can't. A screen reader gets its options.
- **A hint points out a mistake first.** Otherwise it's about one unmarked tile, and is of the first kind here that applies anywhere. Kinds 2 and 3 always remove an option, and no hint looks at the jots.
  1. The tile has one option left.
  2. The true silences of its row and column forbid some options.
  3. One beat of one of its lines decides whether it drips then. It does if the beat is single and no other tile there could drip, or crowded and only one other could. It doesn't if the beat is single and another tile must.
- **Within a kind,** a hint takes the step that leaves the fewest options. Ties go to the first tile in reading order, then row before column, then the earliest beat.
- **A hint selects its tile,** gives its reason, and says what's left, listing up to four options and counting more. Kind 3 names the line, and names and highlights the beat, on its strip and its pan, and the other tile if there's one.
- **A hint's button** fills in the tile if one option is left, and otherwise crosses off the rest. Either is one step for Undo, and changes only that tile.
- **A hint stays while it's worked through by hand,** keeps what's left up to date, and goes for good once it's carried out. One that leaves a single option, from the start or after your crossings, stays until that's marked.
- **A hint also goes for good once it no longer follows:** its reason has stopped holding, it would now leave an option that it didn't at first, or its tile has been marked or has had its answer crossed off.

## Taking out your leaks

These must always hold:

- Others tells you nothing, in writing, flags or sound, that the pan's strip and your marks don't. Two pans with the same strip give the same Others for any marks.
- Whatever Others writes is what it plays, beat for beat, from half a second after the last change of marks.
- The switch changes none of your work, and no pan's own sound.

And these are the other rules:

- **Take out my leaks** is off at first, and is kept between visits. While it's on, each Yours strip gives way to Others.
- **On each beat, every marked leak of the line that drips then takes one drip away,** whether it's right or wrong. Crossings and jots take nothing away. What remains is silent, single or crowded, and sounds as any pan does. Others follows the marks even while it plays.
- **Others counts every crowded beat as two drips.** One marked drip leaves it single, and two or more leave it silent. Either way it's flagged "may be more", with a small +, and never "too many". It plays as plain single or silent, so by ear it may hide a drip.
- **A silent or single beat with more drips marked than it has** is silent, and flagged "too many".
- **With Written strips off,** Others still plays, but its beats are blank, have no flags and can't be tapped.
- **Turning the switch stops Yours or Others,** even if it's turned in another tab. Anything else plays on. It's no step for Undo.

## Keeping time

This must always hold:

- A pan, Yours or Others keeps strict time through any hold-up of the page of 300 ms or less, at any tempo.

And these are the other rules:

- **The sound may take half a second** to follow a change of marks, tempo or metronome, since each beat is sent to the speaker 450 ms ahead. What's written changes at once.
- **Starting, stopping and changing pans** take about a tenth of a second at most, and the playhead stays with the sound.

## High-contrast themes

This must always hold:

- Whatever a strip plays can be seen on it, under any theme, while the strips are on.

With the browser's forced colors on, light or dark, shapes say all that the usual colors do:

- **On a strip,** a beat with too many is filled in, and one that may be more has its +. The playhead is a thick ring, a tried beat has a line down each side, and a hint's beat has a dashed ring.
- **The selected tile,** its mark among the choices and a playing button have the theme's highlight. A sounding tile has a thick frame, and a hint's other tile a dashed one. A crossed-off choice is faded and struck through.
- **Pans** keep their own colors.

## Your work and the keys

These must always hold:

- Nothing that happens to one attic's saved work changes another attic's work or lamp.
- While Rule out is on, D and the numbers never give a tile a mark, and change only the selected tile.
- Start over clears only the attic that it asked about, and only once the player agrees.

And these are the other rules:

- **An attic whose saved work can't be read** opens blank, with a notice. It can be played and saved as usual, and the unreadable text is kept aside. Work from when all attics shared one record carries over, but for any attic that's spoiled in it. If none of it can be read, the notice says so. If the damage can't be put down to particular attics, as when that record is cut short, a notice says that some work may be missing. Those two notices come each time that the page opens, until something is saved.
- **Each attic has its own records** in the browser, `sheet/ID` and `lamp/ID`, so a spoiled sheet leaves even its own lamp lit. Unreadable text is copied under `unread/` before it's replaced. The shared record, `progress`, is never written, and stands in for any attic that has no sheet of its own. So after a rollback, the old page would show only the work that it had saved itself.
- **If the browser refuses a save,** the page says so, and tries again at the next one.
- **Of the tiles, Tab stops only on the selected one,** and the arrows reach the others. A tile that has the focus is always the selected one.
- **While Rule out is on,** D crosses off dry, or restores it. A number crosses off every rhythm of its spacing, or restores them if they're all crossed off. Either is one step for Undo. A mark that gets crossed off comes off.
- **Start over asks first,** unless nothing is written. Undo brings the work back, and a lit lamp stays lit. If another attic opens meanwhile, the question goes.
- **Attics lists as Unfinished** each fresh or daily attic that has a mark, a crossing or a jot, and has never been solved. They go from Drizzle to Tempest, and then by rising number. One whose work can't be read counts as blank.
- **An address that names no attic** opens the last one that was open, or else the first, with a notice. An address with no attic in it gets none, and that includes an empty `?attic=`.
- **A notice** can be dismissed. One about unreadable work or a link goes when another attic is opened, but that of a refused save stays.

## Limits

- On a phone, a hint is below the choices, so showing it can scroll the top tiles out of view.
- The playhead doesn't allow for the delay of wireless headphones, which could be most of a brisk beat.
- A browser that's killed may lose its last minute of work.
- A hold-up of over 300 ms may stretch one beat.
- On a phone, the notice of a refused save can cover the last row of choices.
- The browser's storage fills after about 600 tempests solved by hints, and nothing clears old attics.
- With a 24-pixel font at a width of 390, the page scrolls sideways.
- D does nothing on a Russian keyboard.

## The rules, and what's proved

The proofs are about how each rule is worked out. How the page uses those answers is only tested. That covers everything that's drawn or put into words, and that each button, key and switch does the right thing to the right attic, line and tile. Start over, Undo, addresses, the focus and working in two tabs are only tested too. The last column has what else is left to the tests.

| Rule | Proved | Only tested |
|-|-|-|
| A tile is dry, or drips every 2, 3, 4 or 6 beats. | A dry tile never drips. A leak has one of those spacings, starts on its first beat and keeps its spacing all the way round the loop (`rhythm`). | That all four spacings are offered. |
| Each row and column drips into its own pan. | Every tile is counted once in its row's pan, once in its column's, and in no other (`grid`). | |
| A clue says only silent, single or crowded. | Those mean no drips, one, and two or more among the tiles of that row or column (`attic`). | |
| The sound and the strip come from the same counts. | A single beat has one plink, a crowded beat one splash, and a silent beat neither (`sound`). A pan, **Yours** and **Others** each take their sounds from their own strip, round and round from beat 1 (`track`). The speaker is given just those sounds, in order, with no beat skipped or repeated (`player`, `app`). | That they come out of the real speaker as the right sounds, follow your marks while they play, and stop when something else is played, or when the strip of Yours or Others goes. |
| Others is the pan without your leaks. | Each beat is the pan's drips less the marked ones, with a crowded beat counted as two. It may be more just when it's crowded and has a marked drip, and has too many just when it isn't crowded and more are marked than it has. If your marks on that line are right, no beat has too many or a drip that isn't there, and each unflagged beat is just what the remaining tiles would sound like alone (`attic`). Crossings and jots don't count as marks (`sheet`). | |
| Others tells no more than the strip and your marks. | For any marks, two pans with the same strip give Others the same beats and flags (`attic`), and the same sounds (`track`). | |
| Take out my leaks changes no work, and no pan's sound. | Only that the switch itself never saves an attic's work (`preferences`). | That nothing else reacts to the switch by changing your work, Undo, a hint or a pan's sound. That it's kept, and stops Yours and Others and nothing else. |
| The beats keep time. | A beat never starts earlier than it was planned (`speaker`). Stopping a track, or starting one, tells the speaker to drop the beats that are waiting (`player`). The list of sounds to make in advance has every one that will be played (`track`). | That each beat is planned for when the last one ends, that those sounds are ready in time, that a hold-up of 300 ms changes nothing and a longer one stretches only one beat, that the speaker does drop those beats, that changes are followed in half a second, and that the playhead stays with the sound. |
| The metronome marks beat 1, and can't be taken for a drip. | With the metronome, a pan, **Yours** and **Others** have a knock on beat 1 and a tick on every other beat. Without it, they have only drips (`sound`, `track`). | That the knock is over an octave below either drip, and faint on a speaker with no bass, and that the tick is fainter still. |
| No puzzle depends on finer differences in loudness. | No other attic of its size has the same clues as a puzzle's answer (`puzzle`, `solver`). You win exactly when your marks are that answer, with unmarked tiles counting as dry (`puzzle`, `sheet`). | That a plink and a splash differ in pitch, with about the same energy. |
| The solved attic is the piece. | It lasts eight bars (`track`). Every note is a real drip, and no drip is struck twice. If there's a leak, no bar is silent. A pan that has joined plays all of its drips to the end, and by the third bar all have joined (`piece`). | The order in which the pans join, the pitches, the tuning and the playing, and that ten pans at once don't clip. |
| A tile must, may or can't drip. | Its options are its mark, or else all that isn't crossed off (`sheet`). Must, may and can't mean that all, only some and none of them drip on that beat (`chance`). | |
| Use silences keeps the answer, and gives nothing away. | On an unmarked tile of an unsolved attic, it crosses off just the rhythms that drip on a silent beat. With the strips on, that's never the answer. With them off, only your jots say what's silent. It changes no mark, no jot and no other tile, and restores nothing (`silences`). | Finding the jot for a beat. |
| A hint says nothing false. | It points out a mistake exactly when a tile has a wrong mark or its answer crossed off, and picks such a tile. Any other hint is about an unmarked tile, and its reason fits the clues and your notes. It leaves just the options that its reason allows, and the answer is one of them. A hint that's showing is checked again at each change, and goes if it's no longer true (`hint`, `step`). | Which step is chosen. |
| A hint stays until it's carried out. | While it still follows and the attic is unsolved, a hint stays just as long as it leaves one option to mark, or has any to cross off. One about a mistake stays until that's mended (`hint`). | That it doesn't come back. |
| A hint skips no step. | Unless it points out a mistake, a hint follows from your marks, your crossings and the clues in its reason. No other clue is needed (`step`, `hint`). | |
| Hints alone solve the attic. | Whatever your notes, a puzzle that isn't solved has a hint. Carrying one out gives its tile the right mark, or else crosses off some of its wrong options, and changes no other tile (`hint`, `no_dead_end`). | That a whole run of hints comes to an end. |
| Writing one note doesn't lose another. | Marking or ruling out a rhythm changes only that tile's mark and that rhythm's crossing. Marking by a number key changes only the mark, Erase only its tile, and a jot only its beat (`sheet`). | Which rhythm a number key picks, and what a jot becomes. |
| Ruling out never gives a mark. | Crossing off a spacing crosses off just its rhythms, or restores them if all were crossed off. Like crossing off dry, it changes no other tile, gives no mark, and takes one off only if that's crossed off (`sheet`). | |
| One attic's saved work can't change another's. | Saving under one attic's name writes only that name's sheet and lamp in the browser, and copies of unreadable text. Whatever those hold, the work and lamp under any other name read the same (`saves`). | That no two attics share a name. That the page's own copy of the saved work is right, including work that the browser has refused. That an edit reads back, that damage in the old shared record keeps to its attic, and that unreadable text is kept. |
| Attics lists what's unfinished. | Of the saved attics that it finds, it lists just the fresh and daily ones that have readable work and an unlit lamp (`saves`). | Finding them, and that their order is from Drizzle to Tempest and then by number. |

A solver that never guesses checks each attic every time it's made into a puzzle, and refuses it unless the clues settle every tile. The proof is that whatever it accepts has one answer. It's only tested that it accepts the tour's attics, and that the search for a fresh attic ends.

The proofs don't rule out a crash or a hang, and they take Stet's libraries on trust. Those about what the speaker is given, the switch and saving also rely on Stet's experimental model of a page.

The page tests listen through a fake speaker. The scripts in test/ listen to the real one, by rendering the built page's Web Audio offline in Chromium. Its timers run a little late, and a test can stall the page or slow its synthesis. They don't measure real speed. By hand, in real time, a pan kept time at each tempo through eight hold-ups of 300 ms. With the processor slowed four times, a pan at Steady and Yours at Brisk kept time through 20 marks. At that speed, a dense piece took a second to start. Nobody has yet judged the sound by ear.

High-contrast themes are only tested, under Chromium's emulation of a light and a dark one. Scripts take pictures of the ceiling, the notebook, the score, Attics and How to play, at a desktop's size. They check that each word and mark has a contrast of 3 to 1 with its ground, and that each state shows, such as selected, playing or flagged.

## The code

It's in site/src, with each file's tests and styles beside it.

- **Rules:** `rhythm`, `grid`, `attic`, `solver`, `puzzle`, `sheet`, `chance`, `silences`, `step`, `hint` and `old_save`. `no_dead_end` has only proofs.
- **Puzzles:** `tour`, `weather` and `level`. Links and saved work name a fresh attic by its seed, so a seed has to go on giving the same attic.
- **Sound:** `track`, `sound` and `piece` choose it, `synth` works out its samples, and `speaker` plays them.
- **State:** `address`, `game`, `saves`, `player`, `preferences` and `keys`. The rest are views, starting from `app`.

The page uses Stet's look, icons, dialog, tooltips, shortcuts and undo. It leaves out extra/data_table, since the strips and the score are drawings with nothing to sort or filter. It leaves out toasts, since a hint has to stay beside the strips while it's read, and a notice that stays until it's dismissed would cover the tiles or the notebook on a phone. It also leaves out list_keys, which moves along only one axis.
