# Reviews

## 2027-01-08, at cbc2206

One bug, which shows only under a high-contrast theme. I found no lost work, panic, wrong sound or wrong hint.

Here 3@1 is short for "every 3 from beat 1". In a strip, `.` is silent, `o` single, `X` crowded and `!` flagged.

### Bug

**1. Under a high-contrast theme, Yours hides drips that it plays, and Others loses its flags.**

- **Input.** Turn on forced colors, as a Windows contrast theme does. I used Chromium's emulation of `forced-colors: active`. In attic 3, mark A1 as 3@1, and play Yours for column 1. Then turn on Take out my leaks.
- **Right answer.** Yours shows drips on beats 1, 4, 7 and 10, with all but 7 flagged, since SPEC.md has the sound and the strip always agree. Others is `!oo..o.o..oo` and `!.o!.....!o.`, since README.md flags each beat that has too many.
- **What it did.** With the light theme, Yours plays all four drips, but shows only beat 7's. The other three cells are empty, so the wrong mark seems to fit inside the pan. With the light or the dark theme, Others shows `.oo..o.o..oo` and `..o.......o.`, with each flagged beat just like a silent one.
- **Also under those themes,** a strip has no playhead, and a crossed-off choice has only a nick in its digit to tell it from the rest. The labels for a screen reader are right.

### For the owner to decide

1. **Others and Yours play on after their strip has gone.** In attic 3, play Others for row A, and click B2. It goes on playing `.ooo.ooo.ooo`, while the two Others on screen read `....o.....o.` and `.o.ooo.o.ooo`. There's no playhead or stop button, and the only sign is that row A's tiles stay lit. Escape stops it, but a phone has no Escape. Should it stop, follow the selection, or stay so?
2. **Others tells two drips from three,** as README.md says, though SPEC.md has clues reveal only silent, single or crowded. In tempest-0, beat 1 of row C is crowded. Marking 4@1 on one, two and then three of its tiles makes it single, silent and then flagged, which gives away that there are just two. The ticket's words ask for this, and no puzzle needs it.
3. **Undo keeps only the last 1,000 steps,** though README.md says that it lasts until you reload or leave. After 1,003 edits, the first couldn't be undone. Each tap of a jot is a step, but few players will get that far.
4. **A fresh attic whose work is spoiled drops out of Unfinished with no notice,** as README.md allows. With one word of tempest-7 spoiled in the old shared record, Attics no longer listed it, and nothing said why. Only its address leads back to it.

### What I tried

All of it was on the built page, in headless Chromium.

- **Play.** I compared the page with a model of my own over 3,300 random steps in eleven attics, up to `tempest-4294967295`. They were marks, crossings, keys, jots, switches, Undo, Redo, reloads and about 900 hints. Every tile, strip and hint agreed, and a plain search found one answer for each attic.
- **Sound.** With right and wrong marks, what Others sent to Web Audio matched its strip on all eight lines of attic 12. It also played rightly with the strips off.
- **Saved work.** I tried two tabs, Back during Start over, a page restored by Back after another tab had saved, and full and blocked storage. I also tried spoiled preferences, impossible sheets, a sheet cut short while it was open, and an old shared record that was spoiled, cut short or empty.
- **Input.** I tried sixteen odd addresses, today's shower in three time zones, double clicks, a held Enter, capitals, and keys after the focused button had gone.
- **Size.** With touch emulated, attic 12 keeps README.md's sizes at 390 by 664 and 320 by 568. The slowest of 300 tempests opened in 0.13 seconds.
- **Not tried:** another browser, a real phone, a screen reader, listening by ear, and the limits that the owner has accepted already.

## 2027-01-08, a second look, at 8242de9

One small bug, in a hint. I found no panic, wrong sound, false hint or work lost without a notice. The code is the same as in the review above, so its bug and questions still stand.

### Bug

**1. A hint that has come down to one option goes before that option is marked.**

- **Input.** In a new browser, open attic 4. Ask for a hint, and take it, which marks B1 dry. Ask again: the silences leave dry or 4@1 for A2. Right-click dry to cross it off. The hint now ends "Only every 4 from beat 1 is left for A2", and its button is "Fill in A2 for me". Press S.
- **Right answer.** The hint and its button stay. README.md says that a hint stays while it's worked through by hand, keeps what's left up to date, and if it leaves a single option, is carried out by marking it. The attic's first hint, which ends "Only dry is left for B1", does stay after S.
- **What it did.** The hint went, with A2 unmarked and showing "1 left". No work is lost, and asking again gives a hint that fills in A2.

### For the owner to decide

1. **Marking a tile can stretch a beat on a slow device.** README.md says only that a very slow device may play late, and that a piece kept time with the processor slowed four times. At that same speed, in attic 12, I played pan A at Steady and made 20 marks. Nineteen beats grew from 360 ms to between 500 and 660, and in another run one reached 890. By ear, that could pass for an extra silent beat. With Others playing, ten grew. Left alone, the pan kept time. At full speed, those marks made no beat late, though 66 hints taken in quick succession made four late. This machine draws without a GPU, so try it on a cheap phone.
2. **The browser's storage fills in the end, and nothing on the page clears old attics.** A solved attic keeps all its crossings. Solved by hints, a daily shower took 4,500 characters and a tempest 8,700, and Chromium had room for 1,148 and 599 copies of those. After that, I used silences on all sixteen tiles of tempest-3. The page said that it couldn't save, and a reload kept only three. Attics doesn't list solved fresh attics, so the player would have to start each over by its address, or clear the site's data and lose every lamp.
3. **On a phone, the notice of a refused save covers choices.** At 390 by 664 in attic 12, with storage full, it hides all six choices for every 6 beats until you scroll. If it's dismissed, the next mark brings it back. It also stays when another attic is opened, which a test expects and seems right, though README.md says that a notice about saved work goes then.
4. **With very large text, the notebook runs off a phone's side.** At a width of 390 with the browser's font at 24 pixels, most of Start over is off screen, and the page scrolls sideways. It fits with the font at 20. With the usual font, it fits a width of 300, but not 280.

### What I tried

All of it was on the built page, in headless Chromium.

- **Upgrades.** I built four earlier pages (fa3b82c, c125a28, dc9d2c7 and 0e96481), worked in each, and opened today's page on what it had saved. Marks, crossings, jots and preferences carried over, and sixteen addresses gave the same pans in all five. With an old tab left open, nothing that the new one had saved was lost.
- **Sound in real time.** A pan kept exact time for 375 brisk beats, and picked up after its audio was suspended. It kept time with an audio buffer of 80 ms, and about one beat in four was late with one of 170. The three densest of 400 tempests, with up to nine pans at once, struck as many notes as drips in their last bar, and didn't clip.
- **Puzzles.** A search of my own found just one answer, with the right number of leaks, for every daily shower of 2027 to 2029 and 1,000 other fresh attics. No two of one weather were the same.
- **Keys and taps.** I tried key events as AZERTY, QWERTZ, Dvorak and Russian keyboards and the number pad send them. On a Russian one, Undo works, but D doesn't. I also tried keys behind Attics and How to play, Back with Attics open, fast taps on jots, Undo and pans, double taps on buttons that then go away, and sixteen odd addresses.
- **Looks.** I tried eight window sizes, from 320 by 225 to 1366 by 650, with the score and How to play. I also tried dark mode, Chromium's automatic darkening, more contrast and reduced motion.
- **Not tried:** another browser, a real phone or its long press, a screen reader, listening by ear, and the site that `stet release` writes.
