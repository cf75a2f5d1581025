# Reviews

## 2027-01-08, at cbc2206

One bug, which shows only under a high-contrast theme. I found no lost work, panic, wrong sound or wrong hint.

Here 3@1 is short for "every 3 from beat 1". In a strip, `.` is silent, `o` single, `X` crowded and `!` flagged.

### Bug

**1. Under a high-contrast theme, Yours hides drips that it plays, and Others loses its flags.**

- **Input.** Turn on forced colors, as a Windows contrast theme does. I used Chromium's emulation of `forced-colors: active`. In attic 3, mark A1 as 3@1, and play Yours for column 1. Then turn on Take out my leaks.
- **Right answer.** Yours shows drips on beats 1, 4, 7 and 10, with all but 7 flagged, since SPEC.md has the sound and the strip always agree. Others is `!oo..o.o..oo` and `!.o!.....!o.`, since README.md flags each beat that has too many.
- **What it did.** With the light theme, Yours plays all four drips, but shows only beat 7's. The other three cells are empty, so the wrong mark seems to fit inside the pan. With the light or the dark theme, Others shows `.oo..o.o..oo` and `..o.......o.`, with each flagged beat just like a silent one.
- **Also under those themes,** a strip has no playhead, and a crossed-off choice has only a nick in its digit to tell it from the rest. The labels for a screen reader are right.

### For the owner to decide

1. **Others and Yours play on after their strip has gone.** In attic 3, play Others for row A, and click B2. It goes on playing `.ooo.ooo.ooo`, while the two Others on screen read `....o.....o.` and `.o.ooo.o.ooo`. There's no playhead or stop button, and the only sign is that row A's tiles stay lit. Escape stops it, but a phone has no Escape. Should it stop, follow the selection, or stay so?
2. **Others tells two drips from three,** as README.md says, though SPEC.md has clues reveal only silent, single or crowded. In tempest-0, beat 1 of row C is crowded. Marking 4@1 on one, two and then three of its tiles makes it single, silent and then flagged, which gives away that there are just two. The ticket's words ask for this, and no puzzle needs it.
3. **Undo keeps only the last 1,000 steps,** though README.md says that it lasts until you reload or leave. After 1,003 edits, the first couldn't be undone. Each tap of a jot is a step, but few players will get that far.
4. **A fresh attic whose work is spoiled drops out of Unfinished with no notice,** as README.md allows. With one word of tempest-7 spoiled in the old shared record, Attics no longer listed it, and nothing said why. Only its address leads back to it.

### What I tried

All of it was on the built page, in headless Chromium.

- **Play.** I compared the page with a model of my own over 3,300 random steps in eleven attics, up to `tempest-4294967295`. They were marks, crossings, keys, jots, switches, Undo, Redo, reloads and about 900 hints. Every tile, strip and hint agreed, and a plain search found one answer for each attic.
- **Sound.** With right and wrong marks, what Others sent to Web Audio matched its strip on all eight lines of attic 12. It also played rightly with the strips off.
- **Saved work.** I tried two tabs, Back during Start over, a page restored by Back after another tab had saved, and full and blocked storage. I also tried spoiled preferences, impossible sheets, a sheet cut short while it was open, and an old shared record that was spoiled, cut short or empty.
- **Input.** I tried sixteen odd addresses, today's shower in three time zones, double clicks, a held Enter, capitals, and keys after the focused button had gone.
- **Size.** With touch emulated, attic 12 keeps README.md's sizes at 390 by 664 and 320 by 568. The slowest of 300 tempests opened in 0.13 seconds.
- **Not tried:** another browser, a real phone, a screen reader, listening by ear, and the limits that the owner has accepted already.
