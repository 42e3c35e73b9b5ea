# Reviews

## 2027-01-09, of 48d3f3e

I drove the built page in Chromium, with a mouse and with emulated touch. These all held:

- The scores and verdicts of 460 generated designs matched a separate 60-digit calculation. They had
  1 to 3 runs and 0 to 20 images discarded, and 300 were crowded scans of a minute or so at most.
- About 40 suggestions kept their trials, locks and lengths, and scored no worse by that
  calculation. Their BIDS and CSV files had the right times, each on its own clock.
- Odd numbers and names, keys pressed behind dialogs, a file opened twice or cut short, full
  storage, and a second tab's edits while the first was frozen or away.
- The largest design. It loads and takes an edit in under a second, and all 128 FSL files arrive.

### Bug

1. **On a touch screen, a time that's typed for a trial is lost without a word.**
   - **Input:** in "Faces and houses", tap the Houses trial at 11.8 s, type 14 in "Starts at", and
     tap an empty part of the tracks, without pressing Enter.
   - **Right answer:** the trial starts at 14 s. It does after the same steps with a mouse, and
     after a tap on another trial, on "Next trial" or on the caption "Whole scan". Tapping elsewhere
     is the usual way to finish with a phone's number pad.
   - **What it did:** the fields go away, the trial stays at 11.8 s, there's no notice and nothing
     to undo, and the CSV has 11.8. A picture's length is lost in the same way (3 was typed, and 1.5
     kept). So is the start if she holds and drags another trial in place of the tap. The lost start
     was seen at widths of 390 and 1024 pixels.

### For the owner to decide

I saw each of these. They look deliberate, or README.md allows them, but they could hurt a user.

1. **"Save the design" saves her own arrangement while the suggestion is showing,** and doesn't say
   so, though Export gives the suggestion. Untangle the first example to 39.3, save and reload: both
   the file and the page have the 18.4 design, so nothing she can open matches times that she
   exported. Renaming the experiment or adding a run also drops the suggestion with no notice, and
   Undo doesn't bring it back. Should the page ask first?
2. **A condition that fills the whole scan gets a high score against a baseline that's never
   shown.** In "New experiment", give Faces two trials of 60 s. It scores 54.3, nearly all from the
   rise in the first few images: 16.3 with 2 discarded, and 1.00 with 5. With 16 it says that the
   kept images "catch too little of the response", though it's at full height in all of them. Should
   it say that Faces can't be told from the baseline?
3. **The CSV changes some names.** "+Reward" is written as `'+Reward`, and so is any name that a
   spreadsheet could run as a formula, while BIDS has `+Reward`. She runs her stimuli from the CSV,
   where a script that looks for the name won't find it. Neither the page nor README.md says so.
4. **A trial that's given another condition keeps its old lengths.** In "Four kinds of picture",
   make Tools last 3 s, and change the first trial from Animals to Tools. It lasts 1 s, and the
   other Tools trials 3 s. README.md doesn't say so.
5. **A lock doesn't stop an edit to the trial's condition.** Making Rest last 12 s lengthens the
   locked Rest, with no notice.
6. **Names are refused for steps that don't exist.** In "New experiment", Faces has no cue or rest,
   but "Faces cue" and "Faces rest" get "Another condition already has that name."
7. **Two runs that must alternate stay in one order.** In the first example, allow 1 in a row, add a
   run and untangle. The repeat stays, and the page names it.

README.md's gap about near copies didn't show in any of the 460 designs.
