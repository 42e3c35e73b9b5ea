# Reviews

Nothing below is open. Both bugs are fixed, and so are the owner's choices from the questions: what
Save writes, the names that the CSV changes, and unpicked text in a comparison. On the others, the
owner has kept the page's behavior.

## 2027-01-09, of 48d3f3e

I drove the built page in Chromium, with a mouse and with emulated touch. These all held:

- The scores and verdicts of 460 generated designs matched a separate 60-digit calculation. They had
  1 to 3 runs and 0 to 20 images discarded, and 300 were crowded scans of a minute or so at most.
- About 40 suggestions kept their trials, locks and lengths, and scored no worse by that
  calculation. Their BIDS and CSV files had the right times, each on its own clock.
- Odd numbers and names, keys pressed behind dialogs, a file opened twice or cut short, full
  storage, and a second tab's edits while the first was frozen or away.
- The largest design. It loads and takes an edit in under a second, and all 128 FSL files arrive.

### Bug

1. **On a touch screen, a time that's typed for a trial is lost without a word.**
   - **Input:** in "Faces and houses", tap the Houses trial at 11.8 s, type 14 in "Starts at", and
     tap an empty part of the tracks, without pressing Enter.
   - **Right answer:** the trial starts at 14 s. It does after the same steps with a mouse, and
     after a tap on another trial, on "Next trial" or on the caption "Whole scan". Tapping elsewhere
     is the usual way to finish with a phone's number pad.
   - **What it did:** the fields go away, the trial stays at 11.8 s, there's no notice and nothing
     to undo, and the CSV has 11.8. A picture's length is lost in the same way (3 was typed, and 1.5
     kept). So is the start if she holds and drags another trial in place of the tap. The lost start
     was seen at widths of 390 and 1024 pixels.

### For the owner to decide

I saw each of these. They look deliberate, or README.md allows them, but they could hurt a user.

1. **"Save the design" saves her own arrangement while the suggestion is showing,** and doesn't say
   so, though Export gives the suggestion. Untangle the first example to 39.3, save and reload: both
   the file and the page have the 18.4 design, so nothing she can open matches times that she
   exported. Renaming the experiment or adding a run also drops the suggestion with no notice, and
   Undo doesn't bring it back. Should the page ask first?
2. **A condition that fills the whole scan gets a high score against a baseline that's never
   shown.** In "New experiment", give Faces two trials of 60 s. It scores 54.3, nearly all from the
   rise in the first few images: 16.3 with 2 discarded, and 1.00 with 5. With 16 it says that the
   kept images "catch too little of the response", though it's at full height in all of them. Should
   it say that Faces can't be told from the baseline?
3. **The CSV changes some names.** "+Reward" is written as `'+Reward`, and so is any name that a
   spreadsheet could run as a formula, while BIDS has `+Reward`. She runs her stimuli from the CSV,
   where a script that looks for the name won't find it. Neither the page nor README.md says so.
4. **A trial that's given another condition keeps its old lengths.** In "Four kinds of picture",
   make Tools last 3 s, and change the first trial from Animals to Tools. It lasts 1 s, and the
   other Tools trials 3 s. README.md doesn't say so.
5. **A lock doesn't stop an edit to the trial's condition.** Making Rest last 12 s lengthens the
   locked Rest, with no notice.
6. **Names are refused for steps that don't exist.** In "New experiment", Faces has no cue or rest,
   but "Faces cue" and "Faces rest" get "Another condition already has that name."
7. **Two runs that must alternate stay in one order.** In the first example, allow 1 in a row, add a
   run and untangle. The repeat stays, and the page names it.

README.md's gap about near copies didn't show in any of the 460 designs.

## 2027-01-09, of aadf758

The code is as it was in the review above, so I looked elsewhere: at locks that meet the limits, and
at the controls. I drove the built page in Chromium. These all held:

- About 4,800 random clicks, drags, keys and entries, with keys pressed during drags. Nothing
  panicked, and the tracks always matched the saved design. In each of the 44 sessions, Undo led
  back to the start, Redo to the end, and the design opened again.
- All 400 rows of the export table matched the CSV, while switching between Mine and Suggested.
- Six browser languages, with decimal commas. The CSV and BIDS files kept their decimal points.
- Untangling and exporting once the network had gone, and closing the tab straight after an edit.
- Double clicks on the search's buttons, double taps, and a phone held sideways.
- The reasons for tangles, in about 300 designs whose cues were close to their pictures. None
  blamed drift.

### Bug

1. **With a locked trial in the blank start, Untangle moves other trials into it.**
   - **Input:** in "Faces and houses", discard 5 images, which is 10 s. Add a trial to Rest, make it
     2 s long, start it at 0 and lock it, as for a "get ready" screen. Press Space evenly, which
     puts the first cue at 13.3 s. Then press Untangle.
   - **Right answer:** no unlocked trial starts before 10 s. The ticket and README.md say that
     Untangle tries to keep that time blank, and she had no cue or picture in it. There's room, and
     it needn't cost any score: this design, with the Rest and its first cue at 10 s, can score
     38.3 against her 17.6. Without the Rest, six searches out of six kept the time blank.
   - **What it did:** seven searches out of seven put a trial at 4.7 to 5.6 s, and scored 38.3 to
     38.7. One BIDS file had "Houses cue" at -4.5. Nothing new warns her: the warning about the
     blank start and the dialog's note on negative times both apply to her Rest already. In "Four
     kinds of picture", the same steps put one or two pictures before 10 s in three searches of six.
   - **The blank ending goes the same way.** In "Faces and houses", lock a 2 s Rest at 208 s. Her
     last picture ends at 197.8 s, and the ending starts at 202 s. Five suggestions out of five
     ended it at 202.4 to 203.4 s, and none of five did without the Rest.

### For the owner to decide

I saw each of these too.

1. **Untangle never changes how many trials come before a lock,** so it can miss limits that the
   scan has room for. In "Faces and houses", make the scan 400 s long and the shortest gap 6 s.
   After 96,000 moves there are still 12 trials before the Rest, with gaps as short as 4.1 s, and
   the last 80 s are empty. With two trials moved past the Rest first, one search meets every limit
   and scores 33.5, up from 30.9. Likewise, lock the trial at 11.8 s and discard 5: a trial stays at
   7.8 s. Should trials cross locks, or should README.md and the help say that they don't?
2. **A suggestion can break her limits in a run that isn't showing, with no warning in sight.** In
   "Faces and houses", add a run, make it 160 s long, and make the shortest gap 3 s. Show run 1,
   untangle and export. Run 2 is outside the gaps and the ending, but that's said only while run 2
   and "Search limits" are both showing. The export dialog warns of other runs' tangles, but not of
   this.
3. **A name that's typed in a comparison but not picked is dropped.** Choose Houses, type "Faces"
   under "Minus the average response to", and press Save. It adds "Houses vs baseline", with no
   notice. And typing "Houses" and pressing Enter picks "Houses cue", though "Houses" is offered.
4. **Adding a step to a condition resets the waits that Untangle found.** Take a suggestion for
   "Faces and houses", and add a rest to Faces. All 12 of its waits go back to 1.5 s, and the score
   falls from 39.6 to 23.2. The form only hints at this, and there's no notice.
5. **Holding a key can use up Undo.** It keeps 200 steps, which README.md doesn't say, and each
   repeat of "." is one. Delete a run, and hold "." until a trial has moved 21 s. The run can't be
   brought back, though the page had said "Undo brings it back."
6. **A double click on "Delete run 3" deletes runs 3 and 2.** Each gets its own notice.
