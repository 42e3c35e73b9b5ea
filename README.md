# Untangling Brain Scan Trials

A page for planning the timing of an fMRI experiment. The brain's response to a picture takes many
seconds to rise and fade, so the responses to nearby trials pile up. This page draws that pile,
scores how precisely your comparisons could be estimated from it, and looks for gaps and an order
that do better. It runs in the browser, and has no server.

It's written in Stet, whose pages are experimental. It has been tried only in Chromium.

    stet run --watch    # serves it at http://127.0.0.1:8080
    stet test           # runs the tests, some of them in Chromium
    stet prove          # proves the claims
    stet release        # writes the site to site/dist

## Using it

1. Press **Play** to see the volunteer's screen, above the responses that are still piling up.
2. Arrange the trials. Drag one to move it, double-click it to lock it, and double-click a track to
   add one. A track's name opens its cues, pictures and rests, and its number of trials.
3. **Add a run** for each further scan, and switch between the runs by their tabs.
4. Add the **comparisons** that you care about, and set the limits on the search.
5. Press **Untangle**. Switch between your arrangement and the suggestion, and keep either.
6. **Export** the start times of the one that's showing, for BIDS, a spreadsheet or FSL.

The design is saved in the browser and can be saved as a file. Undo keeps the last 200 steps, and
each repeat of a held key is one. The browser keeps one design, so the page asks before another
replaces work that may be in no file. `?` opens the help, which lists the keys.

**Save the design** writes the arrangement that's showing, in every run, as Export does, and the
file opens as that arrangement. While there's a suggestion, a notice says which of the two was
saved. Saving doesn't take the suggestion, discard it or stop a search. The browser keeps only your
own arrangement, so a suggestion isn't kept until it's used or saved, as the export dialog says.

## The score

Each condition has one signal for its pictures and one for its cues, and a rest counts as baseline.
The model is SPM's canonical response, sampled at the start of each kept image, with a constant and
optional cosines for drift slower than 128 seconds. A comparison *c* scores 1 / cᵀ(XᵀX)⁻¹c, and the
overall score is the harmonic mean of those. Noise is taken to be independent from one image to the
next, so the score is for comparing timings, and isn't a power analysis.

A comparison gets a reason in place of a score in two cases:

- **No data:** the kept images haven't caught one of its signals. A signal is caught if its sum of
  squares about its mean is at least 0.001, where the response to one second peaks at 1. Below that,
  its standard error would be over 30 times the noise. It's still fitted, so it can tangle another.
- **Tangled:** overlap with other signals or with drift multiplies its variance by more than 10.
  That's the usual limit on variance inflation. Past it, an estimate rests on fine details of the
  response's shape, though least squares would still give a number.

A signal that matches a mix of the others to within 1e-10 of its size counts as a copy of them,
since floats can't tell it from one. Exact arithmetic could then give another comparison a lower
score, or call it tangled. That has been seen only in a scan with about as many signals as images.

## Several runs

A design has 1 to 8 runs. They share the conditions, comparisons, TR, images to discard, drift and
search limits, and each has its own trials, locks and length. The timeline, trial edits and numbers
of trials are for the run that's showing. A condition's steps change in every run, or in none if one
has no room. A design that was saved before there were runs opens as one run.

- **Scores.** Each run is scored alone. A comparison's score for the experiment is the sum over the
  runs that score it. If none does, it's "Tangled" if it's tangled in any, and otherwise "No data".
  The overall score is the harmonic mean of those sums, if every comparison has one.
- **Untangle** searches every run for as long as it would search one, and makes one suggestion. No
  trial changes run. The rules for a suggestion hold for each run, since any may be lost to head
  movement, and the experiment never scores worse either.
- **Repeats.** Two runs repeat if their trials have the same sequence of conditions, with at least
  two conditions in it. The page names them. The search tries to part them, as it tries to meet a
  limit, and never makes a pair repeat that didn't. Add your runs before you untangle. No run may
  score worse, so copies of one that's been untangled already often can't all be parted.
- **Export.** One press gives every run's files of one kind, each on that run's own clock,
  and all yours or all suggested. BIDS has a file for each run, the CSV has a first column `run`,
  and FSL has a file for each run and signal. A design with one run has no run numbers in its files.

## Discarded images

A scanner's first images are too bright to use. **Images to discard,** on the Scan tab, drops 0 to
20 of them from the start of every run. It moves no trial and changes no length, and a new TR keeps
the number. The examples have 0, and so does a design that was saved before there was a choice.

- **Scores,** reasons and drift use only the images that are kept.
- **The blank start** is the time before the first kept image, which the timeline shades. Untangle,
  Space evenly and adding a trial to the widest gap try to keep it blank, as they do the blank
  ending, and the warning about your limits names it. Set the number before you untangle. No run may
  score worse, so one that's been untangled already often can't be cleared.
- **A locked trial may stand in the blank start or ending,** as a "get ready" screen does. Untangle
  and Space evenly still try to keep the unlocked trials out of both, and the warning about your
  limits still counts the locked one. Untangle limits the gap beside it like any other, so clearing
  a long blank start may take a longer limit on gaps, or Space evenly first.
- **There are two clocks.** The BIDS and FSL files count from the first kept image. The CSV, the
  timeline and the dialog's table count from the first image taken.

## Names in the files

A spreadsheet mustn't run a name as a formula, so the CSV puts a `'` before an `=`, `@`, `+` or `-`
that starts a name, or that follows a comma or a semicolon in one. "+Reward" is written `'+Reward`,
and "CS+" as it is. A signed number such as "-1" is left alone too, though "-1 cue" isn't. The BIDS
file changes no name, but BIDS reads "n/a" as a missing value.

The export dialog quotes each name that the CSV changes, as it's written there, warns of "n/a", and
suggests renaming. Other names get no warning, and nor does a condition with no trials in any run.

## The rules that it keeps

**Proved,** for every design and every search, of the calls that return:

- **Rearranging keeps the trials.** Each run of a suggestion has the same trials and the same total
  length as yours. Each trial has the same steps, in the same order and of the same lengths. A
  locked trial keeps its start and its waits.
- **With "Vary waits" off, a suggestion keeps every wait.** Only the trials' starts can change.
  That's always so for a drag and for Space evenly.
- **A suggested run keeps your limits if your own run does.** If yours breaks some, the suggestion
  goes no further past any limit than yours does at its worst, and no further past them all in
  total. Measuring how far past them a run goes is only tested.
- **A suggestion moves no trial into a blank start or ending that held no trials, or only locked
  ones,** even if that run breaks your other limits.
- **The responses are read only at the kept images.** That the rest of the scoring, such as drift,
  leaves out the discarded images too is only tested.
- **A suggestion never lowers an overall score,** a run's or the experiment's. One comparison's
  score may fall, but never becomes "Tangled" or "No data". If yours has no overall score, the mean
  of the scores that it does have can fall only if another comparison gains a score. The search
  checks this of each arrangement that it keeps.
- **A suggestion never makes two runs repeat that didn't.**
- **A run that can't estimate a comparison adds nothing to its score,** which is the sum over the
  runs that can. If none can, it's "Tangled" exactly when it's tangled in one of them.
- **Adding or deleting a run leaves the others as they were,** and is refused only for a ninth run
  or the last one.
- **Trials never overlap,** or run past the end of the scan. Every arrangement is checked for this
  as it's made, and the proof is that none can skip the check.
- **A lock holds against edits to trials.** Adding, moving, retiming or deleting a trial, giving it
  another condition, and changing the scan's length leave every locked trial as it was. Changing or
  deleting a whole condition does reach its locked trials.
- **An edit that's refused changes nothing.**
- **A run doesn't score a comparison if it hasn't caught one of its signals,** and "No data" blames
  a signal only if it's under the limit of 0.001. Measuring a signal against that limit is only
  tested.
- **There's no overall score unless every comparison has one.**
- **The list of start times has one row for each step of the run,** with its start and length. On
  the clock of the first kept image, each row is earlier by just the time of the discarded images.
- **An export has a BIDS file for each run, or an FSL file for each run and signal.** With several
  runs, each file's name has its run's number. What's written in any file is only tested: that it
  has the right run's times, the right names and the right clock.

These proofs are about the functions in `site/src/rules/`, and take the scores as they're worked
out. That the scores and their mean are right is only tested. So is that the page calls those
functions with the right design and run, and that they return.

**Only tested:**

- The scores, and which comparisons are tangled. Differences, averages and the overall scores are
  compared on generated designs with a model that shares none of their code (`model.tests`), and on
  fixed ones with separate calculations. Some of those stand just on either side of each limit.
- Which signals the reason for a tangle names, and whether "No data" blames the discarded images.
- That with none discarded, scores and exports are as they were. Two designs that earlier versions
  saved are opened, and their files are compared byte for byte.
- That Space evenly and adding a trial keep the blank start and ending, and that the search can
  clear both of unlocked trials.
- That the exported files hold exactly the arrangement that was scored. Each kind is read back for
  generated designs and names, and scored again by the model. So are the page's own downloads, for
  a few designs and their suggestions.
- Which names the export dialog warns of.
- That a suggestion has as many trials before each lock as your own run.
- That the search finds anything better. It's a random search, so it may miss the best, and may find
  nothing if the scan has no room to meet your limits.
- That each run gains about as much as it would alone, that the search parts repeats, and which runs
  the page names as having one order.
- That an edit does what was asked, that saving a condition spares the others' locked trials and
  reaches every run, and that a design opens again after any edits, or from before there were runs.
- That a suggestion is shown and applied only for the design that it was made from, even if another
  tab changes it.
- That a saved file opens as the arrangement that was showing, yours or the suggested one.
- That the page asks before it replaces your work, that a form can't overwrite another tab's, and
  that no two FSL files get one name.
- That what's typed for a comparison or a trial isn't dropped. Touch is tried only as Chromium
  emulates it.
- That no number is cut off in a field or in the table of start times. The widest are tried in four
  windows, from 360 to 1440 pixels wide, in Chromium with the fonts that it finds.
- All else that the page draws.

## Where the brief was silent

- The limits for "No data" and "Tangled", above, are this page's reading of "cannot be separated".
- "Never worse" is about the overall score. One comparison may lose precision so that another
  gains more, and the page shows each one before and after.
- The search may vary the waits inside a trial, unless you turn that off. Nothing else can separate
  a cue from its own picture.
- The limits bind the search, and not your own edits. If you're outside them, the search tries to
  get within them first, but never suggests a score below yours. The limit on trials in a row
  doesn't apply if every trial has the same condition.
- A lock stops a trial from being moved or edited by itself. Changing or deleting its condition
  still applies to it.
- Untangle never changes how many trials come before a lock, so it can miss limits that the scan has
  room for. Drag trials past the lock to change that.
- A trial that's given another condition keeps its own lengths and waits if that condition has the
  same kinds of step in the same order. Otherwise it takes the condition's.
- If a condition's steps keep their kinds and order, its trials take only the lengths and waits that
  you changed, and keep the rest of their own. Otherwise, as when a step is added or removed, they
  take all of the condition's times, and lose any waits that Untangle found.
- What's typed in a trial's field is entered for that trial, or refused with a notice, however you
  leave the field. Any touch on the tracks leaves it, as a mouse's press does.
- A comparison isn't saved while either box holds text that hasn't been picked, spaces aside. Enter
  picks a name that's typed in full, in any case, or else the first that has the text in it. If the
  full name is in the comparison already, nothing is offered in its place.
- Removing a condition's last cue or picture deletes the comparisons that use it, with a notice.
- FSL files are named after their signals, and numbered too if two names differ only in case,
  spaces or punctuation other than + and -.
- Any change to the design discards a suggestion that hasn't been taken. So a run that's added while
  one is showing is a copy of your own arrangement.
- Only the last file that was opened or saved counts as a copy of your work, since it may have
  replaced an earlier one. So after you save a suggestion, the page asks before it replaces your
  own arrangement.
- A new condition has trials only in the run that's showing.
- A rest counts as a condition when two runs' orders are compared.
- Getting a run within the limits comes before parting it from another. A run gains less than it
  would alone if the rest of that gain would lower the experiment's score. Parting two runs may not
  cost either any score, as the owner has confirmed.
- A step that starts before the first kept image has a negative time in the BIDS and FSL files. It
  isn't left out or cut short, since its response can reach the images that are kept.
- A run may have all of its images discarded, if it's short and the TR is long. It then has "No
  data", and says why.
- If Space evenly has no room for both the blank start and the blank ending, the ending gives way
  first. It's never refused for the sake of either.
- If Undo or Redo changes only runs that aren't showing, the first of them is shown.
- Several files come as separate downloads, at about eight a second, so 128 take some 15 seconds.
  The browser may ask to allow them, and the page has to stay open until they've all come.
- Every tab shows the same design, at a run of its own choice. A condition's form is refused if
  another tab has changed that condition, or the number of runs, since the form was opened.
- Times are in tenths of a second. A run has at most 30 minutes and 400 trials, and a design at most
  8 conditions, 4 steps in a trial and 8 comparisons. A search takes seconds for each run on the
  examples, and a minute or more for each at those limits. It can be stopped at any time with the
  best so far.

## The code

- `site/src/rules/` has plain functions, and all the claims. Start with `moves.stet`,
  `scoring.stet`, `experiment.stet` and `search.stet`.
- `site/src/state/` has what the page knows, and `site/src/views/` draws it.
- `site/src/golden/` has what earlier versions of the page saved and exported, for the tests.

It uses Stet's look, icons, dialogs, menus, tabs, toasts, tooltips, shortcuts, MultiSelect, file
button, data table, sortable list, dragging, gestures and undo. It leaves these parts:

- extra/sortable's list, for the tracks, since a trial's place is a time and not a rank.
- extra/zoomable, since it scales both ways, and the timeline zooms only in time.
- widgets/range_slider, for the limits, since people need to type them to a tenth of a second.
- extra/panes, since the side panel has no use for more or less width.
