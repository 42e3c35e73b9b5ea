# Untangling Brain Scan Trials

This page plans the timing of a functional MRI experiment, in which a scanner records a volunteer's
brain while they look at pictures. The brain's response to a picture takes many seconds to rise and
fade, so the responses to nearby pictures pile up. The page draws that pile, scores how precisely
your comparisons could be estimated from it, and looks for gaps and an order that do better. You
then export the start times.

It runs in the browser, and has no server. It's written in Stet, whose pages are experimental, and
it has been tried only in Chromium.

## An example

1. Run `stet run` in this folder, and open http://127.0.0.1:8080. A first visit shows "Faces and
   houses", which is also under **Examples**. It has 12 faces and 12 houses, which take turns at a
   steady beat, and a rest in the middle. Each picture follows a cue that announces it. The score is
   18.4.
2. Press **Play** to see the volunteer's screen, above the responses that are still piling up.
3. A scanner's first images are too bright to use, so open the **Scan** tab and enter 2 for **Images
   to discard**. The tab says "103 of 105 images kept, in 3:30", and the score is 18.1.
4. Press **Untangle**, and wait some seconds while it tries 24,000 moves. Its suggestion scores
   about 39, so your timing would need twice the scanning to be as precise. **Mine** and
   **Suggested** switch between the two.
5. Press **Use the suggestion**, then **Export**, and then **BIDS events.tsv**. BIDS, the Brain
   Imaging Data Structure, is the usual layout for sharing brain scans.

You get `Faces_and_houses_events.tsv`, which has a row for each of the 49 cues, pictures and rests.
Its times are in seconds. One search gave these rows, among others:

    onset   duration   trial_type   condition   trial
    0.0     0.5        Houses cue   Houses      1
    6.5     1.5        Houses       Houses      1
    ...
    92.0    10.0       Rest         Rest        13

The search is random, so the suggestion's score varies, usually from 38 to 40. So do the order of
the faces and houses, and their onsets. Every other figure here is always the same. That includes
the Rest's row, since that trial is locked.

## Setting up your own design

Start from any example, such as "New experiment". `?` opens the help, which lists the keys. Times
are in seconds, and go down to tenths.

### Conditions

A *trial* is 1 to 4 *steps*, each of which shows a cue, a picture or a rest. The blank time between
two steps is a *wait*, and that between two trials is a *gap*. A *condition* is a kind of trial,
such as Faces. A design has up to 8, and each has a track on the timeline. A track's name opens a
form for its steps and its number of trials.

If you leave the steps' kinds and order alone, the trials take only the lengths and waits that you
changed, and keep the rest of their own. Otherwise, as when you add or remove a step, they take all
of the condition's times, and lose any waits that Untangle found. Removing a condition's last cue or
picture deletes the comparisons that use it, with a notice.

### Trials

Drag a trial to move it, and double-click a track to add one. A track's **+** adds one in the widest
gap, and **Space evenly** shares out the blank time. Double-click a trial to lock it. A lock stops
the trial from being moved or edited by itself, but changing or deleting its condition still applies
to it.

Select a trial to type its times or change its condition. What you type is entered for that trial,
or refused with a notice, however you leave the field. Any touch on the tracks leaves it, as a
mouse's press does. In another condition, the trial keeps its own lengths and waits if that
condition has the same kinds of step in the same order. Otherwise it takes the condition's.

### Comparisons

Each condition has one *signal* for its pictures and one for its cues. A rest has none, and counts
as baseline, like a blank screen. A *comparison* is the average response to some signals, minus that
to some others or to the baseline. A design has up to 8.

In a comparison's form, Enter picks a name that's typed in full, in any case, or else the first that
has the text in it. If the full name is in the comparison already, nothing is offered in its place.
The form isn't saved while either box holds text that hasn't been picked, spaces aside.

### Runs

A *run* is one scan, of at most 30 minutes and 400 trials. A design has 1 to 8, each with a tab.
**Add a run** copies your own arrangement of the one that's showing, even while there's a
suggestion.

Each run has its own trials, locks and length, and they share everything else: the conditions,
comparisons, search limits and the scanner's settings. The timeline, edits to trials and numbers of
trials are for the run that's showing, so a new condition has trials only there. A condition's steps
change in every run, or in none if one has no room.

### The scanner

The scanner takes an image of the brain at a fixed interval, which is called the TR, or repetition
time. On the Scan tab you set the TR, whether to allow for the slow drift in a scanner's readings,
and how many images to discard from the start of every run. That's 0 to 20, and the examples have 0.
Discarding moves no trial and changes no length, and a new TR keeps the number.

### Saving and undoing

The browser keeps one design, which all of its tabs show, each at a run of its own choice. A
condition's form is refused if another tab has changed that condition, or the number of runs, since
the form was opened.

Undo keeps the last 200 steps, and each repeat of a held key is one. If Undo or Redo changes only
runs that aren't showing, the first of them is shown.

**Save the design** writes the arrangement that's showing, in every run, to a file that opens as
that arrangement. While there's a suggestion, a notice says which of the two was saved. Saving
doesn't take the suggestion, discard it or stop a search. An older saved design that has no list of
runs opens as one run, and one that has no number of images to discard discards none.

The page asks before another design replaces work that may be in no file. Only the last file that
was opened or saved counts as a copy, since it may have replaced an earlier one. So after you save a
suggestion, the page asks before it replaces your own arrangement.

## The score

A score is one over the variance of a comparison's estimate, so higher is better. The estimate is by
least squares, and everything about it, drift included, uses only the kept images. The model is the
canonical response of SPM, a widely used analysis program, sampled at the start of each kept image.
It also has a constant, and optional cosines for drift slower than 128 seconds. With those as the
columns of X, a comparison *c* scores 1 / cᵀ(XᵀX)⁻¹c. Noise is taken to be independent from one
image to the next, so the score is for comparing timings, and isn't a power analysis.

A comparison that can't be separated gets one of two reasons in place of a score:

- **No data** means that the kept images haven't caught one of its signals. A signal is caught if
  its sum of squares about its mean is at least 0.001, where the response to one second peaks at 1.
  Below that, its standard error would be over 30 times the noise. It's still fitted, so it can
  tangle another. A short run with a long TR may have every image discarded, and its reason then
  says so.
- **Tangled** means that overlap with other signals or with drift multiplies its variance by more
  than 10. That's the usual limit on variance inflation. Past it, an estimate rests on fine details
  of the response's shape, though least squares would still give a number.

Each run is scored alone, and a comparison's score for the experiment is the sum over the runs that
score it. If none does, it's "Tangled" if it's tangled in any, and otherwise "No data". The *overall
score* of a run or of the experiment is the harmonic mean of its comparisons' scores, if every
comparison has one.

A signal that matches a mix of the others to within 1e-10 of its size counts as a copy of them,
since floating-point numbers can't tell it from one. Exact arithmetic could then give another
comparison a lower score, or call it tangled. That has been seen only in a scan with about as many
signals as images.

## Untangling

Untangle tries other gaps and orders for the unlocked trials. It varies their waits too, unless you
turn off **Vary waits**, since nothing else can separate a cue from its own picture. It searches
every run for as long as it would search one, and makes one suggestion, in which no trial changes
run. That takes seconds for each run of an example, and a minute or more for each of the largest.
You can stop it at any time, with the best so far.

The browser keeps only your own arrangement, so a suggestion isn't kept until it's used or saved, as
the export dialog says. Any change to the design discards one that hasn't been taken.

### It never scores worse

A suggestion never lowers a run's overall score, since any other run may be lost to head movement.
Nor does it lower the experiment's, even if a run then gains less than it would alone. One
comparison may lose precision so that another gains more, and the page shows each one before and
after.

Within that rule, the search first tries to meet your limits, and then to part runs that repeat. So
add your runs and choose how many images to discard before you untangle. Once a run has been
untangled, there's often no way to part its copies or clear its start without costing it some score.

### Your limits

The **Search limits** tab limits the gaps, the waits, the trials of one condition in a row, and the
blank ending. These bind the search, and not your own edits, which get a warning that names each one
they break. The limit on trials in a row doesn't apply if every trial has the same condition.

Untangle never changes how many trials come before a lock, so it can miss limits that the scan has
room for. Drag trials past the lock to change that.

### The blank start and ending

The *blank start* is the time before the first kept image, which the timeline shades. The *blank
ending* is the time that the last response needs before the scanner stops. Both count as limits.
Untangle, Space evenly and a track's + try to keep both blank. If Space evenly has no room for both,
the ending gives way first, and it's never refused for the sake of either.

A locked trial may stand in either, as a "get ready" screen does. The warning still counts it, and
Untangle and Space evenly still try to keep the unlocked trials out. The gap beside it is limited
like any other, so clearing a long blank start may take a longer limit on gaps, or Space evenly
first.

### Runs that repeat

A volunteer may learn an order that comes twice. Two runs *repeat* if their trials have the same
sequence of conditions, with at least two conditions in it. A rest counts as a condition here. The
page names such runs.

## Exporting

**Export** gives the start times of the arrangement that's showing, so they're all yours or all
suggested. One press gives every run's files of one kind, each timed from that run's own start. A
design with one run has no run numbers in its files.

| Kind | What you get | Its times count from |
|-|-|-|
| BIDS | A file for each run | The first kept image |
| CSV, for a spreadsheet | One file, whose first column is `run` if there are several | The first image taken |
| FSL, an analysis program | A file for each run and signal | The first kept image |

The timeline and the dialog's table count as the CSV does. A step that starts before the first kept
image has a negative time in the BIDS and FSL files. It isn't left out or cut short, since its
response can reach the images that are kept.

Several files come as separate downloads, at about eight a second, so 128 take some 15 seconds. The
browser may ask to allow them, and the page has to stay open until they've all come.

### Names in the files

FSL files are named after their signals, and numbered too if two names differ only in case, spaces
or punctuation other than + and -.

A spreadsheet mustn't run a name as a formula, so the CSV puts a `'` before an `=`, `@`, `+` or `-`
that starts a name, or that follows a comma or a semicolon in one. "+Reward" is written `'+Reward`,
and "CS+" as it is. A signed number such as "-1" is left alone too, though "-1 cue" isn't. The BIDS
file changes no name, but BIDS reads "n/a" as a missing value.

The export dialog quotes each name that the CSV changes, as it's written there, warns of "n/a", and
suggests renaming. Other names get no warning, and nor does a condition with no trials in any run.

## What is proved

Stet's compiler proves these rules for every design and every search. The proofs are about the
functions in `site/src/rules/`, whenever those return, and take the scores as they're worked out.

Of a suggestion:

- **It keeps your trials.** Each run has the same trials and the same total length as yours. Each
  trial has the same steps, in the same order and of the same lengths. A locked trial keeps its
  start and its waits.
- **With "Vary waits" off, it keeps every wait,** so only the trials' starts can change. That's
  always so for a drag and for Space evenly.
- **It never lowers an overall score,** a run's or the experiment's. One comparison's score may
  fall, but never becomes "Tangled" or "No data". If yours has no overall score, the mean of the
  scores that it does have can fall only if another comparison gains a score. The search checks this
  of each arrangement that it keeps.
- **Each run keeps your limits if your own run does.** If yours breaks some, the suggestion goes no
  further past any limit than yours does at its worst, and no further past them all in total.
  Measuring how far past them a run goes is only tested.
- **It moves no trial into a blank start or ending that held no trials, or only locked ones,** even
  if that run breaks your other limits.
- **It never makes two runs repeat that didn't.**

Of your edits:

- **Trials never overlap,** or run past the end of the scan. Every arrangement is checked for this
  as it's made, and the proof is that none can skip the check.
- **A lock holds against edits to trials.** Adding, moving, retiming or deleting a trial, giving it
  another condition, and changing the scan's length leave every locked trial as it was.
- **Adding or deleting a run leaves the others as they were,** and is refused only for a ninth run
  or the last one.
- **An edit that's refused changes nothing.**

Of the scores:

- **The responses are read only at the kept images.** That the rest of the scoring, such as drift,
  leaves out the discarded images too is only tested.
- **A run doesn't score a comparison if it hasn't caught one of its signals,** and "No data" blames
  a signal only if it's under the limit of 0.001. Measuring a signal against that limit is only
  tested.
- **A run that can't estimate a comparison adds nothing to its score,** which is the sum over the
  runs that can. If none can, it's "Tangled" exactly when it's tangled in one of them.
- **There's no overall score unless every comparison has one.**

Of an export:

- **The list of start times has one row for each step of the run,** with its start and length. When
  it counts from the first kept image, each row is earlier by just the time of the discarded images.
- **There's a BIDS file for each run, or an FSL file for each run and signal.** With several runs,
  each file's name has its run's number.

## What is only tested

Everything else is only tested. That includes whether the proved functions return, whether the page
calls them with the right design and run, and all that it draws.

- **Scores.** The scores, their mean and which comparisons are tangled are compared on generated
  designs with a model that shares none of their code (`model.tests`). Fixed designs are compared
  with separate calculations, and some stand just on either side of each limit. Tests also check
  which signals a tangle names, and whether "No data" blames the discarded images.
- **The search.** Tests check that it finds something better, that each run gains about as much as
  it would alone, and that as many trials come before each lock. They check that it can clear the
  blank start and ending of unlocked trials, that it parts repeats, and which runs the page names as
  repeats. Being random, it may miss the best, and may find nothing if the scan has no room to meet
  your limits.
- **Edits.** Tests check that an edit does what was asked, and that Space evenly and adding a trial
  keep the blank start and ending. They check that saving a condition reaches every run and spares
  the others' locked trials, and that what's typed for a comparison or a trial isn't dropped. Touch
  is tried only as Chromium emulates it.
- **Exported files.** Each kind is read back for generated designs and names, and scored again by
  the model, to check that it has the right run's times and names, counted from the right image. So
  are the page's own downloads, for a few designs and their suggestions. Tests also check which
  names get a warning, and that no two FSL files get one name.
- **Your work.** Tests check that a design opens again after any edits, and that a saved file opens
  as the arrangement that was showing. Two older saved designs are opened, and have to give the same
  scores as before, and the same files byte for byte. Tests also check that the page asks before it
  replaces your work, that a form can't overwrite another tab's, and that a suggestion is shown and
  applied only for the design that it was made from, even if another tab changes it.
- **Layout.** Tests check that no number is cut off in a field or in the table of start times. The
  widest are tried in four windows, from 360 to 1440 pixels wide, in Chromium with the fonts that it
  finds.

## Working on the code

    stet run --watch    # serves the page, and follows your edits
    stet test           # runs the tests, some of them in Chromium
    stet prove          # proves the claims
    stet release        # writes the site to site/dist

- `site/src/rules/` has plain functions, and all the claims. Start with `moves.stet`,
  `scoring.stet`, `experiment.stet` and `search.stet`.
- `site/src/state/` has what the page knows, and `site/src/views/` draws it. The steps that the
  page's tests share are in `views/driving.tests`.
- `site/src/golden/` has older saved designs and their exports, for `views/old_designs.tests`.

The page uses Stet's look, icons, dialogs, menus, tabs, toasts, tooltips, shortcuts, MultiSelect,
file button, data table, sortable list, dragging, gestures and undo. It leaves these parts:

- The tracks don't use extra/sortable's list, since a trial's place is a time and not a rank.
- The timeline doesn't use extra/zoomable, which scales both ways, since it zooms only in time.
- The limits don't use widgets/range_slider, since people need to type them to a tenth of a second.
- The side panel doesn't use extra/panes, since it has no use for more or less width.
