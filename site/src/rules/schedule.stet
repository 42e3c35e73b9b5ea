// A run's start times, and the text that they have in each kind of file. exports.stet says which
// files there are, and what they're called.
//
// An analysis never sees the discarded images, so its files count from the first that's kept, and
// an earlier step has a negative time. All else counts from the first image taken.
import csv
import fields
import ./design { Design }
import ./run { Run }
import ./signals { Scanner, Signal }
import ./ticks { Seconds }
import ./trial { Event }

// One step of one trial. Trials are numbered from 1, in the order that they're shown.
pub data Row { onset: Seconds, duration: Seconds, trial_type: Text, condition: Text, trial: Int }
pub Row is fields.Fields

pub fn rows(design: Design, run: Run) -> List<Row> {
  // There's a row for each of the events that a score is worked out from, and for nothing else.
  claim describes(result, run.events(), design)

  var all = List<Row>()
  for i, trial in run.trials {
    invariant describes(all, run.trials[..i].flat_map(it => it.events()), design)

    spec earlier = run.trials[..i].flat_map(it => it.events())
    events = trial.events()
    for j, event in events {
      invariant describes(all, earlier + events[..j], design)

      all.push(Row {
        onset: Seconds.units(event.start),
        duration: Seconds.units(event.length),
        trial_type: design.step_name(event.condition, event.kind),
        condition: design.step_name(event.condition, :picture),
        trial: i + 1,
      })
    }
  }

  all
}

spec fn describes(all: [Row], events: [Event], design: Design) -> Bool {
  all.size == events.size and every i, event in events {
    all[i].onset.units == event.start
      and all[i].duration.units == event.length
      and all[i].trial_type == design.step_name(event.condition, event.kind)
  }
}

fn analysis_rows(design: Design, run: Run) -> List<Row> {
  // They're the same rows, each earlier by just the time of the discarded images.
  claim if rows(design, run) returns taken {
    result.size == taken.size and every i, row in result {
      identical(row, Row { ..taken[i], onset: row.onset })
        and row.onset.units
          == taken[i].onset.units - design.scanner.discarded * design.scanner.interval
    }
  }

  blank_start = Seconds.units(design.scanner.blank_start())
  rows(design, run).map(row => Row { ..row, onset: row.onset - blank_start })
}

const headings: List<Text> = ["onset", "duration", "trial_type", "condition", "trial"]

fn Row.cells(self) -> List<Text> {
  ["{@onset}", "{@duration}", @trial_type, @condition, "{@trial}"]
}

// The events file of BIDS, which is the usual layout for sharing brain scans.
pub fn bids_text(design: Design, run: Run) -> Text {
  var out = csv.Writer.for_programs('\t', line_ending: :lf)
  out.write_row(headings)
  for row in analysis_rows(design, run) { out.write_row(row.cells()) }
  out.take_text()
}

// One table of all the runs, with a first column that says which if there are several.
pub fn csv_text(design: Design) -> Text {
  first_column = if design.runs.size == 1 { 1 } else { 0 }
  var out = csv_writer()
  out.write_row((["run"] + headings)[first_column..])
  for i, run in design.runs {
    for row in rows(design, run) { out.write_row((["{i + 1}"] + row.cells())[first_column..]) }
  }

  // Without the byte-order mark, Excel garbles names that aren't ASCII.
  "\u{feff}" + out.take_text()
}

// It puts a ' in any cell that a spreadsheet could run as a formula.
fn csv_writer() -> csv.Writer { csv.Writer.for_people(',') }

// FSL takes a file for each signal, with a start, a length and a height on each line.
pub fn fsl_text(run: Run, scanner: Scanner, signal: Signal) -> Text {
  own = run.events().filter(event => signals.signal_of(event) == signal)

  // This line is how FSL is told that a signal never occurs.
  if own.is_empty() { return "0\t0\t0\n" }
  blank_start = scanner.blank_start()
  own
    .map(event => "{ticks.decimal(event.start - blank_start)}\t{ticks.decimal(event.length)}\t1\n")
    .join("")
}

// The names that the CSV changes, as they're written there.
pub fn names_changed_in_csv(design: Design) -> List<Text> {
  names_in_rows(design).filter_map(name => {
    written = csv_cell(name)
    if written == name { none } else { written }
  })
}

// What a script finds in the CSV's cell for this name. It's the writer that decides which cells get
// a ', so this writes one and reads it back, where a copy of that rule could come to differ.
fn csv_cell(name: Str) -> Text {
  // A name is never the first cell, where a reader would skip a byte-order mark.
  var out = csv_writer()
  out.write_row(["0", name])
  cells = csv.rows(out.take_text(), ',') catch _ { panic("it was just written") }
  cells[0][1]
}

// BIDS reads this as a missing value.
pub const missing_in_bids = "n/a"

pub fn has_name_missing_in_bids(design: Design) -> Bool {
  names_in_rows(design).has(missing_in_bids)
}

// Each name that's in a row of some run, once.
fn names_in_rows(design: Design) -> List<Text> {
  all = design.runs.flat_map(run => rows(design, run))
  Set.of(all.flat_map(row => [row.trial_type, row.condition])).keys()
}
