import ./design { Name }
import ./model { Showing }
import ./samples { cued, design_of, picture, random_design, run_of }
import ./search { Search }

fn sample() -> Design {
  design_of([picture(8, 0, 5), cued(3, 1, 100, 23), picture(1, 0, 200, 25)])
}

test "the BIDS file has a line for each step, and numbers the trials by their order" {
  expect bids_text(sample(), sample().runs[0]).lines() == [
    "onset\tduration\ttrial_type\tcondition\ttrial",
    "0.5\t1.0\tPlain\tPlain\t1",
    "10.0\t0.5\tCued cue\tCued\t2",
    "12.8\t1.0\tCued\tCued\t2",
    "20.0\t2.5\tPlain\tPlain\t3",
  ]
}

test "a name with a comma or a quote stays in its cell" {
  var design = sample()
  design.conditions[0].name = `Old, "known"`
  expect csv.rows(csv_text(design), ',')[1] == ["0.5", "1.0", `Old, "known"`, `Old, "known"`, "1"]
}

test "an FSL file has only its own signal" {
  expect fsl_text(sample().runs[0], Scanner {}, Signal { condition: 0, kind: :picture })
    == "0.5\t1.0\t1\n20.0\t2.5\t1\n"
  expect fsl_text(sample().runs[0], Scanner {}, Signal { condition: 1, kind: :cue })
    == "10.0\t0.5\t1\n"
  expect fsl_text(sample().runs[0], Scanner {}, Signal { condition: 2, kind: :cue }) == "0\t0\t0\n"
}

test "BIDS and FSL count from the first kept image, and the CSV from the first taken" {
  design = Design { ..sample(), scanner: Scanner { interval: 5, discarded: 2 } }
  expect csv.rows(bids_text(design, design.runs[0]), '\t')[1..].map(row => row[0])
    == ["-0.5", "9.0", "11.8", "19.0"]
  expect fsl_text(design.runs[0], design.scanner, Signal { condition: 0, kind: :picture })
    == "-0.5\t1.0\t1\n19.0\t2.5\t1\n"
  expect fsl_text(design.runs[0], design.scanner, Signal { condition: 2, kind: :cue })
    == "0\t0\t0\n"
  expect csv_text(design) == csv_text(sample())
}

// Reads a time such as "12.5" or "-0.5" without the code that wrote it.
fn tenths(written: Str) -> Int {
  if written.strip_prefix("-") is some(size) { return -tenths(size) }
  (whole, some(tenth)) = written.cut('.') else panic("a time has a point")
  if tenth.size != 1 { panic("a time has one decimal") }
  10 * (whole.parse_digits(10) else panic("not a number"))
    + (tenth.parse_digits(10) else panic("not a digit"))
}

// What an analysis would learn from the design's FSL files, put back on the timeline's clock.
pub fn read_fsl(design: Design, name: Str, file: Str) -> List<Showing> {
  if file == "0\t0\t0\n" { return [] }
  analyzed = file.lines().map(line => {
    [onset, duration, "1"] = line.split('\t').list() else panic("a line has two times and a 1")
    Showing { name, is_rest: false, onset: tenths(onset), duration: tenths(duration), trial: 0 }
  })

  model.from_first_taken(design, analyzed)
}

// The same for a BIDS file.
pub fn read_bids(design: Design, file: Str) -> List<Showing> {
  model.from_first_taken(design, read_table(design, csv.rows(file, '\t')))
}

// What a table says, on its own clock. Whatever isn't one of the design's signals is a rest.
pub fn read_table(design: Design, cells: [List<Text>]) -> List<Showing> {
  expect cells[0] == ["onset", "duration", "trial_type", "condition", "trial"]
  signal_names = design.signals().map(it => model.name_of(design, it.condition, it.kind))
  cells[1..].map(row => Showing {
    name: row[2],
    is_rest: not signal_names.has(row[2]),
    onset: tenths(row[0]),
    duration: tenths(row[1]),
    trial: row[4].to_int() else panic("a trial has a number"),
  })
}

// `design` has the names and the settings, and `run` is the arrangement that's scored and exported.
fn expect_faithful_files(design: Design, run: Run) {
  expected = model.showings(Design { ..design, runs: [run] })
  cells = csv.rows(bids_text(design, run), '\t')
  from_bids = read_bids(design, bids_text(design, run))
  expect from_bids == expected
  expect cells[1..].map(row => row[3]) == expected.map(it => {
    design.condition(run.trials[it.trial - 1].condition)?.name else "none"
  })

  sheet = csv.rows(csv_text(Design { ..design, runs: [run] }), ',')
  unescaped = sheet.map(row => row.map(cell => csv.unescape_formula(cell)))
  expect read_table(design, unescaped) == expected
  expect unescaped.map(row => row[1..].list()) == cells.map(row => row[1..].list())
  marked = sheet.flat_map(row => row.filter(cell => cell != csv.unescape_formula(cell)))
  expect names_changed_in_csv(Design { ..design, runs: [run] }) == Set.of(marked).keys()

  var from_fsl = List<Showing>()
  for signal in design.signals() {
    from_fsl.append(
      read_fsl(
        design,
        model.name_of(design, signal.condition, signal.kind),
        fsl_text(run, design.scanner, signal),
      )
    )
  }

  expect from_fsl.sorted_by(it => it.onset)
    == expected.filter(it => not it.is_rest).map(it => Showing { ..it, trial: 0 })

  for i, verdict in design.assess(run).verdicts {
    for read in [from_bids, from_fsl] {
      expect model.agrees(verdict, model.answer(design, read, design.comparisons[i]))
    }
  }
}

test "each file reads back as the arrangement, and scores as it did" (seed: u32) {
  design = random_design(seed)
  expect_faithful_files(design, design.runs[0])
}

test "the files of a suggestion have its times, and not the design's own" (seed: u32) {
  design = random_design(seed)
  expect_faithful_files(design, Search(design, seed).advanced(20).best[0])
}

fn expect_faithful_with_name(seed: Int, name: Name) {
  var design = random_design(seed)
  design.conditions[0].name = name
  if design.is_coherent() { expect_faithful_files(design, design.runs[0]) }
}

test "any name that a design can have reads back from its files" (seed: u8, name: Name) {
  expect_faithful_with_name(seed, name)
}

test "so do names that a reader could take for something else" {
  name = each(`"Old"`, `a "b`, "=1+1", "'=1", "-", "a,b;c", "1.5", " a ", "Häuser", "a\u{2028}b")
  expect_faithful_with_name(each(0..5), name)
}

test "the files hold the largest design, up to its last tenth of a second" {
  trials = List.filled_by(run.most_trials, i => cued(u32(i), 1, 45 * i, 30))
  design = Design { ..design_of([]), runs: [run_of(18_000, trials)] }
  expect_faithful_files(design, design.runs[0])
  expect bids_text(design, design.runs[0]).ends_with("1799.0\t1.0\tCued\tCued\t400\n")
}

test "the files of a design with no trials have no times" {
  expect_faithful_files(design_of([]), Run.empty(300))
}

test "the CSV has the mark that Excel needs to read UTF-8, and the BIDS file doesn't" {
  expect csv_text(sample()).starts_with("\u{feff}onset,")
  expect bids_text(sample(), sample().runs[0]).starts_with("onset\t")
}

test "the name that BIDS reads as missing is reported only if a trial has it" {
  var design = design_of([picture(1, 0, 5)])
  expect not has_name_missing_in_bids(design)
  renamed = each(0, 1)
  design.conditions[renamed].name = "n/a"
  expect has_name_missing_in_bids(design) == (renamed == 0)
}

test "a spreadsheet won't run a name as a formula" {
  var design = sample()
  design.conditions[0].name = "=1+1"
  expect csv.rows(csv_text(design), ',')[1][2] == "'=1+1"
}
