import csv
import ./design { Name }
import ./examples { Example }
import ./model { Showing }
import ./run { Run }
import ./samples { design_of, random_experiment }
import ./schedule { read_bids, read_fsl }
import ./search { Search }

fn two_runs(title: Name) -> Design {
  example = Example.faces_and_houses.design()
  Design { ..example, title, runs: [example.runs[0], Run.empty(300)] }
}

test "the BIDS label is the title's ASCII letters and digits" {
  (title, label) = each(
    ("Faces and houses", "Facesandhouses"),
    ("Häuser_2-b (v1.5)", "Huser2bv15"),
    ("顔と家 ２", "experiment"),
  )
  expect bids_files(two_runs(title)).map(it => it.name)
    == ["task-{label}_run-01_events.tsv", "task-{label}_run-02_events.tsv"]
}

test "a run with no trials still has its files" {
  design = two_runs("A b")
  expect bids_files(design)[1].text == "onset\tduration\ttrial_type\tcondition\ttrial\n"
  expect fsl_files(design)[4..].map(it => (it.name, it.text))
    == ["Faces_cue", "Faces", "Houses_cue", "Houses"].map(
      name => ("A_b_run-02_{name}.txt", Text("0\t0\t0\n"))
    )
}

test "signals whose names could be saved alike are numbered in each run" {
  var design = two_runs("T")
  (design.conditions[0].name, design.conditions[1].name) = ("a b", "a_b")
  names = fsl_files(design).map(it => it.name)
  expect Set.of(names).size == 8 and names[5] == "T_run-02_2_a_b.txt"
}

// A piece of a name, and what's left of it once the page, a browser and a disk have had their way.
table Piece  | typed: Str | saved: Str {
  letter     | "a"        | "a"
  digit      | "1"        | "1"
  space      | " "        | "_"
  underscore | "_"        | "_"
  slash      | "/"        | "_"
  greater    | ">"        | "_"
  umlaut     | "ä"        | "ä"
  capital    | "Ä"        | "ä"
  combined   | "a\u{308}" | "ä"
}

test "no two of a design's FSL files are saved under one name" (pieces: List<Piece>, at: u8) {
  one = pieces.first_items(8).list() + [Piece.letter]
  var other = copy one
  other[at % other.size] = each(Piece.all)
  var design = design_of([])
  design.conditions[0].name = one.map(it => Text(it.typed)).join("")
  design.conditions[1].name = other.map(it => Text(it.typed)).join("")
  if not design.is_coherent() { return }

  var names = design.signals().map(signal => fsl_name(design, signal))
  for piece in Piece.all {
    names = names.map(name => name.replace(piece.typed, piece.saved))
  }

  expect Set.of(names).size == names.size
}

fn text_of(files: [Export], name: Str) -> Text {
  files.first_where(it => it.name == name)?.text else panic("there's no {name}")
}

test "each run reads back from the files with its number, and scores as the search said" (
  seed: u32,
) {
  search = Search(random_experiment(seed), seed).advanced(40)
  design = search.suggestion()
  if design.runs.size == 1 { return }
  (tables, sheet, lists) =
    (bids_files(design), csv.rows(csv_file(design).text, ','), fsl_files(design))
  expect tables.size == design.runs.size and lists.size == design.runs.size * design.signals().size
  expect sheet[0] == ["run", "onset", "duration", "trial_type", "condition", "trial"]

  var all_rows = List<List<Text>>()
  for i, report in search.reports {
    alone = model.alone(design, i)
    file = text_of(tables, "task-Random_run-0{i + 1}_events.tsv")
    shown = read_bids(design, file)
    expect shown == model.showings(alone)
    for j, row in csv.rows(file, '\t')[1..] {
      all_rows.push(["{i + 1}", "{shown[j].onset / 10}.{shown[j].onset % 10}"] + row[1..])
    }

    from_fsl = design.signals().flat_map(signal => {
      name = model.name_of(design, signal.condition, signal.kind)
      read_fsl(design, name, text_of(lists, "Random_run-0{i + 1}_{name.replace(" ", "_")}.txt"))
    })

    expect from_fsl.sorted_by(it => it.onset)
      == shown.filter(it => not it.is_rest).map(it => Showing { ..it, trial: 0 })
    for j, verdict in report.verdicts {
      expect model.agrees(verdict, model.answer(alone, shown, design.comparisons[j]))
    }
  }

  expect sheet[1..] == all_rows
}
