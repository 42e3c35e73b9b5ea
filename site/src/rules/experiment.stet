// Adding and deleting runs, and what they're worth together. Each is fitted alone, and their
// precisions add up.
import ./design { Design, most_runs }
import ./edits { Refusal }
import ./scoring { Report, Verdict }

// Adds a copy of the run at this position, after all the others.
pub fn add_run(edit design: Design, position: Int) {
  require 0 <= position < design.runs.size
  claim fails == (old design.runs.size == 8)
  claim identical(design, Design { ..old design, runs: design.runs })
  claim design.runs
    == if fails { old design.runs } else { old design.runs + [old design.runs[position]] }

  if design.runs.size >= most_runs { fail Refusal.too_many_runs }
  design.runs.push(copy design.runs[position])
}

pub fn remove_run(edit design: Design, position: Int) {
  require 0 <= position < design.runs.size
  claim fails == (old design.runs.size == 1)
  claim identical(design, Design { ..old design, runs: design.runs })
  claim design.runs
    == if fails {
      old design.runs
    } else {
      old design.runs[..position] + old design.runs[position + 1..]
    }

  if design.runs.size == 1 { fail Refusal.only_run }
  design.runs.remove(position)
}

// `reports` has one for each run, all on the same comparisons.
pub fn together(reports: [Report]) -> Report {
  require reports.size > 0
  claim result.verdicts.size == reports[0].verdicts.size
  claim every i, verdict in result.verdicts { identical(verdict, summed(verdicts_on(i, reports))) }

  Report.of(List.filled_by(reports[0].verdicts.size, i => summed(verdicts_on(i, reports))))
}

// Each run's verdict on the comparison at this position.
pub fn verdicts_on(position: Int, reports: [Report]) -> List<Verdict> {
  reports.map(report => report.verdicts[position])
}

// The experiment's verdict on a comparison, from those of its runs.
fn summed(verdicts: [Verdict]) -> Verdict {
  require verdicts.size > 0
  claim (result is :scored(_)) == any verdict in verdicts { verdict is :scored(_) }
  claim if result is :scored(score) { score == verdicts.filter_map(it => it.score()).sum() }
  claim if result is not :scored(_) {
    (result is :tangled(_, _)) == any verdict in verdicts { verdict is :tangled(_, _) }
  }

  scores = verdicts.filter_map(it => it.score())
  if not scores.is_empty() { return :scored(scores.sum()) }
  verdicts.first_where(it => it is :tangled(_, _)) else verdicts[0]
}

// A run that can't estimate a comparison neither gives it a score, nor changes the one that it has.
pub proof fn unscored_adds_nothing(earlier: [Verdict], unscored: Verdict, later: [Verdict]) {
  require unscored is not :scored(_) and 0 < earlier.size + later.size < most_runs
  claim if summed(earlier + later) returns without {
    if summed(earlier + [unscored] + later) returns including {
      identical(including.score(), without.score())
    }
  }
}
