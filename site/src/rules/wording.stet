// Puts scores, and the reasons for having none, into words.
import ./design { Design }
import ./run { Run }
import ./scoring { Comparison, Report, Score, Verdict }
import ./signals { Scanner, Signal }

pub fn figure(score: Score) -> Text {
  if score < 0.005 { return "under 0.01" }
  score.to_fixed(if score < 10.0 { 2 } else if score < 1000.0 { 1 } else { 0 })
}

pub fn overall(report: Report) -> Text { figure(report.overall() else return "No score") }

// The standard error that a score stands for.
pub fn margin(score: Score) -> Text { "±{(1.0 / score.sqrt()).to_fixed(2)}" }

pub fn headline(verdict: Verdict) -> Text {
  match verdict {
    :scored(score) => figure(score)
    :tangled(_, _) => "Tangled"
    :unseen(_) | :empty => "No data"
  }
}

// Says how precise a comparison is in this run, or why it has no score.
pub fn explain(design: Design, run: Run, comparison: Comparison, verdict: Verdict) -> Text {
  match verdict {
    :scored(score) => precision(score)
    :empty => "Its two sides are the same."
    :unseen(signal) => {
      name = design.signal_name(signal)
      if run.count_of(signal.condition) == 0 { return "{name} has no trials yet." }
      if design.scanner.kept_count(run.length) == 0 { return "Every image is discarded." }
      if is_lost_by_discarding(design, run, signal) {
        return "The images that are kept catch too little of the response to {name}."
      }

      "The scan ends before any response to {name} is caught."
    }
    :tangled(culprits, _) => {
      names = listed(culprits.map(signal => design.signal_name(signal)))
      if is_lost_in_drift(design, run, comparison) {
        "{names} can't be separated from the scanner's slow drift. Break up long blocks."
      } else if culprits.size == 1 {
        "{names} can't be separated from the other responses. Vary the gaps or the order."
      } else {
        "{names} overlap too regularly to be separated. Vary the time between them."
      }
    }
  }
}

// Says how precise a comparison is over several runs, and how many score it if some don't.
pub fn explain_total(total: Verdict, by_run: [Verdict]) -> Text {
  score = total.score() else return "No run can estimate it."
  scoring_runs = by_run.count(it => it is :scored(_))
  share = if scoring_runs == by_run.size {
    ""
  } else {
    ", from {scoring_runs} of {by_run.size} runs"
  }

  precision(score) + share
}

fn precision(score: Score) -> Text { "Standard error {margin(score)} × the noise" }

fn is_lost_in_drift(design: Design, run: Run, comparison: Comparison) -> Bool {
  steady = Scanner { ..design.scanner, has_drift: false }
  scoring.assess(run, steady, [comparison]).overall() is not none
}

fn is_lost_by_discarding(design: Design, run: Run, signal: Signal) -> Bool {
  keeping_all = Scanner { ..design.scanner, discarded: 0 }
  scoring.assess(run, keeping_all, [Comparison { these: [signal] }]).verdicts[0] is not :unseen(_)
}

// Gives "a", "a and b" or "a, b and c".
pub fn listed(words: [Text]) -> Text {
  if words.size <= 1 { return words.join("") }
  "{words[..words.size - 1].join(", ")} and {words[words.size - 1]}"
}

// Gives "Run 2", "Runs 1 and 3" or "Runs 1 to 4" for some positions, which are in order.
pub fn runs_at(positions: [Int]) -> Text {
  require positions.size > 0

  (first, last) = (positions[0] + 1, positions[positions.size - 1] + 1)
  if positions.size == 1 { return "Run {first}" }
  if positions.size > 2 and last - first + 1 == positions.size { return "Runs {first} to {last}" }
  "Runs {listed(positions.map(it => "{it + 1}"))}"
}
