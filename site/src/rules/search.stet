// Looks for a better arrangement by simulated annealing. A walk takes one random move at a time,
// and accepts a worse run now and then so as not to get stuck. The best that it has passed is kept.
import random { Rng }
import ./design { Design }
import ./limits { goes_no_further, keeps_limits }
import ./moves { is_rearrangement, moves_whole_trials }
import ./proposals
import ./run { Run }
import ./scoring { Report }

// The number of moves in one round, over which the walk cools.
pub const round_size = 24_000

// A run that the walk has reached, with how far it's outside the limits, and how badly it scores.
data Place { run: Run, strain: Int, cost: F64 }

pub type Search {
  pub readonly design: Design,
  pub readonly baseline: Report,
  pub readonly best: Run,
  pub readonly report: Report,
  pub readonly tried: Int = 0,
  walker: Place,
  rng: Rng,
}
  // Both runs have the design's own trials, locks and length.
  claim is_rearrangement(@design.runs[0], @best)
  claim is_rearrangement(@design.runs[0], @walker.run)
  // They have its waits too, unless she lets those vary.
  claim @design.limits.varies_waits or moves_whole_trials(@design.runs[0], @best)
  claim @design.limits.varies_waits or moves_whole_trials(@design.runs[0], @walker.run)
  // The reports are those of the design and of the best run, which never scores worse.
  claim identical(@baseline, @design.assess(@design.runs[0]))
  claim identical(@report, @design.assess(@best))
  claim is_no_worse(@report, @baseline)
  // The best run is never further outside the limits than the design is, at its worst or in total.
  claim goes_no_further(@best, @design.runs[0], @design.limits)
  claim @design.limits.strain(@best) <= @design.limits.strain(@design.runs[0])
  claim if keeps_limits(@design.runs[0], @design.limits) { keeps_limits(@best, @design.limits) }
  claim @walker.strain == @design.limits.strain(@walker.run)

pub fn Search.new(design: Design, seed: Int) -> Search {
  claim identical(result.design, design)

  report = design.assess(design.runs[0])
  walker = Place {
    run: design.runs[0],
    strain: design.limits.strain(design.runs[0]),
    cost: cost_of(report),
  }

  Search { design, baseline: report, best: design.runs[0], report, walker, rng: random.new(seed) }
}

// The design with the best arrangement in place of its own.
pub fn Search.suggestion(self) -> Design {
  claim identical(result, Design { ..@design, runs: [@best] })
  claim is_rearrangement(@design.runs[0], result.runs[0])
  claim if not @design.limits.varies_waits { moves_whole_trials(@design.runs[0], result.runs[0]) }
  claim if keeps_limits(@design.runs[0], @design.limits) {
    keeps_limits(result.runs[0], @design.limits)
  }

  claim goes_no_further(result.runs[0], @design.runs[0], @design.limits)

  // Taking the suggestion never lowers the overall score, or takes away a comparison's score.
  // If there's no overall score, the mean of the others falls only to give one more a score.
  claim if @design.assess(@design.runs[0]) returns before {
    if result.assess(result.runs[0]) returns after { loses_nothing(before, after) }
  }

  Design { ..@design, runs: [@best] }
}

spec fn loses_nothing(before: Report, after: Report) -> Bool {
  (if before.overall() is some(was) { after.overall() is some(now) and now >= was })
    and (after.scored_count() > before.scored_count() or after.combined >= before.combined)
    and every i, verdict in before.verdicts {
      if verdict is :scored(_) { after.verdicts[i] is :scored(_) }
    }
}

pub fn Search.has_improved(self) -> Bool { @best != @design.runs[0] }

// Tries this many more moves.
pub fn Search.advanced(take self, count: Int) -> Search {
  claim identical(result.design, @design)

  var search = self
  for _ in 0..count { search.try_move() }
  search
}

fn Search.try_move(edit self) {
  claim identical(@design, old @design)

  heat = temperature(@tried, @best.trials.size)
  @tried += 1
  run = proposals.propose(@walker.run, @design.limits, edit @rng) else return
  strain = @design.limits.strain(run)
  if strain > @walker.strain or not @design.limits.allows(run, @design.runs[0]) { return }
  report = @design.assess(run)
  cost = cost_of(report)
  if strain == @walker.strain and cost > @walker.cost - heat * (1.0 - @rng.float()).ln() { return }
  @walker = Place { run, strain, cost }

  // Getting within the limits comes first, but never at the price of a worse score than hers.
  best_strain = @design.limits.strain(@best)
  is_better = strain < best_strain
    or (strain == best_strain and not is_no_worse(@report, report) and is_no_worse(report, @report))
  if is_better and is_no_worse(report, @baseline) { (@best, @report) = (run, report) }
}

// No comparison has lost its score, and either more have one, or those that do are as precise.
pub fn is_no_worse(report: Report, other: Report) -> Bool {
  if report.verdicts.size != other.verdicts.size { return false }
  for i, verdict in other.verdicts {
    if verdict is :scored(_) and report.verdicts[i] is not :scored(_) { return false }
  }

  report.scored_count() > other.scored_count() or report.combined >= other.combined
}

// What the walk tries to lower. A comparison with no score costs more than any score could, and
// more again the more tangled it is, which gives the walk a slope to follow.
fn cost_of(report: Report) -> F64 {
  unscored = report.verdicts.sum(verdict => match verdict {
    :scored(_) => 0.0
    :tangled(_, inflation) => 20.0 + inflation.ln()
    :unseen(_) | :empty => 100.0
  })

  if report.combined > 0.0 { unscored - report.combined.ln() } else { unscored }
}

// Moving one trial changes the cost by about its share of the run, so the heat is in those shares.
fn temperature(tried: Int, trial_count: Int) -> F64 {
  progress = F64(tried % round_size) / F64(round_size)
  0.2 * (0.01).pow(progress) / F64(trial_count + 1)
}
