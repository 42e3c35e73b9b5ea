// Looks for a better arrangement by simulated annealing. Each run has a walk, which takes one
// random move at a time, and accepts a worse run now and then so as not to get stuck. The walks
// take turns, and the best that each has passed is kept.
import random { Rng }
import ./design { Design, Runs }
import ./experiment { together }
import ./limits { goes_no_further, intrudes_no_further, keeps_limits }
import ./moves { is_rearrangement, moves_whole_trials }
import ./proposals
import ./repeats { have_one_order, order_is_mutual, repeats }
import ./run { Run }
import ./scoring { Report }

// The number of moves that each run gets in one round, over which its walk cools.
const moves_per_run = 24_000

// How much more a walk minds a loss to the experiment than it likes a gain of its own, for each
// run.
const harm_weight = 5.0

// A run that a walk has reached, with how far it's outside the limits, and how it scores.
data Place { run: Run, strain: Int, report: Report }

// What's wrong with a run, apart from its score.
data Faults {
  // The other runs that it repeats, though her own run didn't.
  new_repeats: Int,
  strain: Int,
  // Those that it repeats as her own run did.
  old_repeats: Int,
}

// They're compared field by field, so any new repeat is graver than any strain, and any strain is
// graver than an old repeat.
Faults is Ordered

// Each list has one item for each of the design's runs.
pub type Search {
  pub readonly design: Design,
  pub readonly baselines: List<Report>,
  pub readonly best: Runs,
  pub readonly reports: List<Report>,
  // These two are for all the runs together.
  pub readonly baseline: Report,
  pub readonly report: Report,
  pub readonly tried: Int = 0,
  walkers: List<Place>,
  rng: Rng,
}
  claim @best.size == @design.runs.size and @walkers.size == @design.runs.size
  claim @baselines.size == @design.runs.size and @reports.size == @design.runs.size
  // A best run and its walker have that run's own trials, locks and length.
  claim every i, own in @design.runs { is_rearrangement(own, @best[i]) }
  claim every i, own in @design.runs { is_rearrangement(own, @walkers[i].run) }
  // They have its waits too, unless she lets those vary.
  claim every i, own in @design.runs {
    @design.limits.varies_waits or moves_whole_trials(own, @best[i])
  }
  claim every i, own in @design.runs {
    @design.limits.varies_waits or moves_whole_trials(own, @walkers[i].run)
  }
  // The reports are those of her runs and of the best, which never score worse, alone or together.
  claim every i, own in @design.runs { identical(@baselines[i], @design.assess(own)) }
  claim every i, run in @best { identical(@reports[i], @design.assess(run)) }
  claim every i, report in @reports { is_no_worse(report, @baselines[i]) }
  claim identical(@baseline, together(@baselines)) and identical(@report, together(@reports))
  claim is_no_worse(@report, @baseline)
  // A best run is never further outside the limits than her own is, at its worst or in total.
  claim every i, own in @design.runs {
    goes_no_further(@best[i], own, @design.limits, @design.scanner)
  }
  claim every i, own in @design.runs { @design.strain(@best[i]) <= @design.strain(own) }
  claim every i, own in @design.runs {
    if keeps_limits(own, @design.limits, @design.scanner) {
      keeps_limits(@best[i], @design.limits, @design.scanner)
    }
  }
  claim adds_no_repeat(@design.runs, @best)
  // A walker is measured as a best run is, and is no further outside the limits at its worst.
  claim every walker in @walkers { walker.strain == @design.strain(walker.run) }
  claim every walker in @walkers {
    (walker.strain == 0) == keeps_limits(walker.run, @design.limits, @design.scanner)
  }
  claim every walker in @walkers { identical(walker.report, @design.assess(walker.run)) }
  claim every i, own in @design.runs {
    goes_no_further(@walkers[i].run, own, @design.limits, @design.scanner)
  }

spec fn adds_no_repeat(before: [Run], after: [Run]) -> Bool {
  every i in 0..before.size {
    every j in 0..before.size {
      if i != j and have_one_order(after[i], after[j]) { have_one_order(before[i], before[j]) }
    }
  }
}

pub fn Search.new(design: Design, seed: Int) -> Search {
  claim identical(result.design, design)

  reports = design.assess_runs()
  report = together(reports)
  walkers = List.filled_by(design.runs.size, i => Place {
    run: design.runs[i],
    strain: design.strain(design.runs[i]),
    report: reports[i],
  })

  Search {
    design,
    baselines: reports,
    best: design.runs,
    reports,
    baseline: report,
    report,
    walkers,
    rng: random.new(seed),
  }
}

// The design with the best arrangement of each run in place of its own.
pub fn Search.suggestion(self) -> Design {
  claim identical(result, Design { ..@design, runs: @best })
  claim result.runs.size == @design.runs.size
  claim adds_no_repeat(@design.runs, result.runs)

  // Each run has her trials, and her waits too unless she lets those vary.
  claim every i, own in @design.runs {
    is_rearrangement(own, result.runs[i])
      and (if not @design.limits.varies_waits { moves_whole_trials(own, result.runs[i]) })
  }

  // It keeps her limits if her own run does, and otherwise goes no further past them.
  claim every i, own in @design.runs {
    (if keeps_limits(own, @design.limits, @design.scanner) {
      keeps_limits(result.runs[i], @design.limits, @design.scanner)
    }) and goes_no_further(result.runs[i], own, @design.limits, @design.scanner)
  }

  // The rule for the blank start and ending, from which `limits.blank_time_stays_blank` follows.
  claim every i, own in @design.runs {
    intrudes_no_further(result.runs[i], own, @design.limits, @design.scanner)
  }

  // Taking the suggestion never lowers an overall score, or takes away a comparison's score, in any
  // run or in all together. If there's no overall score, the mean of the others falls only to give
  // one more a score.
  claim every i, own in @design.runs {
    if @design.assess(own) returns before {
      if result.assess(result.runs[i]) returns after { loses_nothing(before, after) }
    }
  }

  claim if together(@design.assess_runs()) returns before {
    if together(result.assess_runs()) returns after { loses_nothing(before, after) }
  }

  prove every i, own in @design.runs {
    intrudes_no_further(@best[i], own, @design.limits, @design.scanner)
  } by {
    limits.rearranging_intrudes_no_further(@best[i], own, @design.limits, @design.scanner)
  }

  suggested = Design { ..@design, runs: @best }
  prove if @design.assess_runs() returns reports { identical(reports, @baselines) }
  prove if suggested.assess_runs() returns reports { identical(reports, @reports) }
  suggested
}

spec fn loses_nothing(before: Report, after: Report) -> Bool {
  (if before.overall() is some(was) { after.overall() is some(now) and now >= was })
    and (after.scored_count() > before.scored_count() or after.combined >= before.combined)
    and every i, verdict in before.verdicts {
      if verdict is :scored(_) { after.verdicts[i] is :scored(_) }
    }
}

pub fn Search.has_improved(self) -> Bool { @best != @design.runs }

pub fn Search.round_size(self) -> Int { moves_per_run * @design.runs.size }

// Tries this many more moves.
pub fn Search.advanced(take self, count: Int) -> Search {
  claim identical(result.design, @design)

  var search = self
  for _ in 0..count { search.try_move() }
  search
}

// Offers one move to the walk whose turn it is.
fn Search.try_move(edit self) {
  claim identical(@design, old @design)

  at = @tried % @best.size
  heat = temperature(@tried / @best.size, @best[at].trials.size)
  @tried += 1
  run = proposals.propose(@walkers[at].run, @design.limits, edit @rng) else return
  place = @accepted(at, run, heat) else return
  @walkers[at] = place
  @keep_if_best(at)
}

// Where the walk at `at` would be if it took this run, or none if it won't. Of the runs that the
// limits allow, it takes any with fewer faults, and none with more. With the same faults, it takes
// a higher cost only by chance, which the heat makes likelier.
fn Search.accepted(edit self, at: Int, take run: Run, heat: F64) -> Place? {
  strain = @design.strain(run)
  faults = @faults(at, run, strain)
  walker_faults = @faults(at, @walkers[at].run, @walkers[at].strain)
  if faults > walker_faults or not @design.limits.allows(run, @design.runs[at], @design.scanner) {
    return none
  }

  report = @design.assess(run)
  if faults == walker_faults {
    tolerated = @cost(at, @walkers[at].report) - heat * (1.0 - @rng.float()).ln()
    if @cost(at, report) > tolerated { return none }
  }

  Place { run, strain, report }
}

fn Search.keep_if_best(edit self, at: Int) {
  claim identical(@design, old @design)

  if not @is_best_so_far(at) { return }
  spec before = @best
  reports = @reports_with(at, @walkers[at].report)
  (@best[at], @report, @reports) = (@walkers[at].run, together(reports), reports)
  proof replacing_adds_no_repeat(@design.runs, before, @best, at)
}

// Whether the walk at `at` has just beaten its best. Having fewer faults comes first, but never at
// the price of a worse score than hers, for that run or for the experiment.
fn Search.is_best_so_far(self, at: Int) -> Bool {
  walker = @walkers[at]
  faults = @faults(at, walker.run, walker.strain)
  best_faults = @faults(at, @best[at], @design.strain(@best[at]))
  beats_best =
    faults < best_faults or (faults == best_faults and is_better(walker.report, @reports[at]))
  beats_best
    and is_no_worse(walker.report, @baselines[at])
    and is_no_worse(together(@reports_with(at, walker.report)), @baseline)
}

proof fn replacing_adds_no_repeat(own: [Run], before: [Run], after: [Run], at: Int) {
  require before.size == own.size and after.size == own.size and 0 <= at < own.size
  require adds_no_repeat(own, before)
  require every i in 0..own.size {
    i == at
      or (identical(after[i], before[i])
        and if have_one_order(after[at], before[i]) { have_one_order(own[at], own[i]) })
  }

  claim adds_no_repeat(own, after)

  prove every i in 0..own.size {
    have_one_order(after[i], after[at]) == have_one_order(after[at], after[i])
      and have_one_order(own[i], own[at]) == have_one_order(own[at], own[i])
  } by {
    order_is_mutual(after[i], after[at])
  }
}

// What would be wrong with this as the run at `at`.
fn Search.faults(self, at: Int, run: Run, strain: Int) -> Faults {
  claim result.new_repeats >= 0 and result.strain == strain
  claim (result.new_repeats == 0) == every i, other in @best {
    if i != at and have_one_order(run, other) { have_one_order(@design.runs[at], @design.runs[i]) }
  }

  var new_repeats = 0, old_repeats = 0
  for i, other in @best {
    if i == at or not repeats(run, other) { continue }
    if repeats(@design.runs[at], @design.runs[i]) { old_repeats += 1 } else { new_repeats += 1 }
  }

  Faults { new_repeats, strain, old_repeats }
}

fn Search.reports_with(self, at: Int, report: Report) -> List<Report> {
  var reports = @reports
  reports[at] = report
  reports
}

// What the walk at `at` tries to lower. A run can gain by giving up a comparison that the others
// rely on it for, and none of that could be kept. So the walk is steered away from wherever the
// experiment would lose more than the run does.
fn Search.cost(self, at: Int, report: Report) -> F64 {
  lost_together = loss(together(@reports_with(at, report)), @baseline)
  harm = max(0.0, lost_together - loss(report, @baselines[at]))
  cost_of(report) + harm_weight * F64(@best.size) * harm
}

fn loss(report: Report, own: Report) -> F64 {
  if is_no_worse(report, own) { 0.0 } else { max(0.0, cost_of(report) - cost_of(own)) }
}

// No comparison has lost its score, and either more have one, or those that do are as precise.
pub fn is_no_worse(report: Report, other: Report) -> Bool {
  claim if result { loses_nothing(other, report) }

  keeps_scores(report, other)
    and (report.scored_count() > other.scored_count() or report.combined >= other.combined)
}

// The same, but a tie isn't enough.
fn is_better(report: Report, other: Report) -> Bool {
  keeps_scores(report, other)
    and (report.scored_count() > other.scored_count() or report.combined > other.combined)
}

// Each comparison that has a score in `other` has one in `report`.
fn keeps_scores(report: Report, other: Report) -> Bool {
  if report.verdicts.size != other.verdicts.size { return false }
  for i, verdict in other.verdicts {
    if verdict is :scored(_) and report.verdicts[i] is not :scored(_) { return false }
  }

  true
}

// How badly a report scores. A comparison with no score costs more than any score could, and
// more again the more tangled it is, which gives the walk a slope to follow.
fn cost_of(report: Report) -> F64 {
  unscored = report.verdicts.sum(verdict => match verdict {
    :scored(_) => 0.0
    :tangled(_, inflation) => 20.0 + inflation.ln()
    :unseen(_) | :empty => 100.0
  })

  if report.combined > 0.0 { unscored - report.combined.ln() } else { unscored }
}

// Moving one trial changes the cost by about its share of the run, so the heat is in those shares.
fn temperature(tried: Int, trial_count: Int) -> F64 {
  progress = F64(tried % moves_per_run) / F64(moves_per_run)
  0.2 * (0.01).pow(progress) / F64(trial_count + 1)
}
