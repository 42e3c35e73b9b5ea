// A design is all that the researcher has set up, and is what the page saves.
import json { Json }
import unicode
import ./limits { Limit, Limits }
import ./run { Run }
import ./scoring { Comparison, Report }
import ./signals { Scanner, Signal }
import ./trial { ConditionId, Kind, Steps }

pub const longest_name = 40
pub const most_comparisons = 8
pub const most_runs = 8

// A name goes in one cell of an export, so it can't hold a tab or a line break.
pub type Name = Text
  where 1 <= it.size <= 4 * longest_name and it.bytes.all(byte => byte >= ' '),
    "must be a short name on one line"

// Trims what was typed, and leaves one space between its words.
pub fn tidy_name(typed: Str) -> Name? { Name.of(unicode.trim(typed).words().list().join(" ")) }

// What the page draws in place of a condition's real pictures.
pub table Subject | label: Str {
  faces           | "Faces"
  houses          | "Houses"
  tools           | "Tools"
  animals         | "Animals"
  food            | "Food"
  vehicles        | "Vehicles"
  shapes          | "Shapes"
  money           | "Money"
}

// Each of a condition's trials has these kinds of step in this order, but has its own times.
pub data Condition { key id: ConditionId, name: Name, subject: Subject, steps: Steps }

// The code counts these from 0, and the page and its files number them from 1.
pub type Runs = List<Run> where 1 <= it.size <= most_runs

pub data Design {
  title: Name,
  conditions: List<Condition>,
  runs: Runs,
  comparisons: List<Comparison>,
  scanner: Scanner = Scanner {},
  limits: Limits = Limits {},
}

pub Design is Json {
  is_saved = true
  version = 2
  fn upgrade(take old: DesignV1) -> Design {
    Design {
      title: old.title,
      conditions: old.conditions,
      runs: [old.run],
      comparisons: old.comparisons,
      scanner: old.scanner,
      limits: old.limits,
    }
  }
}

// A design as it was saved when it could have only one run.
data DesignV1 {
  title: Name,
  conditions: List<Condition>,
  run: Run,
  comparisons: List<Comparison>,
  scanner: Scanner = Scanner {},
  limits: Limits = Limits {},
}

pub DesignV1 is Json

pub fn Condition.signals(self) -> List<Signal> {
  [Kind.cue, :picture]
    .filter(kind => @steps.any(step => step.kind == kind))
    .map(kind => Signal { condition: @id, kind })
}

pub fn Condition.is_rest(self) -> Bool { @steps.all(step => step.kind == :rest) }

// Gives "Faces" for a condition's pictures, and "Faces cue" for its cues.
pub fn Condition.step_name(self, kind: Kind) -> Text {
  if kind == :picture or @is_rest() { @name } else { "{@name} {kind.name}" }
}

fn Condition.step_names(self) -> List<Text> {
  Set.of(Kind.all.map(kind => @step_name(kind))).keys()
}

pub fn Design.condition(self, id: ConditionId) -> Condition? {
  @conditions.first_where(it => it.id == id)
}

pub fn Design.signals(self) -> List<Signal> { @conditions.flat_map(it => it.signals()) }

// How that run would score by itself in this design.
pub fn Design.assess(self, run: Run) -> Report { scoring.assess(run, @scanner, @comparisons) }

pub fn Design.assess_runs(self) -> List<Report> { @runs.map(run => @assess(run)) }

// How far that run would be outside this design's limits.
pub fn Design.strain(self, run: Run) -> Int { @limits.strain(run, @scanner) }

pub fn Design.broken_limits(self, run: Run) -> List<Limit> { @limits.broken_by(run, @scanner) }

pub fn Design.step_name(self, id: ConditionId, kind: Kind) -> Text {
  @condition(id)?.step_name(kind) else "Deleted"
}

pub fn Design.signal_name(self, signal: Signal) -> Text {
  @step_name(signal.condition, signal.kind)
}

pub fn Design.comparison_name(self, comparison: Comparison) -> Text {
  these = comparison.these.map(it => @signal_name(it)).join(" + ")
  those = comparison.those.map(it => @signal_name(it)).join(" + ")
  "{these} vs {if those.is_empty() { "baseline" } else { those }}"
}

// Whether its parts agree with each other. Every edit keeps this, and a file has to pass it.
pub fn Design.is_coherent(self) -> Bool {
  Set.of(@conditions.map(it => it.id)).size == @conditions.size
    and @runs.all(run => @can_show(run))
    and @has_names_fit_to_open()
    and @comparisons.size <= most_comparisons
    and @comparisons.all(it => @can_compare(it))
}

// Each of the run's trials has its own id, and the steps of one of this design's conditions.
fn Design.can_show(self, run: Run) -> Bool {
  Set.of(run.trials.map(it => it.id)).size == run.trials.size
    and run.trials.all(
      it => @condition(it.condition) is some(owner) and kinds(owner.steps) == kinds(it.steps)
    )
}

// A comparison has something to measure, and names only this design's signals, each of them once.
pub fn Design.can_compare(self, comparison: Comparison) -> Bool {
  (known, named) = (@signals(), comparison.these + comparison.those)
  not comparison.these.is_empty()
    and Set.of(named).size == named.size
    and named.all(it => known.has(it))
}

// The rule for any design, however old. Two things with the same name, ASCII's case aside, would be
// taken for one in an export.
fn Design.has_names_fit_to_open(self) -> Bool {
  names = @conditions.flat_map(owner => owner.step_names())
  Set.of(names.map(name => name.lower_ascii())).size == names.size
}

// The stricter rule for one of its conditions that's being saved, which also knows case and accents
// beyond ASCII. A design that's already saved doesn't have to pass it.
pub fn Design.has_name_fit_to_save(self, condition: Condition) -> Bool {
  keys = condition.step_names().map(name => unicode.name_key(name))
  others = @conditions.filter(it => it.id != condition.id).flat_map(it => it.step_names())
  @has_names_fit_to_open() and not others.any(name => keys.has(unicode.name_key(name)))
}

pub fn kinds(steps: Steps) -> List<Kind> { steps.map(step => step.kind) }

// Reads a saved design, or gives none if the text isn't one.
pub fn read(text: Str) -> Design? {
  design = try json.try_decode<Design>(text)
  if design.is_coherent() { design } else { none }
}
