// Which responses a comparison's box offers for the text that's typed in it. Enter picks the first.
import unicode
import ./design { Design }
import ./signals { Signal }

pub type Offer = choices(List<Signal>) | already_chosen

// `unused` has the signals that are on neither side of the comparison yet. If the text is the whole
// name of one that's in use, nothing is offered, or Enter would pick another in its place.
pub fn offer(design: Design, typed: Str, unused: [Signal]) -> Offer {
  matches = matching(design, typed)
  if matches.first() is some(best) and is_whole_name(design, best, typed) and not unused.has(best) {
    return :already_chosen
  }

  :choices(matches.filter(it => unused.has(it)))
}

// Those whose names have the text in them, beginning with one that has it as its whole name. Two
// names in an old file may differ only in case, and then the one that's typed exactly comes first.
fn matching(design: Design, typed: Str) -> List<Signal> {
  design.signals()
    .filter(it => key_of(design, it).contains(unicode.name_key(typed)))
    .sorted_by(
      it => (not is_whole_name(design, it, typed), design.signal_name(it) != unicode.trim(typed))
    )
}

fn is_whole_name(design: Design, signal: Signal, typed: Str) -> Bool {
  key_of(design, signal) == unicode.name_key(typed)
}

fn key_of(design: Design, signal: Signal) -> Text { unicode.name_key(design.signal_name(signal)) }
