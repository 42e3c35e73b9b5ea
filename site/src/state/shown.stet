// The arrangement that the page is showing, and its scores.
import ./selection
import ./studio
import ./suggestion

live suggested = if suggestion.is_showing { suggestion.search.map(it => it.best[0]) } else { none }

pub live run = selection.preview else (@suggested else studio.run)
pub live events = @run.events()
pub live report = studio.design.assess(@run)

// The scores of her own arrangement, while a suggestion is shown in its place.
pub live baseline = if suggestion.is_showing {
  suggestion.search.map(it => it.baselines[0])
} else {
  none
}
