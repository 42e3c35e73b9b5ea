// The arrangement that the page is showing, and its scores.
import ./studio
import ./suggestion

pub live run = if suggestion.is_showing and suggestion.search is some(found) {
  found.best
} else {
  studio.design.run
}

pub live events = @run.events()
pub live report = studio.design.assess(@run)

// The scores of her own arrangement, while a suggestion is shown in its place.
pub live baseline = if suggestion.is_showing { suggestion.search?.baseline } else { none }
