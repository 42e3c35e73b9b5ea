// The arrangement that the page is showing, and its scores.
import ./studio

pub live run = studio.design.run
pub live events = @run.events()
pub live report = studio.design.assess(@run)
