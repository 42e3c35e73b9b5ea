// Which part of the scan the timeline shows.
import extra/gestures { Motion }
import ../rules/viewport { Viewport }
import ./studio

var start = 0

// A phone has room for less time.
var span = if Window.matches_media("(max-width: 40rem)") { 300 } else { 700 }

pub live viewport = Viewport(@start, @span, studio.run.length)
pub live can_zoom_in = @viewport.span > viewport.narrowest
pub live can_zoom_out = @viewport.span < studio.run.length

pub fn scroll_to(time: Int) { @start = time }

pub fn center_on(time: Int) { @start = time - @viewport.span / 2 }

pub fn zoom(factor: F64, anchor: Int) {
  wanted = (F64(@viewport.span) / factor).round().to_int_clamped(0, studio.run.length)
  zoomed = @viewport.zoomed(wanted, anchor, studio.run.length)
  (@start, @span) = (zoomed.start, zoomed.span)
}

pub fn bring_into_view(time: Int) {
  if not @viewport.has(time) { @start = time - @viewport.span / 10 }
}

// Moves and zooms with a gesture on a timeline that's `width` pixels wide.
pub fn follow(motion: Motion, width: F64) {
  @start = @viewport.time_at(-motion.dx, width)
  zoom(motion.scale, @viewport.time_at(motion.x, width))
}
