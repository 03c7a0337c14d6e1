// Whether the page has been zoomed in, as by a pinch. A finger's swipe then has to move the view.
import browser

// A pinch back out can leave a scale that's a hair over 1.
const least_zoom = 1.001

pub var is_zoomed_in = false

task follow_zoom {
  // Without a touch screen this waits for what could be a pinch, which also lets most page tests
  // stay in the simulated browser.
  if not Window.matches_media("(any-pointer: coarse)") {
    await Window.wait_for(["touchstart", "wheel"])
  }

  viewport = window.visual_viewport else return
  loop {
    @is_zoomed_in = viewport.scale > least_zoom
    _ = await viewport.next_resize()
  }
}
