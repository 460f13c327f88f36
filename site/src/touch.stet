// What a finger or a pen needs on the sheet, and a mouse doesn't. hand.stet follows all three.
import browser

// While the page is zoomed in, the sheet may cover the whole of a touch screen.
pub var is_zoomed = false

task follow_zoom {
  if not Window.matches_media("(any-pointer: coarse)") { return }
  viewport = window.visual_viewport else return
  loop {
    @is_zoomed = viewport.scale > 1.0
    _ = await viewport.next_resize()
  }
}

// A browser doesn't move the focus for a finger that slides. A mouse gives it to the handle that's
// pressed, or else to nothing, and Tab then goes on to the first handle.
pub fn focus_as_a_mouse_would(event: PointerEvent) {
  handle = browser.event_of(event.handle)?.target?.as<Element>()?.closest(".handle")
  target = handle else document.element("g#before-handles")
  target.focus(focus_visible: false, prevent_scroll: true)
  if handle is none { target.blur() }
}

// Tab goes on from whatever last had the focus. So a press on no handle gives the focus to this,
// and takes it away again. It's empty, so that no press can land on it and leave the focus there.
pub view TabStart() {
  <g id="before-handles" tabindex="-1"/>
}
