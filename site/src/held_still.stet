// Keeps a grid still under the pointer. The grid scrolls to each cell that's chosen, which suits
// the keys. But if it moves during a press, it takes the cell that's now under the pointer for the
// end of a drag, and a second click lands on another.
import browser

// Where the grid's box is in the window, and how far its cells are scrolled within it.
data Place { top: F64, scroll_left: F64, scroll_top: F64 }

fn grid_in(area: Element) -> Element {
  area.query_selector(".data-grid") else panic("there's a grid to hold")
}

fn place_of(grid: Element) -> Place {
  Place {
    top: grid.get_bounding_client_rect().y,
    scroll_left: grid.scroll_left,
    scroll_top: grid.scroll_top,
  }
}

// Goes round a grid.
pub view HeldStill(children: view()) {
  var held: Place? = none

  // The grid hears a press, or a drag into a cell, between a capturing listener and a plain one.
  fn listen(area: HTMLElement) {
    area.on_mousedown(_ => @held = place_of(grid_in(area)), capture: true)
    area.on_mousedown(_ => put_back(area))
    area.on_pointerover(_ => note_place(area), capture: true)
    area.on_mouseover(_ => put_back(area))
    window.on_mouseup(_ => @held = none, capture: true)
  }

  // The person may have scrolled since the press began.
  fn note_place(area: Element) {
    if @held is not none { @held = place_of(grid_in(area)) }
  }

  fn put_back(area: Element) {
    place = @held else return
    grid = grid_in(area)
    grid.scroll_to(place.scroll_left, place.scroll_top)
    window.scroll_by(0, place_of(grid).top - place.top)
  }

  <div class="stack" on.mount={listen(element)}>children()</div>
}
