// Keeps a grid still under the pointer. If it moves during a press, it takes the cell that's now
// under the pointer for the end of a drag, and a second click lands on another. Two things would
// move it. It scrolls to each cell that's chosen, which only suits the keys. And what's above it
// can grow or shrink, as the pairings do when the press closes a name that was being retyped.
import browser

const double_click_time = 500ms

// Where the grid's box is in the window, and how far its cells are scrolled within it.
data Place { top: F64, scroll_left: F64, scroll_top: F64 }

fn grid_in(area: Element) -> Element {
  area.query_selector(".sheet-grid") else panic("there's a grid to hold")
}

fn place_of(grid: Element) -> Place {
  Place {
    top: grid.get_bounding_client_rect().y,
    scroll_left: grid.scroll_left,
    scroll_top: grid.scroll_top,
  }
}

// Leaving an open cell's field keeps its text. If the grid removed it while it had the focus, the
// page would warn that the text may be lost, in a notice that can cover the `pressed` cell.
fn leave_other_cell(pressed: Element) {
  field = document.query_selector(".sheet-grid td :focus") else return
  if not pressed.contains(field) { field.blur() }
}

// Goes round a grid and its buttons. A press there holds the grid until a second click can no
// longer follow, or until a key or a press elsewhere. Scrolling can't make up for a wider column,
// so `on.hold_columns` says when the columns have to stay as they are.
//
// `on.release` is the end of any press. The grid doesn't hear that of a tap, or of a drag that has
// left it, and would take the next touch for more of the same drag.
pub view HeldStill(children: view(), on.hold_columns: Bool, on.release) {
  var held: Place? = none

  // These pad the area, where the page can't scroll far enough without. The next key removes them.
  var room_above = 0.0
  var room_below = 0.0

  // The grid hears a press, or a drag into a cell, between a capturing listener and a plain one.
  fn listen(area: HTMLElement) {
    window.on_mousedown(event => press(area, event.target?.as<Element>()), capture: true)
    area.on_mousedown(_ => put_back(area))
    area.on_pointerover(_ => note_place(area), capture: true)
    area.on_mouseover(_ => put_back(area))
    window.on_scroll(_ => note_place(area), capture: true)
    window.on_mouseup(_ => release(), capture: true)
    window.on_keydown(event => leave_to_keys(area, event.key), capture: true)
    MutationObserver(_ => put_back(area)).observe(document, child_list: true, subtree: true)
  }

  fn press(area: Element, target: Element?) {
    if not area.contains(target) { return let_go() }
    let_go_soon.stop()
    @held = place_of(grid_in(area))
    on.hold_columns(grid_in(area).contains(target))
    if target?.closest("td") is some(cell) { leave_other_cell(cell) }
  }

  fn release() {
    on.release()
    let_go_soon()
  }

  // The person may have scrolled since the press began.
  fn note_place(area: Element) {
    if @held is not none { @held = place_of(grid_in(area)) }
  }

  fn put_back(area: Element) {
    place = @held else return
    grid = grid_in(area)
    grid.scroll_to(place.scroll_left, place.scroll_top)
    window.scroll_by(0, place_of(grid).top - place.top)

    too_low = place_of(grid).top - place.top
    if too_low <= -1.0 {
      make_room(area, @room_above - too_low, @room_below)
    } else if too_low >= 1.0 {
      empty = F64(window.inner_height) - area.get_bounding_client_rect().bottom
      make_room(area, @room_above, @room_below + empty + too_low)
      window.scroll_by(0, too_low)
    }
  }

  // This sets the style itself, since the page has to scroll before the next draw.
  fn make_room(area: Element, above: F64, below: F64) {
    (@room_above, @room_below) = (above, below)
    area.style.padding_block = "{above}px {below}px"
  }

  fn let_go() {
    @held = none
    on.hold_columns(false)
  }

  action let_go_soon() {
    restart if running

    await sleep(double_click_time)
    let_go()
  }

  fn leave_to_keys(area: Element, key: Str) {
    if key is "Shift" | "Control" | "Alt" | "Meta" { return }  // These may be part of a click.
    let_go()
    make_room(area, 0.0, 0.0)
  }

  <div class="stack" on.mount={listen(element)}>children()</div>
}
