// The frame that the staircase scrolls in, when it's wider than the screen.

// It keeps scrolling to `left` until the reader touches it. `width` is its drawing's least width.
// Both are in pixels.
pub view Scroller(left: Int, width: Int, children: view()) {
  // A scroll event wouldn't say who scrolled.
  var is_touched = false

  task keep_in_place {
    run while not @is_touched
    restart on left, width

    loop {
      Window.scroll("staircase", left, 0)
      await Window.wait_for(["resize"])
    }
  }

  <div
    id="staircase"
    class="scroller"
    tabindex="0"
    role="img"
    aria-label="The staircase of costs, which the table below lists"
    on.pointerdown={@is_touched = true}
    on.wheel={@is_touched = true}
    on.keydown={@is_touched = true}
  >
    children()
  </div>
}
