// A tide can't be undone, so a click or a tap that was meant for the button before the result
// mustn't land on whatever has taken its place. For a second, presses there do nothing.
import page { Rect }

// The buttons that the result can replace. Each takes its id from here, so that it can be found.
pub table Button | id: Literal {
  skip           | "skip"
  bring_home     | "bring-home"
}

var spot: Rect? = none

// Call this while the button is still drawn.
pub action cover(button: Button) {
  restart if running

  @spot = page.rect("#{button.id}")
  await next_draw()
  await sleep(1s)
  @spot = none
}

// This takes presses in place of whatever is under it, and leaves the focus alone. Without a
// tabindex, a phone would take a tap near its edge to be for the nearest button.
pub view DeadSpot() {
  if @spot is some(box) {
    <div
      class="cover"
      role="presentation"
      tabindex="-1"
      style.left="{box.x}px"
      style.top="{box.y}px"
      style.width="{box.width}px"
      style.height="{box.height}px"
      on.mousedown={event.prevent_default()}
    ></div>
  }
}
