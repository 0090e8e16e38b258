// Any element with a `data-tip` has a tooltip. Stet's widget shows it for the mouse and the
// keyboard. This file shows it for a tap too, and keeps it from being lost when Tab scrolls.
import browser
import page
import widgets/floating
import widgets/tooltips

// Draw this once, anywhere in the page.
pub view Tips() {
  <tooltips.Tooltips/>
  <TappedTip/>
}

// An element that Tab stops at, to show its tooltip.
pub view TipStop(tip: Str, children: view(), ...div) {
  // Tab may scroll the page to get here, and a scroll hides any tooltip. The browser reports it in
  // the next frame, so the tip is held back until that's over.
  action hold_tip() {
    restart if running

    for _ in 0..2 { _ = await Window.next_frame() }
  }

  <div
    tabindex="0"
    data-tip={if hold_tip.running { none } else { tip }}
    on.focus={if has_keyboard_focus() { hold_tip() }}
    ...
  >
    children()
  </div>
}

fn has_keyboard_focus() -> Bool { not Window.find(":focus-visible", "").is_empty() }

var shown: Text? = none

// Shows the `data-tip` of whatever was last tapped.
view TappedTip() {
  task listen {
    // A swipe has no pointerup, so scrolling leaves the tip up.
    document.on_pointerup(event => {
      if touched(event, "#tapped-tip") is not none { return }
      show(if event.pointer_type == "mouse" { none } else { touched(event, "[data-tip]") })
    })

    // A tip takes the whole of a tap, so that no button behind it is pressed. But it often covers
    // the next home or move, and then shows that one's.
    document.on_click(event => {
      if touched(event, "#tapped-tip") is none { return }
      behind = document.elements_from_point(event.client_x, event.client_y)
      show(behind.first_where(element => element.matches("[data-tip]")))
    }, capture: true)

    // These may bring up Stet's tooltip, and there shouldn't be two.
    document.on_keydown(_ => show(none))
    document.on_pointermove(event => {
      if event.pointer_type == "mouse" and touched(event, "[data-tip]") is not none { show(none) }
    })
  }

  if @shown is some(tip) { <Popup key={tip} tip={tip}/> }
}

fn touched(event: Event, selector: Str) -> Element? {
  target = try event.target?.as<Element>()
  target.closest(selector)
}

// The popup finds its anchor by a selector, and homes and moves have no ids. So the element that
// was tapped, and no other, is marked with `data-tapped`.
fn show(element: Element?) {
  for earlier in document.query_selector_all("[data-tapped]") {
    earlier.remove_attribute("data-tapped")
  }

  if element is some(tapped) { tapped.set_attribute("data-tapped", "") }
  @shown = element?.get_attribute("data-tip")
}

view Popup(tip: Str) {
  live selector = "[data-tapped][data-tip=\"{tip}\"]"
  var edge: (F64, F64)? = none

  task follow {
    await page.watch_rect(@selector, rect => {
      // The end of a show, or play in another tab, can remove the element or change its tip.
      box = rect else return show(none)

      // The tip waits at the window's edge while its element is scrolled out of sight.
      (x, foot) = (box.x + box.width / 2.0, F64(Window.size().1))
      is_in_sight = box.y + box.height > 0.0 and box.y < foot
      @edge = if is_in_sight { none } else { (x, box.y.clamp(0.0, foot)) }
    })
  }

  <floating.Panel
    id="tapped-tip"
    anchor={if @edge is some((x, y)) { :point(x, y) } else { :element(@selector) }}
    placement={floating.Placement { align: :center }}
  >
    <div role="tooltip">{tip}</div>
  </floating.Panel>
}
