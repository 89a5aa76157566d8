// How the page fits its window.
import test_tabs { BoundingBox, BrowserTab, css }
import ../helpers { open_studio, open_touch_screen, settle, slide }

with test_tabs

// A card, a field or a preview that lies on another, as the two boxes.
fn overlap(tab: BrowserTab) -> (BoundingBox, BoundingBox)? {
  boxes = tab.bounding_boxes(
    css(".preview, .notice, .findings > div, :is(button, input, select):not(.preview *)")
  )
  for index, box in boxes {
    if boxes[..index].first_where(other => other.overlaps(box)) is some(other) {
      return (other, box)
    }
  }

  none
}

test "a phone that's turned sideways, or a short window, shows the cloth and all its controls" {
  set_time_limit(5m)
  (width, height, is_touch) = each(
    (915, 412, true),
    (932, 430, true),
    (956, 440, true),
    (800, 360, true),
    (1024, 600, true),
    (911, 433, false),
  )
  tab = if is_touch { open_touch_screen(width, height) } else { open_studio() }
  tab.resize(width, height)
  for (preview, picture) in [("By the yard", ".yardage"), ("One tile", ".tile-preview")] {
    tab.click(preview)
    expect tab.bounding_box(css(picture)).height >= 200.0 and overlap(tab) is none
  }

  tab.hover(css(".tile-preview"))
  if is_touch {
    tab.finger_down(css(".tile-preview"), 208.0, 82.0)
    tab.finger_up()
  } else {
    tab.point_at(css(".tile-preview"), 208.0, 82.0)
    tab.pointer_down()
    tab.pointer_up()
  }

  tab.click("Across in inches")
  tab.type("Across in inches", "9")
  tab.press("enter")
  settle(tab)
  expect tab.value("Chosen dog") == "0" and tab.is_checked("Pinned")

  // A step fails if its target can't be scrolled to, or is covered.
  for card in 1..=3 { tab.hover(css(".findings > :nth-child({card}) .detail")) }
  for label in ["Print", "Download SVG"] { tab.click(label) }
  expect tab.downloads().size == 1
}

test "in any window from 360 px each way, both previews have room and nothing lies on anything" {
  set_time_limit(10m)
  tab = if each(true, false) { open_touch_screen(1400, 900) } else { open_studio() }

  // Pins that are set aside make the cards long.
  for label in ["Pin all", "Toss"] { tab.click(label) }
  slide(tab, [("Dog size", 40)])
  tab.click("Poses")
  (preview, picture) = each(("One tile", ".tile-preview"), ("By the yard", ".yardage"))
  tab.click(preview)

  // The page has one column up to 896 px, and two from there.
  for width in [360, 600, 896, 897, 1100, 1920] {
    for height in [360, 480, 640, 900] {
      tab.resize(width, height)
      expect tab.bounding_box(css(picture)).height >= 200.0 and overlap(tab) is none
      expect not tab.overflows_horizontally(css("html, .findings > div"))

      // The settings have room to scroll, and a finger can get past the editor, which doesn't.
      expect tab.bounding_box(css(".panel")).height >= 200.0
      expect tab.bounding_box(css(".pose-editor")).height <= 0.8 * F64(height)
    }
  }
}
