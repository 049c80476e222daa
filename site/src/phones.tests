// How the page is laid out on a phone.
import test_tabs { BrowserTab, css }
import ./driving { drop_and_score, open_roaster }

with test_tabs

test "the page fits a phone" {
  set_time_limit(4m)
  tab = open_roaster()
  tab.resize(390, 800)
  expect not tab.overflows_horizontally(css("html"))
  expect tab.bounding_box(css("canvas")).width == 390.0
}

test "a phone's first screen has the advice, and still has the main button" {
  set_time_limit(4m)
  tab = open_roaster()
  tab.resize(390, 800)
  (advice, button) = (tab.bounding_box(css(".advice")), tab.bounding_box("Drop the batch"))
  expect advice.y + advice.height <= 800.0 and button.y + button.height <= 800.0
}

// What a player needs while roasting is all on the screen, and no part of it covers another.
fn expect_roast_in_view(tab: BrowserTab, width: Int, height: Int) {
  boxes = tab.bounding_boxes(css("canvas, .advice, [aria-label=Roaster] .slider"))
  expect boxes.size == 4
  for k, box in boxes {
    expect box.x >= 0.0 and box.x + box.width <= F64(width)
    expect box.y >= 0.0 and box.y + box.height <= F64(height)
    expect not boxes[..k].any(other => other.overlaps(box))
  }
}

test "on any phone, the advice and then the score are in view with the machine and the sliders" {
  set_time_limit(4m)
  phones = [(390, 800), (360, 640), (375, 667), (430, 930), (620, 800)]
  tab = open_roaster()
  for (width, height) in phones {
    tab.resize(width, height)
    expect_roast_in_view(tab, width, height)
  }

  drop_and_score(tab, within: 10s)
  expect tab.count(css(".advice .score")) == 1
  tab.scroll_by(css("html"), 0.0, -2000.0)
  for (width, height) in phones {
    tab.resize(width, height)
    expect_roast_in_view(tab, width, height)
  }
}
