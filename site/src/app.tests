import shading { vec2 }
import test_tabs { BrowserTab, becomes_true, css, open_tab, role, wait }
import ./driving {
  drag, drop_and_score, figures, open_roaster, pixel_of, reload, skip_to_batch, sliders,
}
import ./gesture { Tool }
import ./looking {
  color_at, color_of, colors_around, colors_in, count_along, develop, follow, is_chaff, is_copper,
  is_enamel, is_halo, is_ink, is_linen, is_raw_bean, is_smoke, is_spark, is_steam, is_steel,
  play_until,
}
import ./puffs { Puff }
import ./roaster { Setup }
import ./world { World }

with test_tabs

test "raw beans pour along the duct and into the machine, above an empty tray" {
  set_time_limit(4m)
  tab = open_roaster()
  wait(1s)
  develop(tab)
  expect count_along(tab, (2.0, -3.2), (14.0, -3.2), is_raw_bean) >= 6

  wait(1500ms)
  develop(tab)
  expect count_along(tab, (27.0, 45.0), (33.0, 45.0), is_raw_bean) >= 6
  expect is_enamel(color_at(tab, 4.0, 44.0)) and is_copper(color_at(tab, -0.65, 27.0))
  expect count_along(tab, (0.0, 66.0), (62.0, 66.0), is_linen) == 12
}

test "the chamber's walls are drawn where the beans meet them, and its jet lights up" {
  set_time_limit(4m)
  tab = open_roaster()
  develop(tab)
  expect is_steel(color_at(tab, 11.0, 22.0)) and is_steel(color_at(tab, 50.0, 22.0))
  expect is_steel(color_at(tab, 19.2, 39.0)) and is_enamel(color_at(tab, 14.0, 42.0))
  expect color_at(tab, 30.5, 50.6).r < 70

  wait(4s)
  develop(tab)
  expect color_at(tab, 30.5, 50.6).r > 220
}

test "hot air glows over the jet, and threads of it leave by the top" {
  set_time_limit(4m)
  tab = open_roaster()
  wait(1s)
  develop(tab)
  expect count_along(tab, (16.0, 4.0), (22.0, 4.0), is_enamel) == 12

  wait(6s)
  develop(tab)
  flames = count_along(tab, (29.5, 49.0), (31.5, 45.0), color => color.r > 200 and color.g < 190)
  expect flames >= 5

  // The glow alone is smooth, so sharp changes along this line are threads.
  reds = List.filled_by(24, k => color_at(tab, 25.0 + F64(k) * 0.4, 4.0).r)
  expect List.filled_by(23, k => (reds[k + 1] - reds[k]).abs()).count(jump => jump > 15) >= 4
}

test "a dropped batch lands on the tray, and a new one clears it" {
  set_time_limit(4m)
  tab = open_roaster()
  wait(3s)
  tab.click("Drop the batch")
  wait(6s)
  develop(tab)
  expect count_along(tab, (2.0, 65.5), (60.0, 65.5), is_raw_bean) >= 6
  expect count_along(tab, (27.0, 45.0), (33.0, 45.0), is_raw_bean) == 0
  expect tab.texts(css(".stage text")) == ["Pale 480"]
  expect tab.count(css(".linen rect[height='0']")) == 31
  expect tab.attribute(css(".linen rect:first-of-type"), "height") == "84.5"
  expect tab.texts(css(".advice > *")) == [
    "0",
    "Grassy and sour. Too many beans stayed pale.",
    "Out of 100 as a medium roast. Best so far: 0",
  ]

  tab.click("New batch")
  develop(tab)
  expect tab.texts(css(".stage text")).is_empty() and tab.is_visible("Batch 2")
  expect count_along(tab, (2.0, 65.5), (60.0, 65.5), is_linen) == 12
}

test "the sliders show their settings, and a design brings its own" {
  set_time_limit(4m)
  tab = open_roaster()
  tab.type("Blower", "35")
  tab.type("Heat", "320")
  expect sliders(tab) == ["35%", "320 °C"]

  tab.click("Twins")
  develop(tab)
  expect sliders(tab) == ["57%", "265 °C"]
  expect is_steel(color_at(tab, 8.0, 27.0)) and is_enamel(color_at(tab, 11.5, 25.0))
}

test "a browser with no GPU is told so" {
  expect open_tab("/").is_visible("This page needs WebGPU.")
}

test "the readout follows the batch, and its clock can be paused or hurried" {
  set_time_limit(4m)
  tab = open_roaster()
  expect figures(tab) == [
    "Beans at 20 °C", "Circulating 0%", "Lighter by 0%", "In chamber 0", "In chute 480",
    "On tray 0", "First crack –", "Scorched 0",
  ]
  expect tab.texts(role(:status)).has("Green beans are pouring in.")

  wait(6200ms)
  expect tab.texts(role(:timer)) == ["0:03"]
  expect tab.attribute(css("polyline.middle"), "points")?.starts_with("0.0,168.0 3.5,") == true
  expect figures(tab)[3..]
    == ["In chamber 480", "In chute 0", "On tray 0", "First crack –", "Scorched 0"]

  tab.click("Pause")
  wait(3s)
  expect tab.texts(role(:timer)) == ["0:03"]

  tab.click("Pause")
  tab.click("Fast forward")
  tab.set_frame_rate(30)
  wait(1s)
  expect tab.texts(role(:timer)) == ["0:06"]
}

test "a wall appears under the pointer, and can be erased and brought back" {
  set_time_limit(4m)
  tab = open_roaster()
  tab.click("Mirror")
  drag(tab, [(4.0, 30.0), (4.0, 48.0), (12.0, 48.0)])
  develop(tab)
  expect is_steel(color_at(tab, 4.0, 40.0)) and is_steel(color_at(tab, 57.0, 40.0))

  tab.click("Erase")
  drag(tab, [(4.0, 36.0), (4.0, 44.0)])
  develop(tab)
  expect is_enamel(color_at(tab, 4.0, 40.0)) and is_steel(color_at(tab, 4.0, 32.0))

  tab.click("Undo")
  develop(tab)
  expect is_steel(color_at(tab, 4.0, 40.0))
}

test "a jet can be added, set and removed" {
  set_time_limit(4m)
  tab = open_roaster()
  tab.click("Jets")
  drag(tab, [(8.0, 30.0), (6.5, 46.0)])
  tab.type("Aim", "-20")
  develop(tab)
  expect is_copper(color_at(tab, 6.5, 46.9))
  expect tab.texts(css(".jet output")) == ["60%", "-20°"]

  tab.click("Remove jet")
  develop(tab)
  expect is_enamel(color_at(tab, 6.5, 46.9))
  expect tab.texts(css(".jet output")) == ["100%", "0°"]
}

test "undoing in the middle of a drag lets go of the jet" {
  set_time_limit(4m)
  tab = open_roaster()
  tab.click("Jets")
  tab.point_at(css("canvas"), 100.0, 300.0)
  tab.pointer_down()
  expect tab.count(css(".handle")) == 2

  tab.press("ctrl+z")
  tab.point_at(css("canvas"), 120.0, 320.0)
  tab.pointer_up()
  expect tab.count(css(".handle")) == 1
}

test "a followed bean is shown close up, with its own curve" {
  set_time_limit(4m)
  tab = open_roaster()
  wait(4s)
  tab.click("Pause")
  tab.click("Follow")
  drag(tab, [(30.0, 40.0)])
  develop(tab)
  expect count_along(tab, (5.5, 46.0), (8.5, 46.0), is_raw_bean) >= 9
  expect tab.has_text(css("p.followed"), ": pale, ") and tab.count(css("polyline.followed")) == 1

  // The ring is over a cell from the middle of the bean, which is within a cell of the press.
  expect count_along(tab, (30.0, 37.5), (30.0, 40.0), is_ink)
      + count_along(tab, (30.0, 40.1), (30.0, 42.6), is_ink)
    >= 1

  drag(tab, [(3.0, 10.0)])
  develop(tab)
  expect is_enamel(color_at(tab, 7.0, 46.0)) and tab.count(css(".followed")) == 0
}

test "a fierce roast steams, sheds chaff, blows out, and ends up sorted from pale to burnt" {
  set_time_limit(8m)
  tab = open_roaster()
  tab.type("Heat", "350")
  tab.type("Blower", "55")
  tab.click("By hand")
  tab.click("Sound")
  expect tab.attribute("Sound", "aria-pressed") == "true"
  wait(28s)
  develop(tab)

  // A flake of chaff is only a few pixels across, so it takes a fine grid to find some.
  above_bed = colors_in(tab, (23.0, 7.0), (38.0, 19.0), side: 30)
  expect above_bed.count(is_steam) >= 30
  expect above_bed.count(is_chaff) >= 2

  tab.type("Blower", "100")
  wait(7s)
  develop(tab)
  expect count_along(tab, (64.2, 5.0), (64.2, 17.0), is_copper) >= 2
  expect tab.is_visible("Beans are blowing out. Ease off the blower.")

  tab.click("Drop the batch")
  wait(8s)
  develop(tab)

  // Linen shows between the beans, so each patch is judged by one of its darker points. A bean
  // loses green steadily as it roasts, where its red hardly changes at first.
  greens = [4.0, 46.0, 60.0].map(
    x => colors_in(tab, (x, 64.0), (x + 2.0, 69.0), side: 6).map(color => color.g).sorted()[9]
  )
  expect greens[0] > greens[1] + 20 and greens[1] > greens[2] + 20 and greens[2] < 60
}

// Gives the page too little air and too much heat, and returns the same setup.
fn smother(tab: BrowserTab) -> Setup {
  tab.type("Heat", "350")
  tab.type("Blower", "45")
  tab.click("By hand")
  Setup { ..Setup.of(:fountain), blower: 45, celsius: 350, goal: none }
}

fn young_flash(world: World) -> Puff? {
  world.puffs.all.first_where(puff => puff.kind == :flash and 0.1 < puff.age < 0.3)
}

test "a bean flashes as it cracks, and the flash is soon gone" {
  set_time_limit(4m)
  tab = open_roaster()
  setup = smother(tab)
  var twin = World.new(1)
  play_until(tab, edit twin, setup, world => young_flash(world) is not none)
  flash = young_flash(twin) else panic("it was ready")
  expect colors_around(tab, flash.at, 1.05).count(is_spark) >= 3

  play_until(tab, edit twin, setup, world => world.puffs.all.all(puff => puff.kind != :flash))
  expect colors_around(tab, flash.at, 1.05).count(is_spark) == 0
}

test "a scorching bean has a red halo, and a cooler one doesn't" {
  set_time_limit(4m)
  tab = open_roaster()
  setup = smother(tab)
  var twin = World.new(1)
  play_until(
    tab,
    edit twin,
    setup,
    world => world.roaster.batch.beans.any(one => one.temperature > 247_000),
  )

  // It's easiest to see in the close-up, which is drawn just as the other beans are.
  beans = twin.roaster.batch.beans
  scorching = beans.find_where(one => one.temperature > 247_000) else panic("it was ready")
  follow(tab, edit twin, scorching)
  expect colors_around(tab, vec2(6.8, 47.2), 3.5).count(is_halo) >= 10

  cooler = beans.find_where(one => 215_000 < one.temperature < 235_000) else panic("none is near")
  follow(tab, edit twin, cooler)
  expect colors_around(tab, vec2(6.8, 47.2), 3.5).count(is_halo) == 0
}

// The smoke that has risen clear of the bed, and hasn't yet thinned out.
fn plume(world: World) -> List<Puff> {
  world.puffs.all.filter(puff => puff.kind == :smoke and 5.0 < puff.at.y < 18.0 and puff.age < 0.5)
}

test "burning beans send up gray smoke" {
  set_time_limit(4m)
  tab = open_roaster()
  setup = smother(tab)
  var twin = World.new(1)
  play_until(tab, edit twin, setup, world => plume(world).size >= 6)
  expect plume(twin).count(puff => is_smoke(color_of(tab, puff.at))) >= 3
}

test "a followed bean leaves a trail along its path" {
  set_time_limit(4m)
  (tab, setup) = (open_roaster(), Setup.of(:fountain))
  var twin = World.new(1)
  play_until(tab, edit twin, setup, world => world.steps >= 6 * 60)
  follow(tab, edit twin, 7)
  play_until(tab, edit twin, setup, world => world.trail.size >= 120)

  // This is the trail's bright end, apart from where the ring around the bean could be taken for
  // it.
  path = twin.trail[90..].filter(at => (at - twin.figures[7].at).length() > 2.0)
  expect path.size >= 10 and path.all(at => is_ink(color_of(tab, at)))

  drag(tab, [(3.0, 10.0)])
  develop(tab)
  expect not path.any(at => is_ink(color_of(tab, at)))
}

test "left alone, the page moves on to the next chamber, but not once the player has taken over" {
  set_time_limit(4m)
  tab = open_roaster()
  skip_to_batch(tab, 2)
  expect tab.value("Blower") == "57"

  tab.type("Heat", "300")
  tab.click("Drop the batch")
  wait(20s)
  expect tab.is_visible("Batch 2") and tab.is_visible("New batch")
}

test "the tour gives up on a roast after 80 seconds, and starts again from the first chamber" {
  set_time_limit(15m)
  tab = open_roaster()
  for number in 2..=6 { skip_to_batch(tab, number) }

  // This is Bucket, whose middle bean never gets to a medium roast.
  expect tab.value("Blower") == "70"
  wait(82s)
  expect tab.texts(role(:timer)) == ["1:19"] and tab.is_visible("Drop the batch")

  wait(2s)
  expect tab.texts(role(:timer)) == ["1:20"]
  expect tab.is_visible("The batch is on its way to the tray.")
  expect becomes_true(20s, () => tab.is_visible("Batch 7"))
  expect tab.value("Blower") == "80"
}

test "a player's own roast isn't cut short" {
  set_time_limit(8m)
  tab = open_roaster()
  tab.click("Bucket")
  wait(86s)
  expect tab.texts(role(:timer)) == ["1:23"] and tab.is_visible("Drop the batch")
}

test "the tray's labels and the score are those of the whole batch, and the best score is kept" {
  set_time_limit(4m)
  tab = open_roaster()
  setup = Setup { ..smother(tab), goal: :dark }
  tab.click("Dark")
  var twin = World.new(1)
  play_until(tab, edit twin, setup, world => world.steps >= 30 * 60)
  twin.drop_batch()
  tab.click("Drop the batch")
  play_until(tab, edit twin, setup, world => world.steps >= 38 * 60)

  colors = twin.roaster.batch.beans.map(one => one.color)
  bounds = [0, 300_000, 450_000, 650_000, 880_000, 1_000_001]
  counts = List.filled_by(5, k => colors.count(color => bounds[k] <= color < bounds[k + 1]))
  labels = tab.texts(css(".stage text"))
  expect labels.map(label => label.words().list().last()?.to_int() else 0) == counts
  expect labels[0].starts_with("Pale ") and labels[4].starts_with("Burnt ")

  // The first label is under the middle of the pale beans.
  pale = twin.roaster.batch.tray()[..counts[0]].map(id => F64(twin.figures[id].at.x))
  label_x = tab.attribute(css(".stage text:first-of-type"), "x")?.to_float() else 0.0
  expect (label_x - pale.sorted()[pale.size / 2]).abs() < 1.5

  score = colors.sum(color => max(450_000 - (color - 765_000).abs(), 0)) / 4500 / 480
  expect score > 0
  expect tab.texts(css(".score")) == ["{score}"]
  expect tab.is_visible("Out of 100 as a dark roast. Best so far: {score}")

  tab.click("New batch")
  tab.click("Drop the batch")
  wait(8s)
  expect tab.texts(css(".score")) == ["0"]
  expect tab.is_visible("Out of 100 as a dark roast. Best so far: {score}")
}

test "a roast outlasts the loss of the GPU" {
  set_time_limit(4m)
  tab = open_roaster()
  wait(4s)
  tab.lose_gpu(missing_for: 1s)
  wait(2500ms)
  develop(tab)
  expect count_along(tab, (26.0, 38.0), (35.0, 38.0), is_raw_bean) >= 4
  expect figures(tab)[3..]
    == ["In chamber 480", "In chute 0", "On tray 0", "First crack –", "Scorched 0"]
}

test "a second finger doesn't disturb the wall that the first is drawing" {
  set_time_limit(4m)
  tab = open_roaster(has_touch_screen: true)
  (start, end, other) =
    (pixel_of(tab, 4.0, 30.0), pixel_of(tab, 4.0, 48.0), pixel_of(tab, 56.0, 40.0))
  tab.finger_down(css("canvas"), start.0, start.1)
  tab.finger_down(css("canvas"), other.0, other.1, finger: 2)
  tab.finger_move(css("canvas"), other.0, other.1 + 20.0, finger: 2)
  tab.finger_up(finger: 2)
  tab.finger_move(css("canvas"), end.0, end.1)
  tab.finger_up()
  develop(tab)
  expect is_steel(color_at(tab, 4.0, 44.0)) and is_enamel(color_at(tab, 56.0, 41.0))
}

test "the page fits a phone" {
  set_time_limit(4m)
  tab = open_roaster()
  tab.resize(390, 800)
  expect not tab.overflows_horizontally(css("html"))
  expect tab.bounding_box(css("canvas")).width == 390.0
}

test "a phone's first screen has the advice, and still has the main button" {
  set_time_limit(4m)
  tab = open_roaster()
  tab.resize(390, 800)
  (advice, button) = (tab.bounding_box(css(".advice")), tab.bounding_box("Drop the batch"))
  expect advice.y + advice.height <= 800.0 and button.y + button.height <= 800.0
}

// What a player needs while roasting is all on the screen, and no part of it covers another.
fn expect_roast_in_view(tab: BrowserTab, width: Int, height: Int) {
  boxes = tab.bounding_boxes(css("canvas, .advice, [aria-label=Roaster] .slider"))
  expect boxes.size == 4
  for k, box in boxes {
    expect box.x >= 0.0 and box.x + box.width <= F64(width)
    expect box.y >= 0.0 and box.y + box.height <= F64(height)
    expect not boxes[..k].any(other => other.overlaps(box))
  }
}

test "on any phone, the advice and then the score are in view with the machine and the sliders" {
  set_time_limit(4m)
  phones = [(390, 800), (360, 640), (375, 667), (430, 930), (620, 800)]
  tab = open_roaster()
  for (width, height) in phones {
    tab.resize(width, height)
    expect_roast_in_view(tab, width, height)
  }

  drop_and_score(tab, within: 10s)
  expect tab.count(css(".advice .score")) == 1
  tab.scroll_by(css("html"), 0.0, -2000.0)
  for (width, height) in phones {
    tab.resize(width, height)
    expect_roast_in_view(tab, width, height)
  }
}

test "a double click on the main button counts as one press" {
  set_time_limit(4m)
  tab = open_roaster()
  wait(3s)
  tab.double_click(css("button.primary"))
  wait(6s)
  expect tab.is_visible("Batch 1") and tab.count(css(".score")) == 1

  tab.double_click(css("button.primary"))
  expect tab.is_visible("Batch 2") and tab.is_visible("Green beans are pouring in.")
}

test "a press that comes while the batch is falling leaves it to be scored" {
  tab = open_tab("/")
  tab.click("Drop the batch")
  expect tab.attribute("Dropping…", "aria-disabled") == "true"
  tab.press_in("Dropping…", "enter")
  expect tab.is_visible("Batch 1") and tab.is_focused("Dropping…")
}

test "a jet's settings still show when the tour moves on to a chamber with fewer jets" {
  set_time_limit(4m)
  tab = open_roaster()
  skip_to_batch(tab, 2)
  tab.click("Jets")
  tab.click("Next jet")
  expect tab.texts(css(".jet output")) == ["100%", "-4°"]

  skip_to_batch(tab, 3)
  expect tab.texts(css(".jet output")) == ["100%", "0°"]
}

test "the tour goes on after keys and buttons that change nothing in the roaster" {
  set_time_limit(4m)
  tab = open_roaster()
  for key in ["ctrl+z", "ctrl+shift+z", "p", "p", "f", "f"] { tab.press(key) }
  for tool in Tool.all {
    tab.click(tool.title)
    tab.hover(css("canvas"))
  }

  for button in ["Mirror", "Sound"] { tab.click(button) }
  skip_to_batch(tab, 2)
}

test "the tour waits for just as long as a bean is being followed" {
  set_time_limit(4m)
  is_picked_on_tray = each(false, true)
  tab = open_roaster()
  wait(3s)
  tab.click("Follow")
  if not is_picked_on_tray { drag(tab, [(30.0, 45.0)]) }
  tab.click("Drop the batch")
  wait(7s)
  if is_picked_on_tray { drag(tab, [(30.0, 66.0)]) }
  wait(11s)
  expect tab.is_visible("Batch 1") and tab.count(css("p.followed")) == 1

  drag(tab, [(3.0, 10.0)])
  expect becomes_true(11s, () => tab.is_visible("Batch 2"))
}

test "a key that's held down switches only once" {
  (key, switch) = each(("p", "Pause"), ("f", "Fast forward"))
  tab = open_tab("/")
  for state in ["true", "false"] {
    tab.key_down(key)
    for _ in 0..3 {
      tab.key_repeat(key)
      expect tab.attribute(switch, "aria-pressed") == state
    }

    tab.key_up(key)
  }
}

test "a knob that reaches past the window's frame can still be turned" {
  set_time_limit(4m)
  tab = open_roaster()
  tab.click("Jets")
  drag(tab, [(10.5, 8.0)])
  tab.type("Valve", "100")
  drag(tab, [(10.5, -4.0), (17.5, 0.0)])
  expect tab.value("Aim") == "45"
}

test "a wall that the player drew is still there after a reload, and no tour replaces it" {
  set_time_limit(4m)
  tab = open_roaster()
  drag(tab, [(4.0, 30.0), (4.0, 48.0)])
  reload(tab)
  tab.click("Drop the batch")
  wait(18s)
  develop(tab)
  expect is_steel(color_at(tab, 4.0, 40.0)) and tab.is_visible("Batch 1")
}

test "a jet that's sealed in goes dark, and the other stays lit" {
  set_time_limit(4m)
  tab = open_roaster()
  tab.click("Twins")
  wait(6s)
  drag(tab, [(14.4, 44.0), (29.0, 44.0)])
  develop(tab)
  expect color_at(tab, 21.5, 50.6).r < 70 and color_at(tab, 39.5, 50.6).r > 200
}
