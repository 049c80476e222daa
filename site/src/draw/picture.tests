import shading { vec2 }
import test_tabs { css, wait }
import ../driving { drag, open_roaster, smother }
import ../looking {
  color_at, color_of, colors_around, colors_in, count_along, develop, follow, is_chaff, is_copper,
  is_enamel, is_halo, is_ink, is_linen, is_raw_bean, is_smoke, is_spark, is_steam, is_steel,
  play_until,
}
import ../puffs { Puff }

with test_tabs

test "raw beans pour along the duct and into the machine, above an empty tray" {
  set_time_limit(4m)
  tab = open_roaster()
  wait(1s)
  develop(tab)
  expect count_along(tab, (2.0, -3.2), (14.0, -3.2), is_raw_bean) >= 6

  wait(1500ms)
  develop(tab)
  expect count_along(tab, (27.0, 45.0), (33.0, 45.0), is_raw_bean) >= 6
  expect is_enamel(color_at(tab, 4.0, 44.0)) and is_copper(color_at(tab, -0.65, 27.0))
  expect count_along(tab, (0.0, 66.0), (62.0, 66.0), is_linen) == 12
}

test "the chamber's walls are drawn where the beans meet them, and its jet lights up" {
  set_time_limit(4m)
  tab = open_roaster()
  develop(tab)
  expect is_steel(color_at(tab, 11.0, 22.0)) and is_steel(color_at(tab, 50.0, 22.0))
  expect is_steel(color_at(tab, 19.2, 39.0)) and is_enamel(color_at(tab, 14.0, 42.0))
  expect color_at(tab, 30.5, 50.6).r < 70

  wait(4s)
  develop(tab)
  expect color_at(tab, 30.5, 50.6).r > 220
}

test "hot air glows over the jet, and threads of it leave by the top" {
  set_time_limit(4m)
  tab = open_roaster()
  wait(1s)
  develop(tab)
  expect count_along(tab, (16.0, 4.0), (22.0, 4.0), is_enamel) == 12

  wait(6s)
  develop(tab)
  flames = count_along(tab, (29.5, 49.0), (31.5, 45.0), color => color.r > 200 and color.g < 190)
  expect flames >= 5

  // The glow alone is smooth, so sharp changes along this line are threads.
  reds = List.filled_by(24, k => color_at(tab, 25.0 + F64(k) * 0.4, 4.0).r)
  expect List.filled_by(23, k => (reds[k + 1] - reds[k]).abs()).count(jump => jump > 15) >= 4
}

test "a jet that's sealed in goes dark, and the other stays lit" {
  set_time_limit(4m)
  tab = open_roaster()
  tab.click("Twins")
  wait(6s)
  drag(tab, [(14.4, 44.0), (29.0, 44.0)])
  develop(tab)
  expect color_at(tab, 21.5, 50.6).r < 70 and color_at(tab, 39.5, 50.6).r > 200
}

test "a dropped batch lands on the tray, and a new one clears it" {
  set_time_limit(4m)
  tab = open_roaster()
  wait(3s)
  tab.click("Drop the batch")
  wait(6s)
  develop(tab)
  expect count_along(tab, (2.0, 65.5), (60.0, 65.5), is_raw_bean) >= 6
  expect count_along(tab, (27.0, 45.0), (33.0, 45.0), is_raw_bean) == 0
  expect tab.texts(css(".stage text")) == ["Pale 480"]
  expect tab.count(css(".linen rect[height='0']")) == 31
  expect tab.attribute(css(".linen rect:first-of-type"), "height") == "84.5"
  expect tab.texts(css(".advice > *")) == [
    "0",
    "Grassy and sour. Too many beans stayed pale.",
    "Out of 100 as a medium roast. Best so far: 0",
  ]

  tab.click("New batch")
  develop(tab)
  expect tab.texts(css(".stage text")).is_empty() and tab.is_visible("Batch 2")
  expect count_along(tab, (2.0, 65.5), (60.0, 65.5), is_linen) == 12
}

test "a fierce roast steams, sheds chaff, blows out, and ends up sorted from pale to burnt" {
  set_time_limit(8m)
  tab = open_roaster()
  tab.type("Heat", "350")
  tab.type("Blower", "55")
  tab.click("By hand")
  tab.click("Sound")
  expect tab.attribute("Sound", "aria-pressed") == "true"
  wait(28s)
  develop(tab)

  // A flake of chaff is only a few pixels across, so it takes a fine grid to find some.
  above_bed = colors_in(tab, (23.0, 7.0), (38.0, 19.0), side: 30)
  expect above_bed.count(is_steam) >= 30
  expect above_bed.count(is_chaff) >= 2

  tab.type("Blower", "100")
  wait(7s)
  develop(tab)
  expect count_along(tab, (64.2, 5.0), (64.2, 17.0), is_copper) >= 2
  expect tab.is_visible("Beans are blowing out. Ease off the blower.")

  tab.click("Drop the batch")
  wait(8s)
  develop(tab)

  // Linen shows between the beans, so each patch is judged by one of its darker points. A bean
  // loses green steadily as it roasts, where its red hardly changes at first.
  greens = [4.0, 46.0, 60.0].map(
    x => colors_in(tab, (x, 64.0), (x + 2.0, 69.0), side: 6).map(color => color.g).sorted()[9]
  )
  expect greens[0] > greens[1] + 20 and greens[1] > greens[2] + 20 and greens[2] < 60
}

fn young_flash(world: World) -> Puff? {
  world.puffs.all.first_where(puff => puff.kind == :flash and 0.1 < puff.age < 0.3)
}

test "a bean flashes as it cracks, and the flash is soon gone" {
  set_time_limit(4m)
  tab = open_roaster()
  setup = smother(tab)
  var twin = World.new(1)
  play_until(tab, edit twin, setup, world => young_flash(world) is not none)
  flash = young_flash(twin) else panic("it was ready")
  expect colors_around(tab, flash.at, 1.05).count(is_spark) >= 3

  play_until(tab, edit twin, setup, world => world.puffs.all.all(puff => puff.kind != :flash))
  expect colors_around(tab, flash.at, 1.05).count(is_spark) == 0
}

test "a scorching bean has a red halo, and a cooler one doesn't" {
  set_time_limit(4m)
  tab = open_roaster()
  setup = smother(tab)
  var twin = World.new(1)
  play_until(
    tab,
    edit twin,
    setup,
    world => world.roaster.batch.beans.any(one => one.temperature > 247_000),
  )

  // It's easiest to see in the close-up, which is drawn just as the other beans are.
  beans = twin.roaster.batch.beans
  scorching = beans.find_where(one => one.temperature > 247_000) else panic("it was ready")
  follow(tab, edit twin, scorching)
  expect colors_around(tab, vec2(6.8, 47.2), 3.5).count(is_halo) >= 10

  cooler = beans.find_where(one => 215_000 < one.temperature < 235_000) else panic("none is near")
  follow(tab, edit twin, cooler)
  expect colors_around(tab, vec2(6.8, 47.2), 3.5).count(is_halo) == 0
}

// The smoke that has risen clear of the bed, and hasn't yet thinned out.
fn plume(world: World) -> List<Puff> {
  world.puffs.all.filter(puff => puff.kind == :smoke and 5.0 < puff.at.y < 18.0 and puff.age < 0.5)
}

test "burning beans send up gray smoke" {
  set_time_limit(4m)
  tab = open_roaster()
  setup = smother(tab)
  var twin = World.new(1)
  play_until(tab, edit twin, setup, world => plume(world).size >= 6)
  expect plume(twin).count(puff => is_smoke(color_of(tab, puff.at))) >= 3
}

test "a followed bean is shown close up, with its own curve" {
  set_time_limit(4m)
  tab = open_roaster()
  wait(4s)
  tab.click("Pause")
  tab.click("Follow")
  drag(tab, [(30.0, 40.0)])
  develop(tab)
  expect count_along(tab, (5.5, 46.0), (8.5, 46.0), is_raw_bean) >= 9
  expect tab.has_text(css("p.followed"), ": pale, ") and tab.count(css("polyline.followed")) == 1

  // The ring is over a cell from the middle of the bean, which is within a cell of the press.
  expect count_along(tab, (30.0, 37.5), (30.0, 40.0), is_ink)
      + count_along(tab, (30.0, 40.1), (30.0, 42.6), is_ink)
    >= 1

  drag(tab, [(3.0, 10.0)])
  develop(tab)
  expect is_enamel(color_at(tab, 7.0, 46.0)) and tab.count(css(".followed")) == 0
}

test "a followed bean leaves a trail along its path" {
  set_time_limit(4m)
  (tab, setup) = (open_roaster(), Setup.of(:fountain))
  var twin = World.new(1)
  play_until(tab, edit twin, setup, world => world.steps >= 6 * 60)
  follow(tab, edit twin, 7)
  play_until(tab, edit twin, setup, world => world.trail.size >= 120)

  // This is the trail's bright end, apart from where the ring around the bean could be taken for
  // it.
  path = twin.trail[90..].filter(at => (at - twin.figures[7].at).length() > 2.0)
  expect path.size >= 10 and path.all(at => is_ink(color_of(tab, at)))

  drag(tab, [(3.0, 10.0)])
  develop(tab)
  expect not path.any(at => is_ink(color_of(tab, at)))
}
