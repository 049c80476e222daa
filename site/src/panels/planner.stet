// The profile's points, and the fields that edit them.
import icons { Icon }
import widgets/toasts
import ../player
import ../profile { Point, Profile, Refusal }
import ../session
import ../setup
import ../timing

const suggested_gap = 30

// A point is known by its time, since its place among the others can change.
var chosen_second = 0
live plan = player.setup.profile
live chosen = @plan.find(@chosen_second) else 0

// Makes an edit, which gives the time of the point to choose, or says why it's refused.
fn try_edit(change: fn(edit Profile) -> Int fails Refusal) {
  var edited = copy @plan
  @chosen_second = change(edit edited) catch refusal {
    toasts.show(refusal.words, kind: :error, duration: 8s)
    return
  }

  player.set_profile(edited)
}

// A new point starts on the line, so adding it hardly disturbs a roast.
fn add(second: Int?) {
  try_edit((edit it) => {
    time = profile.Second.of(second else fail Refusal.bad_time) else fail Refusal.bad_time
    setting = it.at(time)
    it.add(Point.of(time, setting.blower, setting.celsius))
    time
  })
}

fn change_chosen(second: Int?, blower: Int?, celsius: Int?) {
  k = @chosen
  try_edit((edit it) => {
    point = Point.of(second, blower, celsius)
    it.change(k, point)
    point.second
  })
}

fn remove(k: Int) {
  try_edit((edit it) => {
    it.remove(k)
    it.points[k - 1].second
  })
}

pub view Planner() {
  <section aria-label="Profile">
    <h2>"Profile"</h2>
    <Adder/>
    <ol class="points" tabindex="-1">
      for k, point in @plan.points key point.second {
        time = timing.text(point.second)
        <li>
          <button
            class="ghost small point"
            aria-pressed={k == @chosen}
            on.click={@chosen_second = point.second}
          >
            <span>"{time} "</span><span>"{point.blower}% "</span><span>"{point.celsius} °C"</span>
          </button>
          <button
            class="icon ghost small"
            aria-label="Remove the point at {time}"
            on.click={remove(k)}
          >
            <Icon name={icons.x}/>
          </button>
        </li>
      }
    </ol>
    <Chosen/>
  </section>
}

// The time's slider stops short of the point's neighbors. A time that's typed can pass them.
view Chosen() {
  live point = @plan.points[@chosen]
  live earliest = if @chosen == 0 { 0 } else { @plan.points[@chosen - 1].second + 1 }
  live next = @plan.points.get(@chosen + 1)?.second else profile.last_second + 1

  <div class="dials" role="group" aria-label="The chosen point">
    <Dial
      title="Time"
      unit=""
      text={timing.text(@point.second)}
      at={@point.second}
      low={@earliest}
      high={if @chosen == 0 { 0 } else { @next - 1 }}
      on.set={change_chosen(timing.parse(value), @point.blower, @point.celsius)}
    />
    <Dial
      title="Blower"
      unit="%"
      text="{@point.blower}"
      at={@point.blower}
      low={0}
      high={100}
      on.set={change_chosen(@point.second, value.trim().to_int(), @point.celsius)}
    />
    <Dial
      title="Heat"
      unit="°C"
      text="{@point.celsius}"
      at={@point.celsius}
      low={setup.coolest}
      high={setup.hottest}
      step={profile.heat_step}
      on.set={change_chosen(@point.second, @point.blower, value.trim().to_int())}
    />
  </div>
}

// One number, to slide or to type. Either way it's sent as text.
view Dial(
  title: Str,
  unit: Str,
  text: Str,
  at: Int,
  low: Int,
  high: Int,
  step: Int = 1,
  on.set: Text,
) {
  <span>{title}</span>
  <input aria-label="{title} of the point" value={text} on.change={on.set(value)}/>
  <span>{unit}</span>
  <input
    type="range"
    aria-label="{title} of the point, to slide"
    aria-valuetext="{text}{unit}"
    min={low}
    max={high}
    step={step}
    disabled={low == high}
    value={at}
    on.input={on.set("{value}")}
  />
}

view Adder() {
  // Until the player types one, the time is a free one: after the last point, if there's room.
  var typed: Text? = none
  live time = @typed else timing.text(free_second(@plan))

  <form
    class="adder"
    on.submit={
      add(timing.parse(@time))
      @typed = none
    }
  >
    <label>"New point at" <input value={@time} on.input={@typed = value}/></label>
    <button class="small">"Add point"</button>
  </form>
}

fn free_second(within: Profile) -> Int {
  var second = min(within.last().second + suggested_gap, profile.last_second)
  while within.find(second) is not none { second -= suggested_gap }
  second
}
