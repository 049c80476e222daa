// The roaster's knobs and buttons.
import icons { Icon }
import ../gauges
import ../grade { Grade }
import ../player
import ../profile
import ../session
import ../setup
import ../sound

const goals: List<Grade> = [:light, :medium, :dark]

pub view Controls() {
  <section aria-label="Roaster">
    <label class="slider">
      <span>"Blower"</span>
      <output>"{player.setting.blower}%"</output>
      <input
        type="range"
        aria-label="Blower"
        min="0"
        max="100"
        value={player.setting.blower}
        on.input={player.set_blower(value)}
      />
    </label>
    <label class="slider">
      <span>"Heat"</span>
      <output>"{player.setting.celsius} °C"</output>
      <input
        type="range"
        aria-label="Heat"
        min={setup.coolest}
        max={setup.hottest}
        step={profile.heat_step}
        value={player.setting.celsius}
        on.input={player.set_heat(value)}
      />
    </label>
    <div class="choice">
      <span>"Drop at"</span>
      <div class="segmented" role="group" aria-label="Drop at">
        for goal in goals {
          <button aria-pressed={player.setup.goal == goal} on.click={player.set_goal(goal)}>
            {goal.title}
          </button>
        }
        <button aria-pressed={player.setup.goal is none} on.click={player.set_goal(none)}>
          "By hand"
        </button>
      </div>
    </div>
    <Buttons/>
    <ProfileSwitch/>
  </section>
}

view ProfileSwitch() {
  <div class="steering">
    <label>
      <input
        type="checkbox"
        role="switch"
        id="use-profile"
        checked={player.setup.steering != :off}
        on.change={player.switch_profile(checked)}
      />
      "Use profile"
    </label>
    if player.setup.steering == :taken_over {
      <button
        class="small"
        on.click={
          player.switch_profile(true)
          Window.focus("use-profile")
        }
      >
        "Resume profile"
      </button>
    }
  </div>
}

// It stays one element as its job changes, so that it keeps the focus.
view MainButton() {
  <button
    class="primary"
    aria-disabled={gauges.report.phase == :dropping}
    on.click={
      // The second half of a double click would do the next job.
      if event.click_count > 1 { return }
      if gauges.is_shut { session.drop_batch() } else { session.new_batch() }
    }
  >
    match gauges.report.phase {
      :loading | :roasting => "Drop the batch"
      :dropping => "Dropping…"
      :done => "New batch"
    }
  </button>
}

view Buttons() {
  <div class="buttons roasting">
    <MainButton/>
    <button
      data-tip="Jog the beans toward the jets"
      data-tip-keys="K"
      aria-disabled={not session.can_knock}
      on.click={session.knock()}
    >
      "Knock"
    </button>
    <Toggles/>
  </div>
}

view Toggles() {
  <div class="buttons">
    <button
      class="icon ghost"
      aria-label="Pause"
      data-tip="Pause"
      data-tip-keys="P"
      aria-pressed={session.is_paused}
      on.click={session.toggle_pause()}
    >
      <Icon name={icons.pause}/>
    </button>
    <button
      class="icon ghost"
      aria-label="Fast forward"
      data-tip="Fast forward"
      data-tip-keys="F"
      aria-pressed={session.is_fast}
      on.click={session.toggle_fast()}
    >
      <Icon name={icons.fast_forward}/>
    </button>
    <button
      class="icon ghost"
      aria-label="Sound"
      data-tip="Hear the beans crack"
      aria-pressed={sound.is_on}
      on.click={sound.toggle()}
    >
      <Icon name={if sound.is_on { icons.volume_2 } else { icons.volume_x }}/>
    </button>
  </div>
}
