// The tools for shaping the chamber.
import icons { Icon }
import ../bench
import ../chamber { Jet }
import ../cursor
import ../designs { Design }
import ../gesture { Tool }
import ../player
import ../session

pub view Workshop() {
  <section aria-label="Chamber">
    <div class="heading">
      <h2>"Chamber"</h2>
      <Edits/>
    </div>
    <div class="segmented tools" role="group" aria-label="Tool">
      for tool in Tool.all {
        <button aria-pressed={bench.tool == tool} on.click={bench.pick(tool)}>
          <ToolIcon tool={tool}/>{tool.title}
        </button>
      }
    </div>
    <p class="hint" aria-live="polite">
      if cursor.is_shown {
        "Arrows move the cross, further with Shift. Space presses, and then lets go."
      } else {
        {bench.tool.hint}
      }
    </p>
    if bench.tool == :jets and player.setup.chamber.jets.get(bench.chosen_jet) is some(jet) {
      <JetSettings k={bench.chosen_jet} jet={jet}/>
    }
    <div class="choice">
      <span>"Start a batch in"</span>
      <div class="designs" role="group" aria-label="Start a batch in">
        for design in Design.all {
          <button class="small" on.click={bench.start_from(design)}>{design.title}</button>
        }
      </div>
    </div>
  </section>
}

view ToolIcon(tool: Tool) {
  match tool {
    :pen => <Icon name={icons.pencil}/>
    :ruler => <Icon name={icons.ruler}/>
    :eraser => <Icon name={icons.eraser}/>
    :jets => <Icon name={icons.wind}/>
    :lens => <Icon name={icons.search}/>
  }
}

view Edits() {
  <div class="buttons">
    <button
      class="icon ghost small"
      aria-label="Mirror"
      data-tip="Draw on both sides at once"
      aria-pressed={bench.is_mirrored}
      on.click={bench.toggle_mirror()}
    >
      <Icon name={icons.flip_vertical_2}/>
    </button>
    <button
      class="icon ghost small"
      aria-label="Undo"
      data-tip="Undo"
      disabled={not bench.can_undo}
      on.click={bench.undo_change()}
    >
      <Icon name={icons.undo_2}/>
    </button>
    <button
      class="icon ghost small"
      aria-label="Redo"
      data-tip="Redo"
      disabled={not bench.can_redo}
      on.click={bench.redo_change()}
    >
      <Icon name={icons.redo_2}/>
    </button>
    <button
      class="icon ghost small"
      aria-label="Clear the walls"
      data-tip="Clear the walls"
      on.click={bench.clear_walls()}
    >
      <Icon name={icons.trash_2}/>
    </button>
  </div>
}

view JetSettings(k: Int, jet: Jet) {
  <div class="jet" role="group" aria-label="Jet">
    <label class="slider">
      <span>"Valve"</span>
      <output>"{jet.strength}%"</output>
      <input
        type="range"
        aria-label="Valve"
        min="0"
        max="100"
        step="1"
        value={jet.strength}
        on.input={bench.set_valve(k, value)}
      />
    </label>
    <label class="slider">
      <span>"Aim"</span>
      <output>"{jet.aim}°"</output>
      <input
        type="range"
        aria-label="Aim"
        min={-chamber.widest_aim}
        max={chamber.widest_aim}
        value={jet.aim}
        on.input={bench.set_aim(k, value)}
      />
    </label>
    <button
      class="small"
      on.click={bench.choose_jet((k + 1) % player.setup.chamber.jets.size)}
      disabled={player.setup.chamber.jets.size == 1}
    >
      "Next jet"
    </button>
    <button class="small" on.click={bench.remove_jet(k)}>"Remove jet"</button>
  </div>
}
