// The page: the roaster in the middle, with its controls beside it.
import widgets/shortcuts { Command }
import widgets/toasts
import widgets/tooltips
import ./batch
import ./bench
import ./logbook
import ./panels/controls { Controls }
import ./panels/ledger { Ledger }
import ./panels/planner { Planner }
import ./panels/readout { Readout }
import ./panels/workshop { Workshop }
import ./player
import ./session
import ./stage { Stage }
import ./tour

// Nothing but the scoring of a batch adds to the log.
claim never uses logbook.add except [session.publish]

// Nothing but the player's own press knocks.
claim never uses batch.Batch.knock except [session.knock]

// The setup that's kept is replaced only by a change, or as the tour ends with none kept. The log
// is apart from it, in files.
claim never uses Storage.set except [player.adjust, player.keep_first_setup, Storage.set_file]
claim never uses player.keep_first_setup except [tour.stay_ended]

// Only "New batch" and the tour change the setup without its counting as the player's change.
claim never uses player.resume_for_new_batch except [session.new_batch]
claim never uses player.move_for_tour except [tour.move_on]

type Shortcut = undo | redo | knock | pause | fast_forward

const commands: List<Command<Shortcut>> = [
  Command { id: :undo, label: "Undo", keys: "mod+z" },
  Command { id: :redo, label: "Redo", keys: "mod+shift+z" },
  Command { id: :knock, label: "Knock", keys: "k" },
  Command { id: :pause, label: "Pause", keys: "p" },
  Command { id: :fast_forward, label: "Fast forward", keys: "f" },
]

fn run(shortcut: Shortcut, is_repeat: Bool) {
  match shortcut {
    :undo => bench.undo_change()
    :redo => bench.redo_change()
    :knock => if not is_repeat { session.knock() }
    :pause => if not is_repeat { session.toggle_pause() }
    :fast_forward => if not is_repeat { session.toggle_fast() }
  }
}

view Page() {
  var listener = shortcuts.Listener()

  <main
    class="dark"
    on.keydown={
      if @listener.press(event, commands) is some(shortcut) { run(shortcut, event.repeat) }
    }
  >
    <header>
      <h1>"Beans on a Cushion"</h1>
      <p>"Keep every bean moving, and let none scorch."</p>
    </header>
    <Stage/>
    <div class="panel left">
      <Controls/>
      <Workshop/>
      <Planner/>
    </div>
    <div class="panel right">
      <Readout/>
      <Ledger/>
    </div>
    <tooltips.Tooltips/>
    <toasts.ToastList/>
  </main>
}
