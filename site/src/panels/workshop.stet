// The tools for shaping the chamber.
import ../designs { Design }
import ../session

pub view Workshop() {
  <section aria-label="Chamber">
    <h2>"Chamber"</h2>
    <div class="designs" role="group" aria-label="Start from">
      for design in Design.all {
        <button class="small" on.click={session.start_from(design)}>{design.title}</button>
      }
    </div>
  </section>
}
