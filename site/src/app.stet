// The page: the roaster in the middle, with its controls beside it.
import widgets/tooltips
import ./panels/controls { Controls }
import ./panels/readout { Readout }
import ./panels/workshop { Workshop }
import ./stage { Stage }

view Page() {
  <main class="dark">
    <header>
      <h1>"Beans on a Cushion"</h1>
      <p>"Keep every bean moving, and let none scorch."</p>
    </header>
    <Stage/>
    <div class="panel left">
      <Controls/>
      <Workshop/>
    </div>
    <div class="panel right">
      <Readout/>
    </div>
    <tooltips.Tooltips/>
  </main>
}
