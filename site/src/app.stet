// Turns geologists' compass readings into fracture families, and shows how each meets the tunnel.
import widgets/tooltips
import ./views/net { Net }
import ./views/notebooks { Notebooks }
import ./views/review { Review }

view Page() {
  <div class="page">
    <header class="masthead">
      <hgroup>
        <h1>"Fracture Sets"</h1>
        <p>
          "Paste compass readings in any notation. See their families, and how each meets the tunnel."
        </p>
      </hgroup>
    </header>
    <main>
      <div class="workbench">
        <div class="stack"><Notebooks/><Review/></div>
        <section class="panel"><Net/></section>
      </div>
    </main>
    <tooltips.Tooltips/>
  </div>
}
