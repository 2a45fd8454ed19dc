// Turns geologists' compass readings into fracture families, and shows how each meets the tunnel.
import ./views/net { Net }

view Page() {
  <main>
    <h1>"Fracture Sets"</h1>
    <section class="panel plot"><Net/></section>
  </main>
}
