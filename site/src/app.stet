// Turns geologists' compass readings into fracture families, and shows how each meets the tunnel.
import widgets/dialog
import widgets/shortcuts { Command }
import widgets/toasts
import widgets/tooltips
import ./saved
import ./views/family_table { FamilyTable }
import ./views/masthead { Masthead }
import ./views/meetings { Meetings }
import ./views/notebooks { Notebooks }
import ./views/plot { Plot }
import ./views/reading_table { ReadingTable }
import ./views/review { Review }
import ./views/stretch_panel { StretchPanel }
import ./views/tally { Tally }

type Shortcut = undo | redo

const commands = [
  Command { id: Shortcut.undo, label: "Undo", keys: "mod+z" },
  Command { id: Shortcut.redo, label: "Redo", keys: "mod+shift+z" },
]

view Page() {
  var listener = shortcuts.Listener()

  <div
    class="page"
    on.keydown={
      shortcut = @listener.press(event, commands) else return
      match shortcut {
        :undo => saved.step(:back)
        :redo => saved.step(:forward)
      }
    }
  >
    <Masthead/>
    <main>
      if saved.is_unreadable {
        <p class="alert warning" role="alert">
          "The survey that was saved here couldn't be read, so this is the example."
        </p>
      }
      <Tally/>
      <StretchPanel/>
      <div class="workbench">
        <Notebooks/>
        <Plot/>
        <Review/>
        <Meetings/>
      </div>
      <FamilyTable/>
      <ReadingTable/>
    </main>
    <dialog.ConfirmDialog/>
    <toasts.ToastList/>
    <tooltips.Tooltips/>
  </div>
}
