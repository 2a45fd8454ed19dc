// The buttons that take a table off the page.
import icons { Icon }
import widgets/toasts

pub view ExportButtons(what: Str, is_empty: Bool, on.copy_table, on.download) {
  <button
    class="ghost small"
    aria-label="Copy {what}"
    disabled={is_empty}
    on.click={on.copy_table()}
  >
    <Icon name={icons.clipboard_copy}/>"Copy"
  </button>
  <button
    class="small"
    aria-label="Download CSV of {what}"
    disabled={is_empty}
    on.click={on.download()}
  >
    <Icon name={icons.download}/>"Download CSV"
  </button>
}

// Excel needs the byte-order mark to read the file as UTF-8.
pub fn download(name: Str, text: Str) {
  Files.download(Files.from_bytes(name, "text/csv", "\u{feff}{text}"))
}

pub action copy_text(text: Text) {
  restart if running

  if await Clipboard.write(text) {
    toasts.show("Copied. Paste it into a spreadsheet.", kind: :success)
  } else {
    toasts.show("This browser wouldn't copy it. Download it instead.", kind: :error)
  }
}
