// Opens text files as notebooks.
import widgets/toasts
import ../state

// That's over ten thousand readings, and a larger file is almost surely something else.
const largest_file = 100_000

pub action open_file(file: File) {
  queue if running

  name = Files.name(file)
  if Files.size(file) > largest_file {
    return toasts.show("“{name}” is too large to be a notebook.", kind: :error)
  }

  if await Files.read_text(file) is some(text) and not text.has('\u{0}') {
    state.add_notebook(
      name: name.cut_last('.').0,
      text: text.replace("\r\n", "\n").replace("\r", "\n"),
    )
  } else {
    toasts.show(
      "“{name}” isn't UTF-8 text. Try copying its readings, and pasting them in.",
      kind: :error,
    )
  }
}
