// The survey, which is saved in the browser, and everything that follows from it.
import storage
import ./example/example { example_survey }
import ./rules/families { group }
import ./rules/survey { entries_in }

live store = storage.slot("survey", example_survey(), area: :unsent)

pub live notebooks = @store.value.notebooks
pub live settings = @store.value.settings
pub live heading = @store.value.heading

pub live entries = entries_in(@notebooks)
pub live grouping = group(@entries, @settings)
