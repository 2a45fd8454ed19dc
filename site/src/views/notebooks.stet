// The notebooks, with a tab for each.
import icons { Icon }
import uploads
import widgets/tabs
import ../rules/notebook { Notebook }
import ../state
import ./convention_prompt { ConventionPrompt }
import ./ledger { Ledger }
import ./notebook_files
import ./notebook_settings { NotebookSettings }

pub view Notebooks() {
  <uploads.DropZone
    class="panel"
    role="region"
    aria-labelledby="notebooks"
    on.files={for file in value { notebook_files.open_file(file) }}
  >
    <header>
      <h2 id="notebooks">"Notebooks"</h2>
      <uploads.FileButton
        class="ghost small"
        accept=".txt,.csv,.tsv,.dat"
        on.files={for file in value { notebook_files.open_file(file) }}
      >
        <Icon name={icons.folder_open}/>"Open files"
      </uploads.FileButton>
      <button class="ghost small" on.click={add()}><Icon name={icons.plus}/>"New notebook"</button>
    </header>
    if state.open_notebook is some(notebook) {
      <tabs.Tabs
        id="notebook"
        aria-label="Notebooks"
        items={state.notebooks.map(it => it.id)}
        selected={notebook.id}
        on.select={state.choose_notebook(value)}
      >
        view label(id) {
          if state.notebooks.first_where(it => it.id == id) is some(listed) {
            <TabLabel notebook={listed}/>
          }
        }
      </tabs.Tabs>
      <tabs.Panel id="notebook">
        if notebook.convention is none { <ConventionPrompt notebook={notebook}/> }
        <div class="notebook" key={notebook.id}>
          <NotebookSettings notebook={notebook}/>
          <Ledger notebook={notebook}/>
        </div>
      </tabs.Panel>
    } else {
      <p class="empty">
        "There are no notebooks. Start a new one, and paste a crew's readings into it."
      </p>
    }
  </uploads.DropZone>
}

fn add() {
  state.add_notebook()
  Window.focus("readings")
}

view TabLabel(notebook: Notebook) {
  {notebook.title()}
  if notebook.convention is none {
    <span class="pending" role="img" aria-label="(needs a convention)"></span>
  }
}
