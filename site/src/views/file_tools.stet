// Saving the design to a file, and opening another one or an example.
import browser
import icons { Icon }
import json
import uploads
import widgets/dialog
import widgets/menus
import widgets/toasts
import ../rules/design { Design }
import ../rules/examples
import ../state/focus
import ../state/project

fn save_file() {
  Files.download(File([json.encode(project.current)], "{project.current.title()}.json"))
}

action open_file(file: File) {
  queue if running

  if await Files.read_text(file) is some(text) and json.try_decode<Design>(text) is some(found) {
    switch_to(found)
  } else {
    toasts.show("That file isn't a design that this page can read.", kind: :error)
  }
}

// Undo doesn't outlast a reload, so this asks before it replaces anyone's work.
action switch_to(next: Design) {
  queue if running

  if not examples.all.any(example => example.matches(project.current)) {
    detail = "This browser keeps one design. To keep this one too, save it to a file first."
    if not await dialog.confirm(
      "Replace {project.current.title()}?",
      detail: detail,
      accept: "Replace",
    ) {
      return
    }
  }

  // With new ids, nothing that another tab meant for the last design's species can reach these.
  opened = next.numbered_from(project.new_species_id())
  project.change(it => if not it.matches(opened) { it = copy opened })
  focus.reset()
}

pub view FileTools() {
  <menus.Menu class="ghost">
    view label() { "Examples" <Icon name={icons.chevron_down}/> }
    for example in examples.all key example.site {
      <menus.MenuItem on.click={switch_to(example)}>{example.site}</menus.MenuItem>
    }
  </menus.Menu>
  <uploads.FileButton
    class="ghost"
    accept=".json"
    multiple={false}
    on.files={for file in value { open_file(file) }}
  >
    "Open"
  </uploads.FileButton>
  <button class="ghost" on.click={save_file()}>"Save file"</button>
}
