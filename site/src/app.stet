// A designer for a ladder of pools that takes fish around a weir.
import icons { Icon }
import widgets/dialog
import widgets/shortcuts
import widgets/tabs
import widgets/toasts
import widgets/tooltips
import ./state/project
import ./views/file_tools { FileTools }
import ./views/levels { RiverLevels }
import ./views/roster { Roster }
import ./views/sheet { Sheet }
import ./views/workbench { Workbench }

table Screen | label: Str {
  ladder     | "Ladder"
  river      | "River levels"
  species    | "Species"
  sheet      | "Concept sheet"
}

type Command = undo | redo

const commands = [
  shortcuts.Command { id: Command.undo, label: "Undo", keys: "mod+z" },
  shortcuts.Command { id: Command.redo, label: "Redo", keys: "mod+shift+z" },
]

var screen = Screen.ladder

view Page() {
  var listener = shortcuts.Listener()

  <div
    on.keydown={match @listener.press(event, commands) {
      some(:undo) => project.undo_change()
      some(:redo) => project.redo_change()
      none => {}
    }}
  >
    <Masthead/>
    <main>
      if project.is_unreadable {
        <p class="alert warning" role="alert">
          "The saved design couldn't be read, so this is an example."
        </p>
      }
      <tabs.Panel id="screens">
        match @screen {
          :ladder => <Workbench/>
          :river => <RiverLevels/>
          :species => <Roster/>
          :sheet => <Sheet/>
        }
      </tabs.Panel>
    </main>
    <dialog.ConfirmDialog/>
    <toasts.ToastList/>
    <tooltips.Tooltips/>
  </div>
}

view Masthead() {
  <header class="masthead dark screen-only">
    <h1><Icon name={icons.fish}/>"Fish Pass Designer"</h1>
    <input
      class="site-name"
      aria-label="Site name"
      placeholder="Name this site"
      value={project.current.site}
      on.input={project.adjust(:site_name, it => it.site = copy value)}
      on.keydown.enter={project.finish_adjusting(:site_name)}
      on.blur={project.finish_adjusting(:site_name)}
    />
    <tabs.Tabs
      id="screens"
      aria-label="Screens"
      items={Screen.all}
      selected={@screen}
      on.select={@screen = value}
    >
      view label(item) { {item.label} }
    </tabs.Tabs>
    <div class="tools">
      <FileTools/>
      <button
        class="ghost icon"
        aria-label="Undo"
        data-tip="Undo"
        disabled={not project.can_undo}
        on.click={project.undo_change()}
      >
        <Icon name={icons.undo_2}/>
      </button>
      <button
        class="ghost icon"
        aria-label="Redo"
        data-tip="Redo"
        disabled={not project.can_redo}
        on.click={project.redo_change()}
      >
        <Icon name={icons.redo_2}/>
      </button>
    </div>
  </header>
}
