// Bend a World Map: a page on which to invent a map projection, and see what it distorts.
import icons { Icon }
import site
import widgets/dialog
import widgets/shortcuts
import widgets/toasts
import widgets/tooltips
import ./editor
import ./library
import ./sharing
import ./travel
import ./viewer
import ./views/curves { Curves }
import ./views/export { ExportDialog }
import ./views/map_panel { MapPanel }
import ./views/my_designs { MyDesigns }
import ./views/naming { KeepDialog }
import ./views/notes { Notes }
import ./views/probe { Probe }
import ./views/routes { RouteCards }
import ./views/score_cards { ScoreCards }
import ./views/standings { Standings }
import ./views/starts { Starts }

const config = site.Config { base: "./" }

// Nothing else on the page changes a kept design.
claim never uses library.store except [library.keep, library.rename]
claim never uses library.erase except [library.delete]

type Command = undo | redo | cancel

const commands: List<shortcuts.Command<Command>> = [
  shortcuts.Command { id: Command.undo, label: "Undo", keys: "mod+z" },
  shortcuts.Command { id: Command.redo, label: "Redo", keys: "mod+shift+z" },
  shortcuts.Command { id: Command.cancel, label: "Cancel a drag", keys: "escape" },
]

fn run(command: Command) {
  match command {
    :undo => editor.undo_step()
    :redo => editor.redo_step()
    :cancel => {
      editor.cancel_drag()
      travel.put_back()
    }
  }
}

// A button that's let go in another window is never reported.
task let_go_on_blur {
  loop {
    await Window.wait_for(["blur"])
    editor.finish_drag()
    travel.drop_pin()
    viewer.let_go_of_globe()
  }
}

view Page() {
  var listener = shortcuts.Listener()

  <div
    class="page"
    on.keydown={if @listener.press(event, commands) is some(command) { run(command) }}
  >
    <Masthead/>
    <main>
      <Starts/>
      <div class="bench" class.gliding={editor.glide.running}>
        <div class="bench-column"><MapPanel/><ScoreCards/></div>
        <div class="bench-column"><Curves/><Probe/></div>
      </div>
      <RouteCards/>
      <MyDesigns/>
      <Standings/>
    </main>
    <Notes/>
    <dialog.ConfirmDialog/>
    <toasts.ToastList/>
    <tooltips.Tooltips/>
  </div>
}

view Masthead() {
  var is_keeping = false
  var is_exporting = false

  <header class="masthead">
    <hgroup>
      <h1>"Bend a World Map"</h1>
      <p>"No flat map is true to the globe. Drag the handles, and choose what yours gets wrong."</p>
    </hgroup>
    <div class="actions">
      <button
        class="ghost icon"
        aria-label="Undo"
        data-tip="Undo"
        disabled={not editor.can_undo}
        on.click={run(:undo)}
      >
        <Icon name={icons.undo_2}/>
      </button>
      <button
        class="ghost icon"
        aria-label="Redo"
        data-tip="Redo"
        disabled={not editor.can_redo}
        on.click={run(:redo)}
      >
        <Icon name={icons.redo_2}/>
      </button>
      <button class="ghost" on.click={@is_keeping = true}>
        <Icon name={icons.bookmark_plus}/>"Keep design"
      </button>
      <button class="ghost" on.click={sharing.copy_link()}>
        <Icon name={icons.link}/>"Copy link"
      </button>
      <button class="primary" on.click={@is_exporting = true}>
        <Icon name={icons.table}/>"Export table"
      </button>
    </div>
  </header>
  if @is_keeping { <KeepDialog on.close={@is_keeping = false}/> }
  if @is_exporting { <ExportDialog on.close={@is_exporting = false}/> }
}
