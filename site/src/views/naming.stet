// The dialogs that ask for a design's name.
import widgets/dialog
import ../editor
import ../library
import ../rules/kept { Entry }

pub view KeepDialog(on.close) {
  var name = ""
  var problem = ""

  action submit() {
    skip if running

    is_kept = await library.keep(@name, editor.current) catch refusal {
      @problem = refusal.reason
      return
    }

    if is_kept { await on.close() }
  }

  <NameDialog
    title="Keep this design"
    accept="Keep"
    name={edit @name}
    problem={edit @problem}
    on.submit={submit()}
    on.close={on.close()}
  />
}

pub view RenameDialog(entry: Entry, on.close) {
  var name = entry.name
  var problem = ""

  fn submit() {
    library.rename(entry.id, @name) catch refusal {
      @problem = refusal.reason
      return
    }

    on.close()
  }

  <NameDialog
    title="Rename “{entry.name}”"
    accept="Rename"
    name={edit @name}
    problem={edit @problem}
    on.submit={submit()}
    on.close={on.close()}
  />
}

// The field has no `maxlength`, which would cut a long name short without saying so.
view NameDialog(title: Str, accept: Str, edit name: Text, edit problem: Text, on.submit, on.close) {
  <dialog.Dialog class="naming" aria-label={title} on.close={on.close()}>
    <h2>{title}</h2>
    <form on.submit={on.submit()}>
      <label>
        "Name"
        <input
          autocomplete="off"
          aria-invalid={not @problem.is_empty()}
          aria-describedby="name-problem"
          value={edit @name}
          on.input={@problem = ""}
        />
      </label>
      <p id="name-problem" class="danger" role="alert">{@problem}</p>
      <footer>
        <button type="button" on.click={on.close()}>"Cancel"</button>
        <button class="primary">{accept}</button>
      </footer>
    </form>
  </dialog.Dialog>
}
