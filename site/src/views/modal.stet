// An open dialog would be printed in place of the page, so each is drawn through this.
import widgets/dialog

// If it `needs_answer`, a press outside it doesn't close it.
pub view Modal(label: Str, needs_answer: Bool = false, on.close, children: view()) {
  task close_for_printing {
    await Window.wait_for(["beforeprint"])
    on.close()
  }

  if needs_answer {
    <dialog.AlertDialog aria-label={label} on.close={on.close()}>children()</dialog.AlertDialog>
  } else {
    <dialog.Dialog aria-label={label} on.close={on.close()}>children()</dialog.Dialog>
  }
}
