// The dialog that renames a student, a table or a misunderstanding.
import widgets/dialog

// The children are its heading. The caller gives the `field` and the form's other attributes, since
// each thing has its own rule for names and its own call.
pub view RenameDialog(label: Str, children: view(), field: view(), on.close, ...form) {
  <dialog.Dialog aria-label={label} on.close={on.close()}>
    <form ...>
      <hgroup>children()</hgroup>
      field()
      <footer>
        <button class="primary">"Rename"</button>
        <button type="button" on.click={on.close()}>"Cancel"</button>
      </footer>
    </form>
  </dialog.Dialog>
}
