// What the forms share.
import widgets/dialog

// A click outside doesn't close this, since that would lose what was typed.
pub view FormDialog(title: Str, on.close, children: view()) {
  <dialog.AlertDialog aria-label={title} class="form-dialog" on.close={on.close()}>
    <h2>{title}</h2>
    children()
  </dialog.AlertDialog>
}

pub view Buttons(label: Str, on.cancel) {
  <footer>
    <button type="button" on.click={on.cancel()}>"Cancel"</button>
    <button class="primary">{label}</button>
  </footer>
}

// An input and its label. If what's typed is refused, Stet puts the reason after the label, inside
// the div.
pub view Field(label: Str, ...input) {<div><label>{label} <input .../></label></div>}

pub view ReasonField(hint: Str) {
  <div><label>"Reason" <textarea name="reason" required placeholder={hint}></textarea></label></div>
}
