// The dialog in which a registrar does something that they have to explain.
import widgets/dialog

// `children` is its fields, which end with a NoteField, and `on.submit` is passed to its form.
pub view NoteDialog(
  label: Str,
  heading: Str,
  accept: Str,
  is_destructive: Bool = false,
  children: view(),
  on.close,
  ...form,
) {
  <dialog.Dialog aria-label={label} on.close={on.close()}>
    <form ...>
      <h2>{heading}</h2>
      children()
      <footer>
        <button type="button" on.click={on.close()}>"Cancel"</button>
        <button class={if is_destructive { "danger" } else { "primary" }}>
          {accept}
        </button>
      </footer>
    </form>
  </dialog.Dialog>
}

pub view NoteField(label: Str, hint: Str? = none, ...textarea) {
  <div><label>{label} <textarea required ...></textarea></label></div>
  if hint is some(text) { <p class="muted">{text}</p> }
}
