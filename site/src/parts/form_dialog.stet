import widgets/dialog
import ../rules/refusal { Refusal }

// A form in a dialog, which shows why its last attempt was refused. A stray click outside doesn't
// close it, since that would lose what has been typed.
pub view FormDialog(
  title: Str,
  accept: Str,
  refusal: Refusal?,
  is_destructive: Bool = false,
  on.submit,
  on.close,
  children: view(),
) {
  <dialog.AlertDialog role="dialog" aria-label={title} on.close={on.close()}>
    <form on.submit={on.submit()}>
      <h2>{title}</h2>
      children()
      if refusal is some(reason) {
        <p class="alert danger" role="alert">{reason.sentence()}</p>
      }
      <footer>
        <button type="button" on.click={on.close()}>"Close"</button>
        <button class={if is_destructive { "danger" } else { "primary" }}>
          {accept}
        </button>
      </footer>
    </form>
  </dialog.AlertDialog>
}
