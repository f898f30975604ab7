import time { Date }
import widgets/dialog
import ../rules/dates { day_text }

// One row of a dated history, which can be removed if it was entered by mistake.
pub view Change(from: Date, what: Str, on.remove) {
  <li>
    <div>"From {day_text(from)}: {what}"</div>
    <button
      class="ghost small screen-only"
      aria-label="Remove {what} from {day_text(from)}"
      on.click={on.remove()}
    >
      "Remove"
    </button>
  </li>
}

pub fn confirm_removal() -> Bool {
  detail = "This is for an entry that was a mistake. Earnings are worked out again as if it had never been made, and any difference goes on the next statements."
  await dialog.confirm("Remove this entry?", detail, accept: "Remove", is_destructive: true)
}
