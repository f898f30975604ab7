// The offer to undo the latest import.
import icons { Icon }
import widgets/dialog
import widgets/toasts
import ../office
import ../rules/dates { month_text }
import ../rules/last_import { LastImport }

pub view UndoImport(last: LastImport) {
  <aside class="undo-import screen-only">
    <p>
      <strong>{last.file}</strong>
      " was imported on {last.on.day} {month_text(last.on.year_month())}. "
      <small class="muted">"It can be undone until a sale or a visit next changes."</small>
    </p>
    <button on.click={ask(last)}><Icon name={icons.undo_2}/>"Undo import"</button>
  </aside>
}

// This outlasts the offer, so that a yes that comes too late is told why.
action ask(shown: LastImport) {
  skip if running

  counts = "{sales_text(shown.added.size, "No sale")} will go, and {sales_text(shown.replaced.size, "no sale")} will be put back."
  detail = "{counts} Changes to agents, teams, kits and tiers are kept. Statements that are paid stay as they are, and any difference goes on the next ones."
  question = "Undo the import of {shown.file}?"
  if not await dialog.confirm(question, detail, accept: "Undo it", is_destructive: true) { return }
  await office.undo_import(shown) catch refusal { return office.report(refusal) }
  toasts.show("Import undone.", kind: :success)
}

fn sales_text(count: Int, if_none: Str) -> Text {
  if count == 0 { if_none } else { count.with_noun("sale", "sales") }
}
