// A form or a question can be left open while another tab changes the book. So every change says
// what it's based on, and is refused here if that's no longer so. A book that can't be read has no
// records to compare, so `shelf.recover` compares its bytes.
import ./rules/bonus { Tier }
import ./rules/book { Book }
import ./rules/history { History }
import ./rules/refusal { Refusal }
import ./rules/roster { Agent, AgentId, TeamId }
import ./rules/sale { Kit, Sale, SaleId }

// A part of the book, as it was when a form was opened or a question was asked. A change to any
// other part refuses nothing.
pub type Record =
  | kit(Kit)
  | tiers(History<List<Tier>>)
  // This includes the agent's moves.
  | agent(AgentId, Agent)
  | moves(AgentId, History<TeamId?>)
  | team_name(TeamId, Text)
  | appointments(TeamId, History<AgentId?>)
  // This includes the sale's visits.
  | sale(SaleId, Sale)
  | whole_book(Book)

fn Record.is_still_in(self, book: Book) -> Bool {
  register = book.register
  match self {
    :kit(kit) => register.kits.has(kit)
    :tiers(tiers) => register.tiers == tiers
    :agent(id, agent) => register.roster.agents.get(id) == agent
    :moves(id, moves) => register.roster.agents.get(id)?.teams == moves
    :team_name(id, name) => register.roster.teams.get(id)?.name == name
    :appointments(id, leaders) => register.roster.teams.get(id)?.leaders == leaders
    :sale(id, sale) => register.sales.get(id) == sale
    :whole_book(shown) => book == shown
  }
}

pub type Basis =
  // A form stays open when it's refused, so `form_outdated` says to open it again. One that adds
  // something has no record.
  | form(Record?)
  // A form that records an installation or a cancellation gives any reason of the event's own
  // first, since that says more if the other tab has recorded the same event.
  | event_form(Record)
  // A question has closed by the time that it's refused, so `book_changed` says to look again. If
  // its sale has been removed, there's nothing to look at, and it says that.
  | question(Record)
  // The rule is handed what the office saw, and compares that itself. Paying, importing, undoing an
  // import and removing a visit do so, and have claims about it.
  | checked_by_rule
  // It goes ahead whatever another tab has done, as logging a visit and retiring a kit do.
  | unchecked

pub fn change_if_current<R: Owned + Copy>(
  edit book: Book,
  basis: Basis,
  make_change: fn(edit Book) -> R fails Refusal,
) -> R fails Refusal {
  match basis {
    :form(some(record)) if not record.is_still_in(book) => fail Refusal.form_outdated
    :event_form(record) if not record.is_still_in(book) => {
      // The caller drops a book whose change is refused.
      _ = make_change(edit book)
      fail Refusal.form_outdated
    }
    :question(:sale(id, _)) if not book.register.sales.has(id) => fail Refusal.gone
    :question(record) if not record.is_still_in(book) => fail Refusal.book_changed
    else => make_change(edit book)
  }
}
