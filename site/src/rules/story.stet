// One sale's story: what has happened to it, what's still to come, and what a return would cost.
import time { Date }
import ./dates { Day }
import ./earnings { Earnings }
import ./register { Register }
import ./roster { AgentId }
import ./sale { Sale, SaleId }

pub type Progress = done | ahead | missed | back

// An event has no day while it's waiting for the installation.
pub data Event { title: Text, on: Date?, progress: Progress }

pub fn events(sale: Sale, today: Date) -> List<Event> {
  var found: List<Event> = [Event { title: "Sold", on: sale.sold_on, progress: :done }]
  expected = [
    ("Installed", sale.due_on(:installation)),
    ("{sale.kit.stay_days}-day milestone", sale.due_on(:stay)),
    ("Safe from reversal", sale.safe_from()),
  ]

  for (title, on) in expected {
    found.push(Event { title, on, progress: progress_of(sale, on, today) })
  }

  if sale.returned is some(back) {
    title = if sale.installed_on is none { "Cancelled" } else { "Kit came back" }
    found.insert(found.count(it => it.progress == :done), Event {
      title,
      on: back.on,
      progress: :back,
    })
  }

  found
}

fn progress_of(sale: Sale, on: Date?, today: Date) -> Progress {
  if on is some(day) and day <= (sale.returned?.on else today) { return :done }
  if sale.returned is none { :ahead } else { :missed }
}

// What each person would lose if this return were recorded: what they've earned so far, less what
// they'd keep.
pub fn losses(register: Register, id: SaleId, on: Day, today: Date) -> List<(AgentId, Int)> {
  var returned = copy register
  returned.record_return(id, on, "", today)
  (before, after) = (Earnings(register, today), Earnings(returned, today))
  all = register.roster.agents.keys()
    .map(agent => (agent, before.kept_by(agent) - after.kept_by(agent)))
  all.filter(((_, loss)) => loss != 0)
}
