// One sale's story: what has happened to it, what's still to come, and who gets what from it.
import time { Date }
import ./commission
import ./dates { Day }
import ./earnings { Earnings }
import ./register { Register }
import ./roster { AgentId }
import ./sale { Sale, SaleId, Stage }
import ./words

pub type Progress = done | ahead | missed | back

// An event has no day while it's waiting for the installation.
pub data Event { title: Text, on: Date?, progress: Progress }

pub fn events(sale: Sale, today: Date) -> List<Event> {
  var found: List<Event> = [Event { title: "Sold", on: sale.sold_on, progress: :done }]
  expected = [
    ("Installed", sale.due_on(:installation)),
    ("{sale.kit.stay_days}-day milestone", sale.due_on(:stay)),
    ("Safe from reversal", sale.safe_from()),
  ]

  for (title, on) in expected {
    found.push(Event { title, on, progress: progress_of(sale, on, today) })
  }

  if sale.returned is some(back) {
    title = if sale.installed_on is none { "Cancelled" } else { "Kit came back" }
    found.insert(found.count(it => it.progress == :done), Event {
      title,
      on: back.on,
      progress: :back,
    })
  }

  found
}

fn progress_of(sale: Sale, on: Date?, today: Date) -> Progress {
  if on is some(day) and day <= (sale.returned?.on else today) { return :done }
  if sale.returned is none { :ahead } else { :missed }
}

pub data Portion {
  agent: AgentId,
  label: Text,
  earned: Int = 0,
  taken_back: Int = 0,
  to_come: Int = 0,
}

pub fn portions(id: SaleId, register: Register, earnings: Earnings, today: Date) -> List<Portion> {
  var found = earnings.credits.filter(credit => credit.sale == id).map(credit => Portion {
    agent: credit.agent,
    label: words.role(credit.kind, register.roster),
    earned: credit.amount,
    taken_back: credit.taken_back(),
  })

  sale = register.sales[id]
  if sale.installed_on is some(day) {
    label = words.role(:bonus(day.year_month()), register.roster)
    for share in sale.shares {
      earned = earnings.bonus_at_stake(share.agent, sale)
      found.push(Portion { agent: share.agent, label, earned })
    }
  }

  for stage in Stage.all {
    if sale.returned is not none or sale.reached_on(stage, today) is not none { continue }
    for cut in commission.cuts(sale, register.roster, stage) {
      label = words.role(:commission(stage), register.roster)
      found.push(Portion { agent: cut.seller, label, to_come: cut.amount })
      leading = words.role(:leading(stage, cut.seller), register.roster)
      found.push(Portion {
        agent: cut.leader else continue,
        label: leading,
        to_come: cut.leader_amount,
      })
    }
  }

  found.filter(portion => portion.earned + portion.to_come > 0)
}

// What each person would lose if this return were recorded: what they've earned so far, less what
// they'd keep.
pub fn losses(register: Register, id: SaleId, on: Day, today: Date) -> List<(AgentId, Int)> {
  var returned = copy register
  returned.record_return(id, on, "", today)
  (before, after) = (Earnings(register, today), Earnings(returned, today))
  all = register.roster.agents.keys()
    .map(agent => (agent, before.kept_by(agent) - after.kept_by(agent)))
  all.filter(((_, loss)) => loss != 0)
}
