// A made-up supplier, so that a first visit has something to explore. Its book is lived through a
// day at a time, by the same methods that the office uses, and last month is left ready to pay.
import random
import time { Date, YearMonth }
import ./audit
import ./bonus { Tier }
import ./book { Book }
import ./dates { days_after, months_after }
import ./register { Register, SaleDetails }
import ./roster { AgentId, TeamId }
import ./sale { Kit, Sale, Share, Visit }

const months_of_history = 6

// `pace` is the chance in 100 of a sale on any day. Each team's first member leads it.
data Person { name: Str, team: Int, pace: Int }

const teams: List<Text> = ["Lakeside", "Rift Valley", "Eastern"]

const people = [
  Person { name: "Achieng Odhiambo", team: 1, pace: 13 },
  Person { name: "Brian Otieno", team: 1, pace: 23 },
  Person { name: "Mercy Nafula", team: 1, pace: 16 },
  Person { name: "Kiprop Langat", team: 2, pace: 12 },
  Person { name: "Faith Chebet", team: 2, pace: 25 },
  Person { name: "Samuel Mwangi", team: 2, pace: 14 },
  Person { name: "Grace Mutheu", team: 3, pace: 17 },
  Person { name: "Daniel Kioko", team: 3, pace: 18 },
  Person { name: "Halima Yusuf", team: 3, pace: 9 },
]

const places = [
  ["Ahero", "Bondo", "Maseno", "Kendu Bay"],
  ["Molo", "Litein", "Njoro", "Iten"],
  ["Wote", "Tala", "Mwingi", "Kibwezi"],
]

const first_names = [
  "Wanjiru", "Joseph", "Esther", "Peter", "Akinyi", "John", "Naomi", "Moses", "Zawadi", "Isaac",
  "Lydia", "Baraka", "Ruth", "Evans", "Nekesa", "Hassan", "Beatrice",
]

const family_names = [
  "Kamau", "Ouma", "Mutua", "Rotich", "Wekesa", "Njoroge", "Onyango", "Musyoka", "Koech", "Barasa",
  "Maina", "Okoth", "Nzioka", "Cheruiyot", "Simiyu", "Kariuki", "Owino", "Kilonzo", "Sang",
]

const reasons = [
  "Fell behind on payments",
  "Grid reached the village",
  "Moved away",
  "Faulty battery",
]

const worries = [
  "Two weeks behind on payments.",
  "The panel is in shade.",
  "The battery runs down by 9 pm.",
]

pub fn book(today: Date) -> Book {
  first = months_after(today.year_month(), -months_of_history)
  var sample = Book(opening_register(first.first_day())), chance = random.new(11)
  live_through(edit sample, edit chance, first, today) catch refusal {
    panic("the sample breaks a rule: {refusal.sentence()}")
  }

  sample
}

fn opening_register(start: Date) -> Register {
  var register = Register()
  register.kits = [
    kit("Taa Lantern", 450, 650, 60), kit("Nyumba 60", 1250, 1800, 90),
    kit("Nyumba TV", 2400, 3350, 90),
  ]

  register.tiers.set(start, [
    Tier { kits: 4, bonus: 2000 },
    Tier { kits: 6, bonus: 4500 },
    Tier { kits: 8, bonus: 8000 },
  ])
  register
}

fn kit(name: Str, at_installation: Int, at_stay: Int, stay_days: Int) -> Kit {
  Kit { name, at_installation, at_stay, stay_days, return_days: stay_days + 30, leader_percent: 10 }
}

fn live_through(edit sample: Book, edit chance: random.Rng, first: YearMonth, today: Date) {
  hire_everyone(edit sample.register, first.first_day())
  for day in first.first_day().through(today) {
    change_teams(edit sample.register, first, day, today)
    if day.day == 3 and first < day.year_month() < today.year_month() {
      sample.pay(sample.drafts(day)[0], "M-Pesa batch {4100 + sample.paid.size * 37}", day)
    }

    for at, person in people {
      if chance.below(100) < person.pace { make_sale(edit sample.register, edit chance, at, day) }
    }

    follow_up(edit sample.register, edit chance, day)
  }
}

fn hire_everyone(edit register: Register, start: Date) {
  for name in teams { _ = register.roster.save_team(none, name) }
  for at, person in people {
    agent = register.roster.save_agent(none, person.name, "0700 000 {101 + at}")
    team = TeamId(person.team)
    register.roster.move_agent(agent, team, start)
    if register.roster.leader_on(team, start) is none {
      register.roster.appoint(team, agent, start)
    }
  }
}

// Mercy changes teams. Later Faith takes over Rift Valley, which the office only hears about after
// that month has been paid, so the open statements have some corrections to show.
fn change_teams(edit register: Register, first: YearMonth, day: Date, today: Date) {
  if day == months_after(first, 2).first_day().with_day(12) {
    register.roster.move_agent(AgentId(3), TeamId(3), day)
  }

  if day == months_after(today.year_month(), -1).first_day().with_day(10) {
    handover = months_after(today.year_month(), -2).first_day().with_day(24)
    register.roster.appoint(TeamId(2), AgentId(5), handover)
  }
}

fn make_sale(edit register: Register, edit chance: random.Rng, seller: Size, day: Date) {
  number = register.sales.size
  percent = [100, 100, 100, 100, 100, 100, 100, 50, 60, 70][chance.below(10)]
  var shares: List<Share> = [Share { agent: AgentId(seller + 1), percent }]
  if percent < 100 {
    partner = (seller + 1 + chance.below(2)) % people.size
    shares.push(Share { agent: AgentId(partner + 1), percent: 100 - percent })
  }

  details = SaleDetails {
    account: "SK-{1001 + number}",
    customer: "{first_names[number % first_names.size]} {family_names[number % family_names.size]}",
    phone: "0700 001 {number.zero_pad(3)}",
    place: places[people[seller].team - 1][chance.below(4)],
    kit: register.kits[[0, 0, 1, 1, 1, 2][chance.below(6)]],
    shares,
    sold_on: day,
    installed_on: none,
  }

  _ = register.save_sale(none, details, day)
}

// Kits get installed, customers get visited, and now and then a kit comes back.
fn follow_up(edit register: Register, edit chance: random.Rng, day: Date) {
  for id in register.sales.keys() {
    sale = copy register.sales[id]
    if sale.returned is not none { continue }
    roll = chance.below(1000)
    if sale.installed_on is none {
      if roll < 10 {
        register.record_return(id, day, "Changed their mind", day)
      } else if roll < 330 {
        register.install(id, day, day)
      }
    } else if roll < return_risk(sale) {
      register.record_return(id, day, reasons[chance.below(reasons.size)], day)
    } else if roll >= 1000 - visit_chance(sale, day) {
      is_at_risk = chance.below(5) == 0
      note = if is_at_risk { worries[chance.below(worries.size)] } else { "" }
      register.record_visit(id, Visit { on: day, is_at_risk, note }, day)
    }
  }
}

// These two are chances in 1,000 on any day.
fn return_risk(sale: Sale) -> Int {
  if sale.visits.last()?.is_at_risk == true { 12 } else { 1 }
}

fn visit_chance(sale: Sale, day: Date) -> Int {
  due = sale.due_on(:stay) else return 0
  if day < due < days_after(day, 35) { 25 } else { 0 }
}

test "the sample has last month ready to pay, whatever day it's opened" {
  today = Date { year: 2027, month: each(1, 3, 8), day: each(1, 3, 28) }
  sample = book(today)
  expect sample.open_months(today) == [months_after(today.year_month(), -1), today.year_month()]
  expect sample.paid.size == 5 and sample.register.is_sound()
  expect sample.register.sales.all((_, sale) => sale.account != "")
  expect audit.is_sound(sample.paid, sample.register)
}
