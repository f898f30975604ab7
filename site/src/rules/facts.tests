import ./fixtures { amina, brian, chebet, lantern, on, open_register, sale_by }

fn facts_in(column: Column, cell: Str, register: Register, known: Sale? = none) -> Facts {
  Reader(register).facts(Row { number: 2, cells: Map.of([column], it => (it, Text(cell))) }, known)
}

// The sellers as a download would have them, or else what's wrong with them.
fn sellers_in(cell: Str) -> Text {
  register = open_register()
  found = facts_in(:sold_by, cell, register) catch problem { return problem.sentence }
  shares = found.shares else return ""
  sheet.cell_for(Sale { ..sale_by([(amina, 100)], on(1, 1)), shares }, :sold_by, register.roster)
}

test "a date is written year first or day first, and has to be one that a form would take" {
  expect parse_day(each("2026-02-05", "5/2/2026", "05/02/2026")) == on(2, 5)
  expect [
    "30/2/2026", "2/13/2026", "5/2/26", "2026/2/5", "5/2", "5/2/2026/1", "5//2026", "-5/2/2026",
    "1999-12-31", "5-2-2026", "46058", "99999999999999999999/2/2026",
  ].filter(cell => parse_day(cell) is not none) == []
}

test "sellers have the shares that are given, or else the form's equal ones" {
  expect sellers_in(each("brian", "BRIAN 100%", "Brian;")) == "Brian"
  expect sellers_in("chebet 40 %;Brian  60%") == "Chebet 40%; Brian 60%"
  expect sellers_in("David; Brian; Amina") == "David 34%; Brian 33%; Amina 33%"
}

test "sellers that are unknown, unreadable or don't add up are a problem" {
  expect sellers_in(each("Davd", "Brian; Davd", "Davd 40%; Brian 60%"))
    == "No agent is called “Davd”."
  expect sellers_in(each("Brian 60%; Chebet", "Brian 60.5%; Chebet 39.5%", "Brian -1%", "100%"))
    .starts_with("Sold by can't be read")
  expect sellers_in(each("Brian 60%; Chebet 30%", "Brian 100%; Chebet 0%", "Brian 101%", ";"))
    == Refusal.bad_shares.sentence()
}

test "an agent's name may look like a list of sellers" {
  var register = open_register()
  odd = register.roster.save_agent(none, "Otieno; 50%", "")
  expect facts_in(:sold_by, "otieno; 50%", register).shares == [Share { agent: odd, percent: 100 }]
  shared = sale_by([(odd, 70), (chebet, 30)], on(1, 1))
  expect facts_in(:sold_by, "Otieno; 50% 70%; Chebet 30%", register, known: shared).shares
    == shared.shares
}

test "a kit's name means its present terms, unless it's the sale's own" {
  var register = open_register()
  (raised, sale) = (Kit { ..lantern(), at_installation: 2000 }, sale_by([(brian, 100)], on(1, 1)))
  register.save_kit("Lantern", raised)
  expect facts_in(:kit, "LANTERN", register).kit == raised
  expect facts_in(:kit, "LANTERN", register, known: sale).kit == lantern()

  register.remove_kit("Lantern")
  expect facts_in(:kit, "LANTERN", register) fails Problem { .. }
  expect facts_in(:kit, "LANTERN", register, known: sale).kit == lantern()
}
