import ./fixtures { brian, chebet, lantern, on, sale_by }
import ./sale { Kit, Visit }

fn blank() -> Facts {
  Facts {
    account: "a - 7",
    customer: "",
    phone: "",
    place: "",
    kit: none,
    shares: none,
    sold_on: none,
    installed_on: none,
    cancelled_on: none,
    reason: "",
  }
}

fn bare() -> Sale {
  Sale { ..sale_by([(brian, 60), (chebet, 40)], on(3, 1)), installed_on: none }
}

fn full() -> Sale {
  Sale {
    ..bare(),
    account: "A-7",
    phone: "0700 000 001",
    place: "Bondo",
    installed_on: on(3, 2),
    returned: Return { on: on(3, 9), reason: "Moved away", number: 4 },
    visits: [Visit { on: on(3, 5), is_at_risk: true, note: "" }],
  }
}

// These contradict the full sale in every way.
fn others() -> Facts {
  Facts {
    account: "a - 7",
    customer: "Zawadi",
    phone: "0711",
    place: "Molo",
    kit: Kit { ..lantern(), name: "Radio", at_stay: 5 },
    shares: sale_by([(brian, 40), (chebet, 60)], on(1, 1)).shares,
    sold_on: on(4, 1),
    installed_on: on(4, 2),
    cancelled_on: on(4, 9),
    reason: "Faulty",
  }
}

test "blank cells erase nothing, and filling in overwrites nothing" {
  expect filled(full(), each(blank(), others())) == full() and corrected(full(), blank()) == full()
}

test "a sale is given what it lacks" {
  expect filled(bare(), others()) == Sale {
    ..bare(),
    account: "a - 7",
    phone: "0711",
    place: "Molo",
    installed_on: on(4, 2),
    returned: Return { on: on(4, 9), reason: "Faulty", number: no_place_yet },
  }
}

test "a corrected sale is what the row would make, with its own number, visits and place" {
  made = new_sale(others()) else panic("the facts are enough")
  returned = Return { on: on(4, 9), reason: "Faulty", number: 4 }
  expect corrected(full(), others())
    == Sale { ..made, account: "A-7", visits: full().visits, returned }
}

test "case, the spaces in a phone, a kit's newer terms and the sellers' order contradict nothing" {
  same = Facts {
    ..blank(),
    customer: "WANJIRU",
    phone: "0700000001",
    place: "bondo",
    kit: Kit { ..lantern(), name: "lantern", at_stay: 5 },
    shares: sale_by([(chebet, 40), (brian, 60)], on(1, 1)).shares,
    reason: "moved away",
  }

  expect corrected(full(), same) == full()
}

test "a new sale needs a customer, a kit, sellers and a date" {
  lacking = each(
    Facts { ..others(), customer: "" },
    Facts { ..others(), kit: none },
    Facts { ..others(), shares: none },
    Facts { ..others(), sold_on: none },
  )

  expect new_sale(lacking) is none
}
