import ./fixtures { amina, brian, chebet, david, lake, on, rift, two_teams }

test "a move counts from its own day, in whatever order moves are entered" {
  var roster = two_teams()
  roster.move_agent(brian, none, on(6, 1))
  roster.move_agent(brian, rift, on(3, 10))
  expect roster.team_on(brian, on(3, 9)) == lake
  expect roster.team_on(brian, on(3, 10)) == rift
  expect roster.team_on(brian, on(6, 1)) is none
  expect roster.members_on(rift, on(5, 31)) == [brian, chebet]
}

test "a new leader takes over on the day of their appointment" {
  var roster = two_teams()
  roster.appoint(lake, brian, on(4, 1))
  expect roster.leader_on(lake, on(3, 31)) == amina
  expect roster.leader_on(lake, on(4, 1)) == brian
}

test "a leader who moves away leaves the team without one, even after coming back" {
  var roster = two_teams()
  roster.move_agent(amina, rift, on(2, 1))
  roster.move_agent(amina, lake, on(3, 1))
  expect roster.leader_on(lake, on(1, 31)) == amina
  expect roster.leader_on(lake, on(2, 1)) is none
  expect roster.leader_on(lake, on(3, 1)) is none
  expect roster.leader_on(rift, on(2, 1)) == chebet

  roster.forget_move(amina, on(2, 1))
  expect roster.leader_on(lake, on(3, 1)) == amina
}

test "only a member can lead, and a change has to change something" {
  var roster = two_teams()
  expect roster.appoint(lake, david, on(2, 1)) fails :leader_outside
  expect roster.appoint(lake, amina, on(2, 1)) fails :already_there
  expect roster.move_agent(brian, lake, on(2, 1)) fails :already_there
}

test "names are needed and can't be shared, but an agent keeps their own" {
  var roster = two_teams()
  expect roster.save_agent(none, "  ", "") fails :no_name
  expect roster.save_agent(none, " AMINA", "") fails :name_taken
  expect roster.save_team(rift, "lake") fails :name_taken
  expect roster.save_agent(amina, "Amina", "0712 000 111") == amina
  expect roster.team_on(amina, on(1, 1)) == lake
}

test "whatever a second entry for one day says, it's refused, naming the first" {
  var roster = two_teams()
  roster.move_agent(brian, none, on(2, 1))
  roster.appoint(lake, none, on(2, 1))
  before = copy roster
  to = each(none, some(lake), some(rift))
  expect roster.move_agent(brian, to, on(2, 1)) fails :second_move("Brian", _, "no team")
  leader = each(none, some(amina), some(david))
  expect roster.appoint(lake, leader, on(2, 1)) fails :second_appointment(
    "Lake",
    _,
    "nobody to lead",
  )
  expect roster == before

  roster.move_agent(david, rift, on(2, 1))
  roster.appoint(rift, david, on(2, 1))
  expect roster.leader_on(rift, on(2, 1)) == david
}
