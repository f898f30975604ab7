"""Books for the scripts beside this file to restore, in the form that a backup has."""

LAKE, RIFT = 1, 2
AMINA, BRIAN, CHEBET = 1, 2, 3

LANTERN = {
    "name": "Lantern",
    "at_installation": 1001,
    "at_stay": 1500,
    "stay_days": 90,
    "return_days": 180,
    "leader_percent": 10,
}


def since_2026(value):
    return {"changes": {"2026-01-01": value}}


def numbered(records):
    return list(enumerate(records, start=1))


def lantern_sale(customer, seller, day):
    shares = [{"agent": seller, "percent": 100}]
    return {"customer": customer, "kit": LANTERN, "shares": shares, "sold_on": day, "installed_on": day}


def book_with(sales=(), more_in_lake=()):
    """Amina leads Brian in Lake, Chebet leads Rift, and three kits earn 900. Nothing is paid."""
    members = [("Amina", LAKE), ("Brian", LAKE), ("Chebet", RIFT)]
    members += [(name, LAKE) for name in more_in_lake]
    leaders = [("Lake", AMINA), ("Rift", CHEBET)]
    roster = {
        "agents": numbered({"name": name, "teams": since_2026(team)} for name, team in members),
        "teams": numbered({"name": name, "leaders": since_2026(leader)} for name, leader in leaders),
    }
    tiers = since_2026([{"kits": 3, "bonus": 900}])
    return {"register": {"roster": roster, "kits": [LANTERN], "tiers": tiers, "sales": numbered(sales)}}
