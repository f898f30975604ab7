#!/usr/bin/env python3
"""Imports 5,000 rows for 40 agents into the built site, corrects them all, undoes both, and times each step."""
import contextlib
import datetime
import re
import sys
import time

sys.dont_write_bytecode = True
from books import book_with
from chromium import Tab, fresh_browser

ROWS, AGENTS, DAYS = 5000, 40, 360

# Each step should take only seconds. This leaves room for a slow, busy machine.
MAX_SECONDS = 20

EMPTY_BOOK = book_with(more_in_lake=[f"Agent {number}" for number in range(AGENTS)])


def spreadsheet(partner_share):
    lines = ["Account,Customer,Phone,Place,Kit,Sold by,Sold on,Installed on,Cancelled on,Reason"]
    for row in range(ROWS):
        day = datetime.date(2027, 2, 28) - datetime.timedelta(row % DAYS)
        first, second = row % AGENTS, (row + 1) % AGENTS
        sellers = f"Agent {first} {100 - partner_share}%; Agent {second} {partner_share}%"
        cancelled = "1/3/2027,Moved away" if row % 7 == 0 else ","
        customer = f"{row:06},Ngũgĩ {row},0700 {row:06},Bondo"
        lines.append(f"{customer},Lantern,{sellers},{day},{day},{cancelled}")
    return "\r\n".join(lines)


@contextlib.contextmanager
def timed(what):
    start = time.monotonic()
    yield
    seconds = time.monotonic() - start
    print(f"{what}: {seconds:.1f} s")
    assert seconds < MAX_SECONDS


def wait_for_words(tab, words):
    tab.wait_for(f"document.body.innerText.includes({words!r})")


def preview(browser, what, text, counts):
    """The counts are of problems, corrections, and new, updated, skipped and unchanged rows."""
    tab = Tab(browser, "/sales/import")
    wait_for_words(tab, "Choose a file")
    with timed(what):
        tab.choose_file("Choose a file", "accounts.csv", text)
        wait_for_words(tab, "Check this import")
    shown = tab.run("[...document.querySelectorAll('.counts dd')].map(it => it.innerText).join(' ')")
    assert shown == counts, shown
    assert tab.run("document.querySelectorAll('tbody tr').length") <= 50
    return tab


def confirm(tab):
    with timed("confirming"):
        tab.click("Confirm import")
        wait_for_words(tab, "1–25 of 5,000")
        wait_for_words(tab, "Imported 5,000 rows.")


def undo(browser, what, counts, left):
    with timed("opening a book with an undo on offer"):
        tab = Tab(browser, "/sales")
        wait_for_words(tab, "Undo import")
    with timed(what):
        tab.click("Undo import")
        wait_for_words(tab, counts)
        tab.click("Undo it")
        wait_for_words(tab, "Import undone.")
        wait_for_words(tab, left)


with fresh_browser() as browser:
    Tab(browser, "/setup").restore(EMPTY_BOOK)
    confirm(preview(browser, "previewing new sales", spreadsheet(40), "0 0 5,000 0 0 0"))
    undo(browser, "undoing new sales", "5,000 sales will go, and no sale", "No sales have been recorded yet.")
    confirm(preview(browser, "previewing them afresh", spreadsheet(40), "0 0 5,000 0 0 0"))

    tab = preview(browser, "previewing corrections", spreadsheet(30), "0 5,000 0 0 0 0")
    with timed("ticking one"):
        tab.run("document.querySelector('[aria-label=\"Correct row 2\"]').click()")
        wait_for_words(tab, "Confirming saves 1 of them.")
    with timed("ticking all"):
        tab.click("Tick all")
        wait_for_words(tab, "Confirming saves 5,000 of them.")
    confirm(tab)

    preview(browser, "previewing the same file again", spreadsheet(30), "0 0 0 0 0 5,000")
    undo(browser, "undoing corrections", "No sale will go, and 5,000 sales", "1–25 of 5,000")
    preview(browser, "previewing the first file again", spreadsheet(40), "0 0 0 0 0 5,000")

    without_zeros = re.sub(r"(?m)^0+(?=\d)", "", spreadsheet(40))
    preview(browser, "previewing it after Excel has dropped its zeros", without_zeros, "5,000 0 0 0 0 0")
    with timed("restoring a backup over it"):
        Tab(browser, "/setup").restore(EMPTY_BOOK)
