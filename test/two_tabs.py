#!/usr/bin/env python3
"""Two tabs save at the same instant, in Chromium, with its real storage and its real locks.

A page test can't do this, since each of its steps waits for the save to end. Here a third tab keeps
the storage busy until both saves have begun, so unless the page makes them take turns, both read
the same book and the later one writes over the other.
"""
import sys
import time

sys.dont_write_bytecode = True
from books import BRIAN, book_with, lantern_sale
from chromium import Tab, fresh_browser

PHONE = "0700 000 102"

HOLD_STORAGE = """(async () => {
  const done = request => new Promise(resolve => request.onsuccess = () => resolve(request.result));
  const databases = await indexedDB.databases();
  window.isHolding = true;
  for (const { name } of databases) {
    const database = await done(indexedDB.open(name)), stores = [...database.objectStoreNames];
    const store = database.transaction(stores, "readwrite").objectStore(stores[0]);
    const stayBusy = () => { if (isHolding) store.count().onsuccess = stayBusy; };
    await done(store.count());
    stayBusy();
  }
  return databases.length > 0;
})()"""


def save_together(browser, pays_first):
    holding = Tab(browser, "/setup")
    holding.restore(book_with([lantern_sale("Wanjiru", BRIAN, "2027-02-10")]))
    paying, editing = Tab(browser, "/pay"), Tab(browser, "/agents/2")
    paying.click("Pay February")
    editing.click("Edit")
    editing.wait_for(f"""{{
      const field = find("label", "M-Pesa phone").control;
      field.value = {PHONE!r};
      field.dispatchEvent(new Event("input", {{ bubbles: true }}));
    }}""")

    assert holding.run(HOLD_STORAGE), "the page no longer keeps its book in IndexedDB"
    saves = [(paying, "Mark as paid"), (editing, "Save agent")]
    for tab, button in saves if pays_first else reversed(saves):
        tab.click(button)
        time.sleep(0.5)
    assert all(tab.run("!!document.querySelector('dialog[open]')") for tab, _ in saves)
    holding.run("isHolding = false")

    # If the phone is saved first, February's statements have changed, and paying is refused.
    reported = {"paid": paying.has_reported_change(), "phone": editing.has_reported_change()}
    stored = {
        "paid": Tab(browser, "/pay?month=2027-02").text("h1 .badge") == "Paid",
        "phone": PHONE in Tab(browser, "/agents/2").text("hgroup"),
    }
    print(f"reported {reported}, stored {stored}")
    assert reported["phone"] and stored == reported


for pays_first in [True, False]:
    with fresh_browser() as browser:
        save_together(browser, pays_first)
