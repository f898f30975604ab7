# Field Agent Commission Book

This is a web page for the office of a solar supplier in Kenya. The office records its agents, teams
and sales, and the page works out who earns what as customers cancel and agents move. It draws up each
month's statements, but sends no money. It has no server, and keeps the book in the browser. It's
written in Stet, whose pages are experimental.

    stet run --watch    # serves it at http://127.0.0.1:8080
    stet test           # checks the code and runs the tests, some of them in Chromium
    stet test --scripts # also has two tabs save at once, and imports and undoes 5,000 rows (Python 3)
    stet prove          # proves the claims
    stet release        # writes the site to site/dist

## An example

The page opens on a sample book. These steps start an empty one, and pay for one sale. Their dates are
in the past, so type them as they are, whatever today is. Leave the other fields alone, and save each
form. A paid month is paid for good, so try this in a private window if you'll keep a real book here.

1. Press **Open my own book**.
2. In **Setup**, press **Add a kit**. Call it `Lantern`, with `1000` at installation and `1500` at the
   milestone. The form already gives leaders 10%, and puts the milestone at 90 days.
3. In **Teams**, press **Add a team**, and call it `Lake`. Use **Add an agent** for `Amina` and then
   for `Brian`, each in Lake from 1 January 2026. Press **Change leader**, and choose Amina from
   1 January 2026.
4. In **Sales**, press **Record a sale**. The customer is `Wanjiru`, and it was sold and installed on
   5 January 2026. Under Sold by, type `Brian` and pick him from the list.
5. In **Setup**, press **Set the tiers**. Starting in January 2026, `1` kit earns KSh `500`.
6. Open **Pay**, which shows January 2026:

   | Agent | Commission | Leader's portion | Bonus | Pay |
   |-|-|-|-|-|
   | Amina | – | 100 | – | 100 |
   | Brian | 1,000 | – | 500 | 1,500 |

7. Press **Pay January**, which says "KSh 1,600 to 2 agents", and then **Mark as paid**. Click Brian to
   read his statement, which is stamped as paid, for KSh 1,500.

Wanjiru's milestone falls on 5 April 2026, so April's statements give Brian another 1,500 and Amina 150.

## From month to month

- In **Sales**, record each sale, and later its installation or its cancellation, or **Import** them
  from a spreadsheet. To number your old sales, **Download** them, fill in Account, and import that.
  If it was the wrong file, **Undo import** takes it back.
- **Visits** lists the customers who are worth seeing before their milestone, and the money at stake.
- In **Pay**, read last month's statements, mark them paid, and print them or download the payment
  list. Then download a backup from **Setup**.

## The rules

### Commission

- A kit pays one sum at installation, and another at its milestone, which is when the customer has
  kept it for a set number of days.
- A sale keeps the terms that its kit had when it was recorded. Those are the ones that its form
  showed, even if another tab has changed the kit since.
- What a sale has earned is its commission, its leaders' portions and the difference that it makes to
  a bonus.

### Teams and leaders

- The supplier pays a leader's portion on top of the sellers' commission. It goes to whoever led the
  seller's team on the sale date. Leaders get it on their own sales too, and nobody gets it if the team
  had no leader.
- A leader has to be in their team, and stops leading it on moving away.
- An agent has one move from any day, and a team has one appointment. A second is refused, naming the
  first, which has to be removed before it.

### Bonuses

- A bonus goes by the kits installed in a month, where a 30% share is 0.3 of a kit. An agent gets the
  highest tier that they reach.
- A sale's page and the list of sales show the difference that it makes to a bonus, or the one that it
  made when it came back. A tier may need each of several sales, or none of them, so these don't add up
  to the bonus.
- The race for this month's bonus leaves out reversed kits.

### Returns

- Each kit has its own period for returns, which lasts at least until its milestone. A return within
  it is a reversal, and takes back all that the sale earned. A later one takes nothing.
- A reversal takes the whole fall in the bonus, which may be nothing or a whole step. So an agent keeps
  just the bonus that the month's unreversed kits earn by themselves.
- Returns are taken in the order that they were recorded, so undoing one can change what a later one
  costs.

### Statements and paying

- A statement gives the bonus for all of the month's kits. Each return is a separate reversal, on the
  statement for its own date.
- If reversals come to more than a month's earnings, the pay is zero and the rest is carried forward.
- Months are paid in order, once they're over, and paid statements never change. Anything that's
  recorded, corrected, imported or undone afterward is a line on the next statement. Removing a sale or
  changing its sellers is a correction and not a reversal.
- Earlier versions of the page took only a sale's own share of a bonus. Statements that were paid
  like that stay as they are, and the difference is on the next one. Its line says what was taken
  before and what the return now costs.

### Visits

- A customer is worth a visit if the last one found them at risk and a return would still be a
  reversal, even after their milestone. So is one whose milestone is within 21 days, if nobody has
  visited in 30.
- A statement lists those in whom its agent has money at stake, and a paid one keeps the list that it
  had on pay day.
- The sum at stake for a customer is what their return would cost today, with their milestone. The
  total on Visits is what would be lost if everyone on that tab came back, whatever is searched for,
  so no step of a bonus counts twice. It can be more or less than its rows add up to.
- A visit that was logged by mistake can be removed on the sale's page, after confirming. The lists
  then go by the visits that remain.

### Account numbers

- A sale may have an account number, which is kept as it was typed. Case and spaces don't count, but
  leading zeros do. No two sales share one, even if one is cancelled, and a book in which two do is
  damaged.
- It's on the sale's page, in the list of sales, and on its lines in statements that aren't paid yet.
- A removed sale keeps its number, and an import skips it, until somebody gives it to a sale by hand.

### Importing

- The file is a UTF-8 CSV. Its headings, in any order or case, are Account, Customer, Phone, Place,
  Kit, Sold by, Sold on, Installed on, Cancelled on and Reason. Others are ignored, and named. A file
  that's unreadable, lacks Account or repeats one of those headings is refused.
- Dates are 2027-02-05 or 5/2/2027, day first. Sellers are `Brian`, `Brian 60%; Chebet 40%`, or
  `Brian; Chebet` for the form's equal shares. Names match whatever their case.
- An unknown account is a **new** sale, on its kit's present terms. But if a sale without a number has
  the same customer, kit and sale date, the row is about that sale, and gives it the number.
- A known sale is **updated** with what it lacks, or is **unchanged**, and a removed one is **skipped**.
  Nothing is erased. A sale keeps its visits, and its terms unless it's corrected to another kit, even
  if its own is retired.
- A row that contradicts the book offers a **correction**, which is made only if it's ticked. One tick
  covers the row. Unticked, the row still fills in what's lacking, or is left out if the forms would
  refuse that without the correction, which the preview says. The same shares in another order
  contradict nothing, and nor does a difference of case, or of spaces in a phone number.
- A row is a **problem**, and is left out whole, if it has no account, shares one with another row,
  matches sales without numbers other than one to one, names an unknown agent or kit, has an
  unreadable cell, or would save something that the forms refuse. That includes a correction that
  they'd refuse, a reason with no cancellation, and more cells than headings. Empty rows are ignored.
- So is a row whose account isn't in the book, if Excel may have changed it. That's one that's written
  like 2.54712E+11 or 2,54712e+11, or that differs only by leading zeros from an account that the book
  has, even a removed sale's, which the reason names. The forms accept such accounts.
- A file's cancellations are recorded after the book's, by date and then by row. One whose date is
  corrected keeps its place.
- The preview lists every row, and for each open month the agents whose pay or shortfall would change.
  Confirming saves all of it or nothing. If the book has changed so that the preview is no longer
  right, there's a fresh one, in which a correction stays ticked only if it's the same.
- Importing a file again with nothing ticked changes nothing, and nor does importing a download.
- A download puts a ' before dates, accounts, phones and anything like a formula, so that Excel won't
  drop a zero, swap a day and a month, or run it. An import takes those marks off.

### Undoing an import

- Sales offers to undo the latest import, once, and names its file and its day. It asks first, and
  says how many sales will go and how many will be put back.
- The sales that it added go, and their accounts are free. As with any removed sale, their numbers
  ("Sale 7") aren't used again. Those that it updated or corrected are just as they were before it.
  Changes to agents, teams, kits and tiers are kept.
- The offer lasts until a sale is recorded, changed or removed, a visit is logged or removed, or
  another import replaces it. Taking that change back doesn't bring it back. A form that's refused,
  or saved with nothing changed, doesn't end it.
- Paying a month doesn't end it either. That month goes on showing the import, and the question says
  that the difference goes on the next statements.
- The offer is part of the book, so it outlasts the page, and a backup brings its own or none.
- If it has ended or been replaced since the question was asked, or the browser can't save, nothing
  changes and the page says why. That goes for the sample too.

### Forms and other tabs

- A sale isn't saved while Sold by has text that hasn't been picked. The refusal quotes it.
- A date that's impossible or half typed stops its form until it's mended, and so does a tier's figure
  that isn't a number. To take an installation away, empty every part of its date.
- A form or a question is refused, with the reason, if another tab has changed its record since it was
  opened. A change to another record refuses nothing, and logging a visit and retiring a kit aren't
  checked in this way.

  | To do this | Its record is |
  |-|-|
  | Correct, install, cancel or remove a sale, or undo its cancellation | all of the sale, with its visits |
  | Remove a visit | the sale's visits |
  | Edit an agent | their name, phone and moves |
  | Add or remove a move | the agent's moves |
  | Rename a team | its name |
  | Add or remove an appointment | the team's appointments |
  | Change a kit | that kit |
  | Set the tiers | every month's tiers |
  | Restore a backup | the whole book |

### Storage and backups

- A change to your own book shows only once the browser has stored it.
- A backup is restored only if it has every statement that's already paid in this browser, its paid
  statements agree with each other and with its records, and its paid months are over.
- A saved book that can't be read, or doesn't agree with itself, isn't shown or changed. A backup
  can replace a damaged one, which is downloaded first.

## What's proved

Each rule is in bold, followed by the part of it that's proved. A proof holds for every input, but
doesn't rule out a panic. The claims are in the files that are named, in site/src/rules.

These are only tested, whichever rule they serve:

- No proof covers what a form hands to the rules, whether its record has changed since it was opened,
  or anything that a screen draws or adds up.
- None covers what a sale is shown to have earned, including the difference that an unreversed one
  makes to a bonus.
- None says that the book is written to storage or a backup in full, and reads back the same.
- None covers a statement's words, the dates and headings of its lines, or which months are open.

These are proved:

- **Everyone is credited with what their sales earn, just once.** Each seller and leader gets their
  own cut of an installation or a milestone, dated the day that it's reached, and nobody else gets
  any. A milestone is reached once the customer has had the kit for its full number of days. A month's
  bonus is the best of that month's tiers that the agent's shares of its installations reach.
  (sale, commission, tally, earnings)
- **Shared commissions add up to the exact shilling.** The sellers' cuts come to the kit's commission,
  at installation and at the milestone. Each is within a shilling of its exact share. The leaders'
  percentage is rounded to a shilling before it's shared out in the same way, so with three or more
  sellers a portion can be up to a shilling and a half from the exact figure. Who gets an odd shilling
  is only tested. (money, commission)
- **A reversal takes back just what the sale earned.** A return within the kit's period takes all of
  the commission and leaders' portions, and a later one takes nothing. After reversals, an agent has
  exactly the bonus that the month's unreversed kits earn by themselves. Returns are taken in turn,
  and each takes the fall in the bonus that it causes. That a new return goes last, so that it never
  changes what another cost, is only tested. (sale, credit, bonus, tally, earnings)
- **Leaders are credited by the sale date.** A leader's portion goes to whoever led the seller's team
  on that day, and to nobody else. That's whoever had last been appointed by then, if they'd been in
  the team on every day since. A move or an appointment never changes who led before the day that it
  starts. (commission, roster, history)
- **Adding a move or an appointment and then removing it leaves the teams as they were.** So does one
  that's refused. Nothing alters or loses an entry, except removing one or restoring a backup. That
  earnings are as they were too, and that an entry for a free day is accepted, is only tested. (roster)
- **Statements give each agent all that they've earned, and no more.** In every draft, and every month
  as it's paid, an agent's pay so far, less any shortfall that's carried forward, is what they've
  earned after reversals. Their lines for each commission, portion, bonus and reversal add up to its
  amount. Nobody has two statements in a month, and pay is never negative. No agent is ever removed,
  and a sale's sellers have to be agents in the book. That the shortfall shown as brought forward is
  the one that the last statement carried is only tested. (ledger, statement, balances, payroll, book)
- **The payment list gives each agent their statement's pay.** Each row has the name, phone and pay
  from one statement, and there are as many rows as agents to pay. That they're the right agents, each
  once, and that those rows are what's downloaded, is only tested. (../forms/pay_form.stet)
- **Paid statements never change.** No change to the book alters or removes one, and nor does
  restoring a backup. There are two exceptions: a backup can replace a damaged book, whose download is
  started first, and the sample can be reset. Paying never repeats or skips a month, and waits until
  the month is over by the computer's clock. A change to your own book counts as made only once the
  browser says that it's stored. That a paid statement still looks the same on screen is only tested.
  (book, ../shelf.stet, ../office.stet, ../app.stet, and the limit in package.stet)
- **The customers who are worth a visit are just those that the rule names.** Which visit was the
  last, the sums at stake, and picking out an agent's own customers for a statement are only tested.
  Removing a visit leaves the sale's other visits, and is refused only if the sale has gone or its
  visits aren't those that were shown. (visits, register)
- **No two sales share an account number.** No change to the sales gives two of them one number. For
  an import or its undo, that's because it's checked on every call, as it is when your own book is
  opened or a backup is restored. That case and spaces don't count, and that a number that's free is
  accepted, is only tested. (register, book, ../shelf.stet)
- **An import is saved whole, and only while its preview is right.** It's accepted just when a fresh
  preview would be the same as the one that you saw, and otherwise nothing changes. The preview's pay
  is worked out from the book as the import leaves it, and no paid statement changes. As a row is
  worked out, filling in a sale overwrites nothing. A correction keeps the sale's account, its visits,
  its cancellation's place in the order, and its terms unless the kit changes. Saving those rows is
  only tested: that each is saved as it was shown, and that a new sale never replaces an old one. So
  are reading the file, finding each row's sale, following the ticks, and that the preview shows every
  change rightly. (importing, merge, register)
- **An undo puts every sale back, whole, and loses no later change.** An import that changes a sale
  can be undone, which leaves just the sales that there were before, each as it was. The offer lasts
  until a sale or a visit changes, or a backup is restored. An undo goes ahead just when the import
  that you were asked about is still on offer and no two sales would share an account, and otherwise
  nothing changes. It ends the offer, keeps the agents, teams, kits and tiers, and marks no account to
  be skipped. That the sales keep their order, that pay is then as it was, and that two imports of one
  file are told apart, are only tested. (last_import, register, importing)

## What's checked at run time

Each save checks that the stored book is still the one that was changed, and if it isn't, the change
is made again on the newer book. It's proved that nothing is written without that check. A lock keeps
other tabs out between the check and the write, and that's only tested: test/two_tabs.py has two tabs
save at the same instant in Chromium, with its real storage and locks. (../drawer.stet)

The book is checked whenever it's opened or restored, and the check itself is only tested. Its paid
months have to follow one another. Each statement has to bring forward what the last one carried, each
line has to go on from the earlier ones to a sum that the book allows, and all have to name known
agents and sales. An undo that's on offer has to leave sales that pass the same checks.
(audit, register)

## What's only tested

- Generated histories mix four kits, up to four sellers, installations, returns, corrections, new
  tiers, visits, moves and appointments, the removal of those, and pay days. They check that:
  - the credits, and each pay day's statements, match a plain model that shares no code with them;
  - a move or an appointment that's added and removed leaves everyone's earnings as they were;
  - a return costs nobody more than its sale earned them, and leaders match a day-by-day diary;
  - everyone has earned just what they would have if the reversed sales had never been made;
  - a sale's page shows what each person would lack without it, and no more taken back than earned;
  - the sum at stake in a visit is what a return would cost, and it's on the right statements;
  - the total on Visits is what would be lost if all of those listed came back;
  - a correction's line only blames a change that was made;
  - a refused step changes nothing, and whatever book results can be backed up and restored.
- Generated files are imported into generated books. They check that:
  - the records, and so everyone's earnings, are what a clerk would leave by typing each row;
  - the cells and the pay that change are just those that the preview showed;
  - importing the file again with nothing ticked changes nothing, and nor does importing a download;
  - an undo straight away leaves every sale and statement as it was, and the file previews as before;
  - a later one is refused if a sale has changed, and otherwise everyone has earned what they would
    have without the import, even if months have been paid since.
- Generated accounts go through a model of Excel. None makes a new sale, and other accounts still do.
- Each number in a backup is changed in turn. It has to be refused, or leave a book that works.
- Examples check the words on statements, the order of visits, and what the forms refuse.
- Page tests read back the figures, lists and charts of a small book that was worked out by hand. They
  also try mistakes, two tabs at once, a full device, a book that can't be read, backups, a phone's
  screen and random clicks.
- They leave each kind of text unpicked under Sold by, and each date impossible or half typed, with
  Chromium's real keys. They leave each form and question that has a record open while another tab
  changes that record or a different one. Removing a visit has just one such case.
- A page test follows the example above, on four different days.
- The head of each of that book's statements is compared with the payment list. A book that was saved
  under the old rule for bonuses is opened, restored and paid on from. One from before imports could
  be undone is opened and restored.

## Limits

### Pay and teams

- A new book's tiers, teams and leaders don't reach back to past sales unless they're dated to, and
  nothing warns of that. Memberships and leaders start today unless you change the date. Tiers can
  start before this month only once there's an earlier installation, and never in a paid month. So
  enter the past sales, then date the tiers, and only then pay.
- Equal thirds are 34%, 33% and 33%, with the 34 for the first name, which can decide a bonus. Of
  three agents who share nine kits, only the first reaches a 3-kit tier.
- Set the tiers always starts from this month's tiers, whichever month is chosen, and saving replaces
  that month's without asking.
- A return in March can lower February's pay, if a February return is recorded after it and so takes
  the fall in the bonus. The two months' total is right.
- Backdating the day that an agent joined leaves the first entry in force, which can undo a move that's
  dated between the two. Remove the first entry.
- An appointment for a later day still ousts the leader if the new one moves away before it starts.
  Nobody leads the team then, and there's no warning.
- A paid month's payment list keeps the phones that it was paid with, so correct a phone before paying.
- The sample's payment list looks real. It's named like your own, and nothing in it says that it's
  made up.

### Imports

- A heading with several semicolons or `|` marks in it, such as `Status (active; late; closed;
  repossessed)`, can get a good file refused, as if it had no Account heading or weren't CSV. This is a
  known bug, so rename that column.
- A heading with a line break or two spaces in it is ignored. The preview names it among the ignored
  columns, where it looks just like the right heading.
- An import knows a sale only by its account, or by its customer, kit and sale date while it has none.
  A row is a new sale if it spells an unnumbered sale's customer differently, is a day out, or has the
  new name of a kit that's been renamed. The preview doesn't point out the sale that's like it. So
  number your old sales first, and read the new ones.
- An import brings back a cancellation that was undone, with no tick, if the file still has it.
- An import can't catch all that Excel does to an account, so format that column as text. It misses:
  - zeros that were lost from an account that the book doesn't have yet, even if the file has both 007
    and 7. If 7 is saved, it's the true 007 that's a problem later, until the sale is corrected;
  - an account that has become another that the book has, such as 007 when 7 is there too, or a
    shortened one that was saved earlier. The row is then about that other sale;
  - any other change, such as 3-4 to 03-Apr, 1.50 to 1.5, a lost +, or zeros in place of the digits
    after the fifteenth.
- A second import ends the chance to undo the first, however little it changes, and its preview
  doesn't say so.
- An undo after pay day can leave agents in debt, and its question doesn't say who or by how much.

### Keeping the book

- Clearing the browser's data erases the book, and a browser may do that by itself if the device is
  short of space or the page goes unused. So keep backups.
- A restore keeps no copy of the book that it replaces, unless that was damaged. Download one first.
- A backup or a saved book that agrees with itself is trusted. One that's been edited with care can
  add a paid month that never was, and the true backup is then refused. Stopping that needs a password
  or a server.
- A clock that's ahead can close months for good. They stay paid when the clock is put right, and until
  they're really over no month is open and the book's own backup is refused.
- On a full device, the sample shows an import until it's reloaded, and says that it wasn't saved.
  Your own book doesn't show one until it's stored.
- An earlier version of the page drops the offer to undo when it saves, and a still earlier one drops
  account numbers, so reload any tab that's open. A sample that was made before there were numbers
  has none until it's reset in **Setup**. An import that an earlier version made can't be undone.

### Hosting and speed

- Serve the page by HTTPS, or from the same computer. Otherwise the browser has no lock, and if two
  tabs save at the same moment the later save wins, even if the other paid a month.
- Each screen has its own address, so a host has to serve the page for every path.
- Every change saves the whole book. With 5,000 sales and 40 agents, that took about a third of a
  second in Chromium on the machine that it was written on.
- With 5,000 rows and 40 agents, a preview took up to two seconds there, a tick half a second, and
  confirming one. An undo took under a second. test/large_import.py times those.
- With 15,000 sales and 100 agents, a reviewer found that a pay day took under five seconds, and a
  screen opened in under two.

## The code

The code is in site/src.

- rules/ has the rules, with no vars or views. register.stet and its parts in register/ hold what the
  office has recorded. earnings.stet works out everyone's credits from that, portions.stet says what
  one sale has earned, and payroll.stet draws up the statements.
- An import goes through rules/sheet, matching, facts, merge, plan and importing, in that order, and
  rules/last_import keeps what undoes it.
- office.stet holds the open book, and screens/, forms/ and parts/ draw it. Each change that they ask
  for says what it's based on, and outdated.stet refuses it if another tab has changed that.
- shelf.stet opens and saves the office's own book, in the file that drawer.stet keeps.
- Tests are beside what they test. desk.tests has the small book, and page_steps.tests has the steps
  that page tests share. Spec functions, rules/plain.tests and the clerk in rules/by_hand.tests repeat
  the rules on purpose, so keep them apart from the code that they check.

The page uses Stet's look, data tables, dialogs, toasts, tabs, menus, tooltips, MultiSelect, avatars, icons
and file button. It leaves these parts:

- A statement's lines aren't a data_table, since they're a document to print whole, with a sentence
  under each.
- An import's ticks aren't data_table's own selection, since they're dropped one by one when a fresh
  preview offers a different correction. Corrections are single values, so they need no diff_view.
- Teams use neither tree_view nor sortable, since a membership has dates that a tree can't show or a
  drag give.
- storage.records would show a change before it's stored, and let the later of two saves win.
- undo loses its history with the page, and puts back a whole value. Undoing an import has to outlast
  the page and keep other changes, and paying must never be undone.
- There are no shortcuts, since there are six main screens and few commands.
