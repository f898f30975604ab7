# Field Agent Commission Book

A web page for the office of a solar supplier in Kenya. It records agents, teams and sales, and works
out who earns what as customers cancel and agents move. It has no server, and keeps the book in the
browser. It's written in Stet, whose pages are experimental.

    stet run --watch    # serves it at http://127.0.0.1:8080
    stet test           # checks the code and runs the tests, some of them in Chromium
    stet prove          # proves the claims
    stet release        # writes the site to site/dist

The page opens on a sample book. **Open my own book** starts an empty one.

1. In **Setup**, add your kits and bonus tiers. In **Teams**, add teams, agents and leaders.
2. In **Sales**, record each sale, and later its installation or its cancellation.
3. **Visits** lists the customers worth seeing before their milestone, and the money at stake.
4. In **Pay**, read last month's statements, mark them paid, and print them or download the payment
   list. The page sends no money. Then download a backup from **Setup**.

## Questions for the owner

The brief leaves these open, so they were decided here.

- **How much of a bonus can a return take back?** Say that five kits earn KSh 5,000, four earn
  nothing, and one comes back. Here the bonus is shared out among the five sales, so the return takes
  KSh 1,000. The brief could also be read as allowing the whole 5,000. The smaller sum keeps its rule
  under either reading, but an agent can then keep most of a tier that a returned kit helped to reach.
- **Who pays the leader?** The supplier does, on top of the sellers' commission. Leaders get the
  portion on their own sales too, and nobody gets it if the team had no leader.
- **How late can a return still reverse a sale?** Each kit has its own period, which lasts at least
  until its milestone.

## The rules

- A kit pays one sum at installation, and another once the customer has kept it for a set number of
  days. A sale keeps the terms that its kit had when it was recorded.
- A bonus goes by the kits installed in a month, where a 30% share is 0.3 of a kit. An agent gets the
  highest tier that they reach. A returned kit still counts, and its return is a separate reversal.
- A return within the kit's period reverses its commission and its leaders' portions. It also takes
  back its part of each seller's bonus, but never leaves them less than the other kits would earn.
- A leader has to be in their team, and stops leading it on moving away.
- Months are paid in order, once they're over. Anything that's recorded or corrected afterward is a
  line on the next statement. Removing a sale or changing its sellers is a correction and not a
  reversal, so it can cost a whole tier.
- If reversals come to more than a month's earnings, the pay is zero and the rest is carried forward.
- A customer is worth a visit if the last one found them at risk and a return would still be a
  reversal, or if their milestone is within 21 days and nobody has visited in 30. A statement lists
  those in whom its agent has money at stake, and a paid one keeps the list that it had on pay day.
- A backup is restored only if it has every statement that's already paid in this browser.

## What's proved

These hold for every input, in the files of site/src/rules.

- **Shared commissions add up to the exact shilling.** At each stage the sellers' credits come to the
  kit's commission, and each seller's cut is within a shilling of their exact share. A bonus's parts
  add up to the bonus. (money, commission, bonus)
- **A reversal never takes back more than the sale earned.** No credit's reversal is larger than the
  credit, whether it's commission, a leader's portion or part of a bonus. Taking one sale back from a
  bonus touches no other sale's part, and leaves the agent at least what the remaining kits would
  earn alone. Gathering each month's sales, ordering their returns, and the exact sum taken from a
  bonus are only tested. (credit, bonus, earnings)
- **Leaders are credited by the sale date.** A leader's portion goes to whoever led the seller's team
  on that day, and to nobody else. That's the team's latest appointee, who must be in the team that
  day, and who keeps it for as long as they stay. No move or appointment changes who led on an
  earlier day. That a leader who leaves and comes back doesn't lead again is only tested.
  (commission, roster, history)
- **Paid statements never change.** No method of the book, including restoring a backup, changes or
  removes one, and no month is paid twice. That the page saves only such books, and draws a paid
  statement from its saved words alone, is only tested. (book)
- **Nothing is lost between statements.** An agent's earlier pay, their next pay and what's carried
  forward add up to their credits, less reversals, through that month. Pay is never negative. Picking
  out that agent's credits and earlier statements is only tested. (ledger, statement)

## What's only tested

- Generated histories of sales, returns, moves, corrections and pay days check that a return costs
  nobody more than its sale earned them, that leaders match a day-by-day diary, that every agent ends
  up with what they earned, and that the sum at stake in a visit is what a return would cost.
- Examples check the days on which milestones and reversal periods fall, the words on statements, the
  advice on visits, and what the forms refuse.
- Page tests read back the figures, lists and charts of a small book that was worked out by hand. They
  also try mistakes, two tabs at once, backups, a phone's screen and random clicks.

## Limits

- Clearing the browser's data erases the book, and nothing stops someone from editing it or a backup
  by hand. If two tabs save at the very same moment, the later save wins.
- Every change saves the whole book. With 5,000 sales and 40 agents, that took about a third of a
  second in Chromium on the machine that it was written on.
- Each screen has its own address, so a host has to serve the page for every path.

## The code

site/src/rules has the rules, with no vars or views. office.stet holds the open book, and screens/,
forms/ and parts/ draw it. Tests are beside what they test.

It uses Stet's look, data tables, dialogs, toasts, tabs, menus, tooltips, MultiSelect, avatars, icons
and file button. It leaves these parts:

- data_table for a statement's lines, which are a document to print whole, with a sentence under each.
- tree_view and sortable for teams, since a membership has dates that a tree can't show or a drag give.
- undo, since each record is corrected where it's shown, and paying must never be undone.
- shortcuts, since there are six screens and few commands.
