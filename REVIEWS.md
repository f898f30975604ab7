# Reviews

Each says what was so at its own commit. Bugs 1, 2, 4 and 5 have been fixed since, and bug 3 is open.
Of the owner's points, an account that Excel has changed and a restore after another tab's change are
now refused.

## 9 January 2027, at b3903c5

I drove the built site in Chromium. Each case starts from the small book on 1 March 2027, and
accounts.csv is the file in TICKET.md.

**Tried, and found right.** I imported 5,000 random sales for 40 agents who move and change leaders,
paid twelve months, corrected 1,791 sales by import and undid that. The 14 agents that I compared had
earned what a model of my own said, and had been paid what the payment lists said. No step took over
four seconds, even with a sale dated 2000. I also tried files that were cut short, doubled, not UTF-8
or badly quoted; odd text through a download and back; mistyped sums and dates; double clicks; damaged
backups; midnight in Nairobi; and a statement as it prints. I found no bug in undoing an import. A
full device and plain HTTP I left to the existing tests and README.md.

### Bugs

**1. Removing a mistaken move or appointment loses the real one for that day, and changes pay.**

- Input: in Teams, make Brian the leader of Lake from 1 January 2026, the day of Amina's appointment.
  Then remove "Brian to lead" under Appointments.
- Right: Amina leads Lake again, and February pays her 50. The question promises that "earnings are
  worked out again as if it had never been made".
- Seen: Lake is "led by nobody". February takes 460 back from Amina and pays her nothing. Her own
  appointment went when Brian's was saved, with no warning.
- Moves do the same. Import accounts.csv and move Brian to Rift from 1 February, so that February pays
  Chebet 600 and Amina 50. Move him to no team from 1 February, and remove that entry. He should be in
  Rift again, but he's in Lake, and February pays Chebet 440 and Amina 210. Both forms start at today,
  so two entries for one day are easily made.

**2. A form or question that was left open wipes out what another tab has saved since.**

- Input: import accounts.csv. In one tab, open Brian's **Move to another team**, and choose no team
  from 1 February. In another, move him to Rift from 1 February. Then save the first.
- Right: it's refused. README.md says "A form is refused if another tab has changed its record since it
  was opened."
- Seen: "Move recorded." The move to Rift is gone, and Chebet's February falls from 600 to 440.
- **Change leader** does the same: "Nobody" from 1 January 2027 replaced Brian, whom the other tab had
  just appointed from that day.
- So does **Undo cancellation**. Open that question for Kamau. In another tab, undo his cancellation of
  20 February and record one for 1 March. A yes in the first tab erases the new one, which it never
  asked about, and Brian goes from owing 401 to being owed 1,500.
- **Record installation** and **Record cancellation** are also accepted after another tab has corrected
  the sale, though I saw nothing lost that way.

**3. A good file is refused because of the heading of a column that should be ignored.**

- Input: import accounts.csv, and then this:

      Account,Cancelled on,Status (active; late; closed; repossessed)
      A-7,1/3/2027,closed

- Right: the sale is updated, and the last column is named as ignored, as it is if it's called Status.
  README.md says that other headings are ignored.
- Seen: "That file has no Account heading in its first row." It's the same with `|` in place of `;`.
  With five of the book's columns before it, that heading was accepted.

### For the owner to decide

I saw each of these. Most are named in README.md, and may be what you want.

- **An undo after pay day leaves debts.** Import accounts.csv, pay February and undo. Four agents are
  3,203 short in March between them. The question says that differences go on the next statements, but
  not whose or how much.
- **A second import ends the chance to undo the first,** even if it only adds one phone number, and its
  preview doesn't say so. Recording one installation ends it too.
- **A sale can still be imported twice.** Zawadi's 007 came in again as `7`. So did Njeri's unnumbered
  sale, with its date a day out, or once its kit was renamed in Setup and the file had the new name.
  Her row took Brian's February from 401 short to 1,500. The preview lists each as new, and doesn't
  point out the sale that's like it.
- **Restoring a backup keeps no copy of the book that it replaces.** It also goes ahead if another tab
  has changed the book since it asked: it said that this book had six sales, and replaced eight.
- **A wrong backup can't be taken back.** An empty book accepted one with an edited paid statement, and
  then refused the true one.
- **A clock that's ahead can close months for good.** With the date at 2 June, I paid March and April.
  Back on 1 March they stayed paid, no month was open, and the book's own backup was refused.
- **An open Record a sale keeps the terms that it showed.** Another tab raised the Lantern to 2,000, and
  the sale was then saved at 1,001.
- **Backdating the day that an agent joined leaves the first entry in force.** Add Esther to Lake today,
  then put her in Lake from 1 January, and move her to Rift from 1 February. She's back in Lake today.

## 9 January 2027, a second look, at 3b06a1d

I drove the built site in Chromium with real keys and clicks, and looked where the review above
didn't. The code is the same, so its bugs stand, and these are numbered after them. Cases start as they
do above, unless they say otherwise.

**Tried, and found right.** A full device, plain HTTP in one tab, and killing the browser just after
paying. Closing a form during its save, Back with a form open, a frozen tab, and odd addresses. A kit
and a tier at their largest sums, through two pay days and a restore. Six browser languages, phones
that start with +254 in the payment list, files with old Mac line endings, and printing in dark mode.
With 15,000 sales and 100 agents, each of three years' pay days that I timed took under five seconds,
and screens then opened in under two.

### Bugs

**4. A seller whose name is typed but not picked is dropped, and the other gets all the commission.**

- Input: in **Record a sale**, enter Zawadi, sold and installed on 10 February. Under Sold by, pick
  David. Then type `Chebet` in full, and leave the field by Tab. Save.
- Right: the sale is shared, so that February pays David 501 and Chebet 550, as it does if Enter is
  pressed after her name. Or else the form says that she hasn't been added. It still shows both names
  under Sold by when it's saved.
- Seen: it's saved as David's alone, with no warning. February pays him 1,001 and her nothing. It's the
  same if the field is left by a click.

**5. An impossible installation date is blanked by a click on Sold by, and saving erases the real one.**

- Input: **Correct** Njeri's sale, which was installed on 5 January. Type 29 February 2027 under
  Installed on. Click in Sold by, then in Phone, and save.
- Right: it's refused until the date is mended, as it is without the click on Sold by. Nobody asked for
  the installation to be taken away.
- Seen: the date goes blank behind the list of agents, with no message, and the save is accepted. Njeri
  is "To install", and her paid commission is taken back. Brian is 1,402 short in February and not 401,
  and Amina is 50 short in place of being paid 50.
- Adding a second seller does the same, and a new sale is saved as not installed. A year typed as `27`
  is blanked and saved too, though then a notice quotes it.

**More of bug 2.** Ask to remove Brian's move to "no team" from 1 February. In another tab, move him to
Rift from that day. A yes in the first removes the move to Rift, which it never asked about. **Remove
this sale** also goes ahead after another tab has recorded the sale's installation.

### For the owner to decide

I saw each of these, and none is in the list above.

- **Following README.md's steps in a new book underpays past sales.** Tiers can't start before this
  month until there's an earlier installation, and memberships and leaders start today unless that's
  changed. I set up a 3-kit tier and a team, and imported three February sales. They earned no bonus and
  no leader's portion, with no warning. Once February was paid, it could never be given tiers.
- **Equal thirds aren't equal.** They're 34%, 33% and 33%, and the first name always gets the 34. With
  nine kits sold by `Chebet; David; Amina`, Chebet got 3,060 and the 900 bonus. The others got 2,979 and
  2,970, and missed the 3-kit tier.
- **An import brings back a cancellation that was undone, with no tick.** Import Njeri's cancellation,
  undo it on her page, and preview the file again. It's under Updated, and would take Brian from 401
  short to 1,402. A removed sale is remembered and skipped, but an undone cancellation isn't.
- **A paid month's payment list keeps a wrong phone.** I paid February, corrected Amina's M-Pesa number
  and downloaded the list, which had the old one. README.md has the list downloaded after paying.
- **The sample's payment list looks real.** It's named like your own, as in pay-2027-01.csv, and has
  plausible phones and nothing to say that it's made up.
- **Changing a later month's tiers starts from this month's.** I set two tiers for April, reopened the
  form and chose April. It showed March's one tier, and saving replaced April's without asking.
- **A March return can lower February's pay.** Give Brian four standing January kits. Record one return
  for 1 March, and then one for 20 February. February takes the 900 bonus and says that the count went
  "from 3 kits to 2", though three still stood at its end. His total over both months is right.
- **An appointment that can't take effect still ousts the leader.** Appoint Brian to lead Lake from
  1 April, and then move him to Rift from 15 March. From April nobody leads Lake, with no warning.
- **A heading with a line break or two spaces in it is ignored.** With `Installed on` wrapped in its
  cell, accounts.csv adds no installations. The preview says "Ignored columns: Installed on.", which
  looks just like the right heading.
