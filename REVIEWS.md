# Reviews

## 9 January 2027, at b3903c5

I drove the built site in Chromium. Each case starts from the small book on 1 March 2027, and
accounts.csv is the file in TICKET.md.

**Tried, and found right.** I imported 5,000 random sales for 40 agents who move and change leaders,
paid twelve months, corrected 1,791 sales by import and undid that. The 14 agents that I compared had
earned what a model of my own said, and had been paid what the payment lists said. No step took over
four seconds, even with a sale dated 2000. I also tried files that were cut short, doubled, not UTF-8
or badly quoted; odd text through a download and back; mistyped sums and dates; double clicks; damaged
backups; midnight in Nairobi; and a statement as it prints. I found no bug in undoing an import. A
full device and plain HTTP I left to the existing tests and README.md.

### Bugs

**1. Removing a mistaken move or appointment loses the real one for that day, and changes pay.**

- Input: in Teams, make Brian the leader of Lake from 1 January 2026, the day of Amina's appointment.
  Then remove "Brian to lead" under Appointments.
- Right: Amina leads Lake again, and February pays her 50. The question promises that "earnings are
  worked out again as if it had never been made".
- Seen: Lake is "led by nobody". February takes 460 back from Amina and pays her nothing. Her own
  appointment went when Brian's was saved, with no warning.
- Moves do the same. Import accounts.csv and move Brian to Rift from 1 February, so that February pays
  Chebet 600 and Amina 50. Move him to no team from 1 February, and remove that entry. He should be in
  Rift again, but he's in Lake, and February pays Chebet 440 and Amina 210. Both forms start at today,
  so two entries for one day are easily made.

**2. A form or question that was left open wipes out what another tab has saved since.**

- Input: import accounts.csv. In one tab, open Brian's **Move to another team**, and choose no team
  from 1 February. In another, move him to Rift from 1 February. Then save the first.
- Right: it's refused. README.md says "A form is refused if another tab has changed its record since it
  was opened."
- Seen: "Move recorded." The move to Rift is gone, and Chebet's February falls from 600 to 440.
- **Change leader** does the same: "Nobody" from 1 January 2027 replaced Brian, whom the other tab had
  just appointed from that day.
- So does **Undo cancellation**. Open that question for Kamau. In another tab, undo his cancellation of
  20 February and record one for 1 March. A yes in the first tab erases the new one, which it never
  asked about, and Brian goes from owing 401 to being owed 1,500.
- **Record installation** and **Record cancellation** are also accepted after another tab has corrected
  the sale, though I saw nothing lost that way.

**3. A good file is refused because of the heading of a column that should be ignored.**

- Input: import accounts.csv, and then this:

      Account,Cancelled on,Status (active; late; closed; repossessed)
      A-7,1/3/2027,closed

- Right: the sale is updated, and the last column is named as ignored, as it is if it's called Status.
  README.md says that other headings are ignored.
- Seen: "That file has no Account heading in its first row." It's the same with `|` in place of `;`.
  With five of the book's columns before it, that heading was accepted.

### For the owner to decide

I saw each of these. Most are named in README.md, and may be what you want.

- **An undo after pay day leaves debts.** Import accounts.csv, pay February and undo. Four agents are
  3,203 short in March between them. The question says that differences go on the next statements, but
  not whose or how much.
- **A second import ends the chance to undo the first,** even if it only adds one phone number, and its
  preview doesn't say so. Recording one installation ends it too.
- **A sale can still be imported twice.** Zawadi's 007 came in again as `7`. So did Njeri's unnumbered
  sale, with its date a day out, or once its kit was renamed in Setup and the file had the new name.
  Her row took Brian's February from 401 short to 1,500. The preview lists each as new, and doesn't
  point out the sale that's like it.
- **Restoring a backup keeps no copy of the book that it replaces.** It also goes ahead if another tab
  has changed the book since it asked: it said that this book had six sales, and replaced eight.
- **A wrong backup can't be taken back.** An empty book accepted one with an edited paid statement, and
  then refused the true one.
- **A clock that's ahead can close months for good.** With the date at 2 June, I paid March and April.
  Back on 1 March they stayed paid, no month was open, and the book's own backup was refused.
- **An open Record a sale keeps the terms that it showed.** Another tab raised the Lantern to 2,000, and
  the sale was then saved at 1,001.
- **Backdating the day that an agent joined leaves the first entry in force.** Add Esther to Lake today,
  then put her in Lake from 1 January, and move her to Rift from 1 February. She's back in Lake today.
