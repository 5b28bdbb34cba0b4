# Reviews

## 2027-01-08, of 29963bc

There are four bugs, two of them small. I found none in the counting.

### What I tried

All of it was on the built site, in Chromium.

- 300 random panels of up to thirty cards and seven judges, with skips, readers needed, budgets,
  cut-offs, offers and moves, entered in shuffled order. The CSV, Winners and Still to settle all
  matched a separate model of the rules in README.md.
- Odd entries for the readers, the awards and the cut-off, up to twenty digits. Pasted rows with
  quotes, bars, headings and other currencies. Formulas as titles, reasons and judges' names.
- Undo, a double Enter, a canceled drag, two tabs and full storage. Links and codes that were cut,
  repeated or stale. Files that were cut, doubled or older. Replacing a panel and getting it back.
- Up to 300 proposals and fifteen judges. The slowest screen was Pairs, at 9 s. The final list printed
  to PDF with every row.

### Bugs

In the pasted rows, → stands for a tab.

**1. Ditto marks in pasted rows lose a proposal, and give its amount to another.** Set a budget of
10,000, paste these rows under New proposals, and add them:

    Apiary→Town Trust→6000
    Bakery→"→5000
    Choir→"→3000
    Dance→Di→1000

- Right: four proposals, with Bakery at 5,000 and Choir at 3,000, or the doubtful rows left in the
  box. README.md says that a row's last cell is its amount, and the same rows work with bars for tabs.
- Seen: three proposals. Choir is gone, and Bakery asks for **3,000**, with the detail "5000 Choir".
  The box is emptied, and the only sign is that the button said "Add 3 proposals".

Choir is lost without a budget too. So are typed lines: `"Big Bake | Ben`, `Choir | Cy` and `Vinyl 12"`
become one proposal.

**2. One unpaired quote splits a different row in two.** With the same budget, paste these. Apiary's
detail is one cell with a line break, quoted as a spreadsheet copies it.

    Apiary→"Bees
    and honey"→6000
    Bakery→"→5000
    Choir→Cy→300

- Right: Apiary at 6,000, Bakery and Choir. That's what is added if Bakery's detail is `Ben`.
- Seen: a proposal called `and honey"` is added at 6,000, and `Apiary | "Bees` is left in the box for
  its amount. Without a budget, both halves are added as proposals, with no warning.

**3. A refused budget goes unreported if the chair clicks straight on to another screen.** In the
sample, set a budget of 50,000. Then type `40 000` over it, and click Final list without pressing Enter.

- Right: the chair is told that it was refused, as they are for a cut-off of 0 that's left in that way.
- Seen: no message, there or back under Proposals. The list says "49,350 of 50,000 awarded".

A valid budget that's refused during the discussion, because amounts are missing, is dropped as quietly.

**4. Editing a proposal undoes an amount that another tab has saved.** With a budget, and Bakery at
500, open Edit for Bakery. In a second tab, add `Bakery | 700`. Back in the first, change only the
detail, and save.

- Right: Bakery stays at 700, or the page asks. README.md allows a lost change only for two saves
  within about five milliseconds.
- Seen: Bakery is back at 500, as the open dialog still showed, and neither tab says so.

### For the owner to decide

README.md allows each of these, and I saw each one happen.

1. **Raising the readers needed can give an award to a card that the chair moved down to deny it one.**
   There are two awards. Ana ranks Apiary, Choir, Bakery and Dance. Ben ranks Apiary, Bakery and Dance,
   and Cy only Apiary. The chair moves Choir to 4, for "Should not win". Change the number to 3, and
   Choir, with one reader, wins without a warning. It's "By the chair's decision", with that reason,
   while Bakery, with two, is unranked. In the ticket's case 7, moving Choir to last with one reader
   needed likewise keeps its 3,000 when two are. Should a move that was made while a card had enough
   readers count as the chair giving it a place?
2. **A card that all its readers put in Weakest can win.** There are two awards, and two readers are
   needed. Ana and Ben put Apiary in Strongest and Bakery in Strong, and skip Choir. Cy and Di put Choir
   in Weakest, and rank nothing else. Choir "Wins without any one judge", and Bakery misses out.
3. **A skip can cost an award.** There's one. Ana ties Apiary and Bakery, above Choir. Ben skips Apiary,
   and puts Bakery above Dance. Bakery wins outright, though no judge preferred it to Apiary.
4. **A card that wins only because the chair moved another isn't marked.** Both judges rank Apiary,
   Bakery, Choir and Dance, for two awards. Move Bakery to 4, and Choir "Wins without any one judge".
5. **Rewording keeps the marks, whatever the new words.** Rename Apiary to Zoo after sending a link, and
   the judge's tier for Apiary counts for Zoo.
6. **Ballots rest on trust.** "Rank here" shows anyone's unfinished ballot without a question. A code
   that's altered to name another judge is taken as theirs.
7. **Two tabs that save at the same instant lose a change.** Fifteen such pairs of new judges left
   fifteen of the thirty.

## 2027-01-08, a second look, of 9128b28

There are four more bugs, all small. None is in the counting. The code is as it was for the review
above, and I didn't try its bugs again.

### What I tried

All of it was on the built site, in Chromium, and where the first review didn't look.

- 200 random panels, against a separate model of Pairs, the leader's head-to-head table, the close
  calls, the Circle and Split flags and the board's heading. Only bug 3 came of it.
- Drops on the board, with a dead heat and with a budget. A ballot by touch, by keyboard dragging, with
  held keys and with double clicks and taps.
- Links and codes from a subfolder and from plain http. Killing the browser in mid-ballot, a frozen
  tab, the Back button, and storage that can't be read.
- Titles that look alike, blank cells, and odd characters across a reload.
- PDFs of Board, Pairs and Final list. The last was also printed from dark mode, from a phone's width
  and with long names.
- 100 proposals with long details, fifteen judges, sixty moves and a budget. No screen took 2 s.

### Bugs

In the pasted rows, → stands for a tab.

**1. Pasting an amount for a listed title can add the proposal a second time.** Use Edit to call a
proposal `Bike  Bus`, with two spaces. Set a budget, and add that same text as `Bike  Bus→700`.

- Right: one proposal, at 700. README.md says that "a title that's already listed gets only its amount
  set".
- Seen: two proposals that both show as "Bike Bus", one with no amount and one at 700, and no message.

A title that's edited to `Youth | Art` likewise gains a twin, called `Youth`. No Edit is needed if one
copy has a no-break space, as text from a web page can. I added `Bike Bus→500`, and then `Bike Bus→700`
with such a space. Both went on the ballot, and both won, for 1,200 in all.

**2. A yes to withdrawing a move does nothing if another tab has withdrawn an earlier one.** There are
two awards, and Ana ranks Apiary, Bakery, Choir and Dance. Move Dance to 3, and then Choir to 1. Click
Withdraw on Choir's move. While the question is up, withdraw Dance's in a second tab. Then click
"Withdraw it" in the first.

- Right: Choir's move goes, since it's still on record and the question still names it. Or the chair
  is told that nothing changed, as they are when another tab opens a different panel.
- Seen: the question closes with no message. The move stays, and Choir keeps Bakery's award.

**3. The board's heading says that the leader beats a card that it was never compared with.** Two
readers are needed. Ana and Ben rank Apiary above Bakery, and nobody places Eels. Move Eels to 1.

- Right: "Apiary beats every rival that has enough readers", which README.md gives for a leader that
  doesn't beat a card with too few.
- Seen: "Apiary beats every rival head to head", over a board that has Eels first and Apiary second.

**4. With twenty judges who have long names, the final list doesn't fit A4.** Take the sample's thirty
proposals, and twenty judges with names of 20 to 26 characters, such as Christopher Richardson and
Maria Fernanda Rodriguez. Print the final list.

- Right: it fits, as README.md says for up to twenty judges, and each column's name can be made out.
- Seen: the page is 775 px wide with a budget and 791 without, where 718 fit. In the PDF, with a
  budget, the table runs out of its box. Each name takes two lines, with no gap before the next, so
  it's hard to tell whose column is whose. Nothing is cut off, and fifteen such judges fit.

### For the owner to decide

README.md allows each of these or is silent on it, and I saw each one happen.

1. **A second applicant with the same title overwrites the first one's amount.** With a budget, add
   `Garden→North Ward→5000`, and later `Garden→South Ward→2000`. The button says "Add 1 proposal", and
   the box empties with no message. South Ward isn't listed, and North Ward now asks for 2,000. A bar
   in a spreadsheet's cell ends the title, so `Youth | Art` and `Youth | Sport` collide in this way
   too. Should a row whose detail differs be held back?
2. **A link for a late proposal can wipe the rest of a ballot.** Ana hands in four cards on the shared
   device. The chair adds Eels, and sends her a link, which starts blank. She places only Eels, and
   hands in anyway. The chair is asked "Replace the ballot that Ana has handed in?", which doesn't say
   that the code has one card of five. After a yes, her four tiers are gone.
3. **With a budget, moving a card to last may not deny it an award.** The budget is 10,000, with no
   cut-off. Both judges rank Apiary (6,000), Bakery (3,000) and Choir (5,000). With Bakery moved to 3 for
   "Ineligible", it still gets 3,000, and is printed under Winners with that reason. A cut-off of 2
   is needed as well.
4. **More money can mean fewer winners, with no warning.** Raise the sample's budget from 50,000 to
   53,000. Step-Free Shopfronts comes in, and five winners lose their awards. A move or an offer would
   have named them first.
5. **A card that the chair makes first reserve can pass one that was in a dead heat for an award.**
   There are two awards. Ana ranks Apiary, then Bakery level with Choir, then Dance, Eels and Figs. Drag
   Figs to the front of Reserves, and take the suggested place, 3. Then move Bakery to 2. Figs is now
   first reserve, ahead of Choir, though the chair had dropped it in the band below Choir.
6. **A row with a blank title is added under its next cell.** Among full rows, `→Ben→5000` becomes a
   proposal called Ben, with no message.
7. **Two judges can have names that look the same.** `Ana Lee` is accepted again with two spaces, and
   gets a second ballot.
8. **A circle can show a wider win as set aside than one that it keeps,** under the words "The narrowest
   win gives way". One random panel showed 3–2 kept, and 3–2 and 4–2 set aside. The wider win is the
   narrowest of another circle, but the picture doesn't say so.
