# Reviews

## 2027-01-08, of 29963bc

There are four bugs, two of them small. I found none in the counting.

### What I tried

All of it was on the built site, in Chromium.

- 300 random panels of up to thirty cards and seven judges, with skips, readers needed, budgets,
  cut-offs, offers and moves, entered in shuffled order. The CSV, Winners and Still to settle all
  matched a separate model of the rules in README.md.
- Odd entries for the readers, the awards and the cut-off, up to twenty digits. Pasted rows with
  quotes, bars, headings and other currencies. Formulas as titles, reasons and judges' names.
- Undo, a double Enter, a canceled drag, two tabs and full storage. Links and codes that were cut,
  repeated or stale. Files that were cut, doubled or older. Replacing a panel and getting it back.
- Up to 300 proposals and fifteen judges. The slowest screen was Pairs, at 9 s. The final list printed
  to PDF with every row.

### Bugs

In the pasted rows, → stands for a tab.

**1. Ditto marks in pasted rows lose a proposal, and give its amount to another.** Set a budget of
10,000, paste these rows under New proposals, and add them:

    Apiary→Town Trust→6000
    Bakery→"→5000
    Choir→"→3000
    Dance→Di→1000

- Right: four proposals, with Bakery at 5,000 and Choir at 3,000, or the doubtful rows left in the
  box. README.md says that a row's last cell is its amount, and the same rows work with bars for tabs.
- Seen: three proposals. Choir is gone, and Bakery asks for **3,000**, with the detail "5000 Choir".
  The box is emptied, and the only sign is that the button said "Add 3 proposals".

Choir is lost without a budget too. So are typed lines: `"Big Bake | Ben`, `Choir | Cy` and `Vinyl 12"`
become one proposal.

**2. One unpaired quote splits a different row in two.** With the same budget, paste these. Apiary's
detail is one cell with a line break, quoted as a spreadsheet copies it.

    Apiary→"Bees
    and honey"→6000
    Bakery→"→5000
    Choir→Cy→300

- Right: Apiary at 6,000, Bakery and Choir. That's what is added if Bakery's detail is `Ben`.
- Seen: a proposal called `and honey"` is added at 6,000, and `Apiary | "Bees` is left in the box for
  its amount. Without a budget, both halves are added as proposals, with no warning.

**3. A refused budget goes unreported if the chair clicks straight on to another screen.** In the
sample, set a budget of 50,000. Then type `40 000` over it, and click Final list without pressing Enter.

- Right: the chair is told that it was refused, as they are for a cut-off of 0 that's left in that way.
- Seen: no message, there or back under Proposals. The list says "49,350 of 50,000 awarded".

A valid budget that's refused during the discussion, because amounts are missing, is dropped as quietly.

**4. Editing a proposal undoes an amount that another tab has saved.** With a budget, and Bakery at
500, open Edit for Bakery. In a second tab, add `Bakery | 700`. Back in the first, change only the
detail, and save.

- Right: Bakery stays at 700, or the page asks. README.md allows a lost change only for two saves
  within about five milliseconds.
- Seen: Bakery is back at 500, as the open dialog still showed, and neither tab says so.

### For the owner to decide

README.md allows each of these, and I saw each one happen.

1. **Raising the readers needed can give an award to a card that the chair moved down to deny it one.**
   There are two awards. Ana ranks Apiary, Choir, Bakery and Dance. Ben ranks Apiary, Bakery and Dance,
   and Cy only Apiary. The chair moves Choir to 4, for "Should not win". Change the number to 3, and
   Choir, with one reader, wins without a warning. It's "By the chair's decision", with that reason,
   while Bakery, with two, is unranked. In the ticket's case 7, moving Choir to last with one reader
   needed likewise keeps its 3,000 when two are. Should a move that was made while a card had enough
   readers count as the chair giving it a place?
2. **A card that all its readers put in Weakest can win.** There are two awards, and two readers are
   needed. Ana and Ben put Apiary in Strongest and Bakery in Strong, and skip Choir. Cy and Di put Choir
   in Weakest, and rank nothing else. Choir "Wins without any one judge", and Bakery misses out.
3. **A skip can cost an award.** There's one. Ana ties Apiary and Bakery, above Choir. Ben skips Apiary,
   and puts Bakery above Dance. Bakery wins outright, though no judge preferred it to Apiary.
4. **A card that wins only because the chair moved another isn't marked.** Both judges rank Apiary,
   Bakery, Choir and Dance, for two awards. Move Bakery to 4, and Choir "Wins without any one judge".
5. **Rewording keeps the marks, whatever the new words.** Rename Apiary to Zoo after sending a link, and
   the judge's tier for Apiary counts for Zoo.
6. **Ballots rest on trust.** "Rank here" shows anyone's unfinished ballot without a question. A code
   that's altered to name another judge is taken as theirs.
7. **Two tabs that save at the same instant lose a change.** Fifteen such pairs of new judges left
   fifteen of the thirty.
