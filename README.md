# Proposal Ranking Panel

This page is for a committee that has many proposals and one afternoon. Each judge sorts the proposals
into tiers in private. The page compares them pair by pair, and builds a combined board that shows
where the judges disagree. The chair can move cards on it, with a reason, and the final list says which
winners depend on a single judge. A panel gives out either a number of awards or a budget.

The page has no server, and keeps the panel in the browser. It's written in Stet, whose pages are
experimental, and has been tried only in Chromium.

    stet run --watch    # serves the page
    stet test           # runs the tests, some of which need Chromium
    stet prove          # proves the claims
    stet release        # writes the site to site/dist

To use it, you need only the next two sections. The rules follow them, and then
[what's proved](#whats-proved) and [what's only tested](#whats-only-tested).

## Running a panel

A first visit opens a sample with thirty proposals and seven judges, whose amounts show once it's given
a budget. In this smaller example, three judges give two awards.

1. **List the proposals.** Choose **Start your own**, and set **Number of awards** to 2. Paste these
   lines under **New proposals**, and choose **Add 4 proposals**. Rows from a spreadsheet work too.

       Apiary | Town Trust
       Bakery | Mill Lane School
       Choir | St. Anne's Hall
       Dance | Youth Arts

2. **Collect the ballots.** Choose **Go to the ballots**, and add the judges Ana, Ben and Cy. Each in
   turn chooses **Rank here**, places the cards and chooses **Hand in**. A card can be dragged into one
   of five tiers, or dealt with a key from 1, the strongest, to 5. A judge who has an interest in a
   proposal skips it with S. Press these keys:

   | Judge | Apiary | Bakery | Choir | Dance |
   |-|-|-|-|-|
   | Ana | 1 | 2 | 3 | 4 |
   | Ben | 1 | 3 | 2 | 4 |
   | Cy | S | 1 | 2 | 3 |

3. **Look at the board.** Choose **Begin the discussion**. The heading says "Apiary beats every rival
   head to head", so Cy's skip didn't count against it. Apiary and Bakery are under Winners, and
   Bakery's 2–1 win over Choir is a close call. The **Pairs** tab has every such result in one picture.

4. **Read the final list.** The **Final list** tab counts again without each judge in turn.

   | Place | Proposal | Result | Finding |
   |-|-|-|-|
   | 1 | Apiary | Wins | Wins without any one judge |
   | 2 | Bakery | Wins | Depends on Ana and on Cy |
   | 3 | Choir | No award | Dead heat without Ana or Cy |
   | 4 | Dance | No award | |

5. **Move a card, if the committee wants to.** On the **Board**, click Choir, choose **Move…** and set
   the new place to 2. Dragging the card asks the same question. The page warns that Choir would win an
   award, and that Bakery would miss out. Give the reason "No other funding", and choose **Move it**.
   The final list now has Choir second, "By the chair's decision", with the note
   "Moved from 3: “No other funding” (decides)". The list can be printed, or downloaded as CSV.

A real panel may need more than this:

- To share out money, enter a **Budget** before pasting, and end each line with its amount, as in
  `Apiary | Town Trust | 6,000`.
- If one judge's reading isn't enough to rank a proposal, raise **Readers needed**.
- To let a judge rank on their own device, choose **Send a link**. They send back a code, which goes
  under **Ballot code**.
- The menu saves the whole panel to a file, and opens one.

## Limits

**Privacy rests on trust,** since there are no passwords. Anyone at the shared device can open a ballot,
and the saved file and the codes aren't encrypted or signed. The board shows tiers without names, but
the final list names the judges that a result depends on.

**Check a pasted list's titles and amounts,** since these can go wrong:

- Titles, or judges' names, that differ only in spacing or by a no-break space can count as different.
  A pasted row doesn't match a title that was edited to have a bar.
- A bar ends a title even among tabs, so a spreadsheet's `Youth | Art` is listed as Youth. A blank first
  cell is dropped, so the next cell becomes the title.
- A spreadsheet's cell that has a tab in it is split there, and at any line break, and keeps its quote
  marks. So is one with a bar, if the paste has no tabs.
- Two stray quote marks can be taken for a pair, so the lines `"Big Bake` and `Vinyl 12"` together are
  one proposal.

**Some results can surprise a committee:**

- With a budget, moving a card to last doesn't deny it an award, since it still wins if it fits.
  Denying it takes a cut-off above it too.
- A skip adds neither a win nor a loss to a card's record. So with one reader needed, a card that Ana
  ties for first and Ben skips can miss the award. One that a single judge put in Weakest, and compared
  with nothing, can get an award ahead of a card that lost.
- A card that was moved down, and is still ranked, can win once a higher number of readers unranks
  those above it. The page doesn't ask about that.
- "Beats every rival head to head" ignores a card that no judge ranked, even if the chair put it first.

**Some work can be lost:**

- A code replaces its judge's whole ballot, however few cards it has.
- Saving an open Edit undoes an amount that another tab saved meanwhile.
- A yes to withdrawing a move does nothing if another tab has withdrawn an earlier one.
- Two tabs that save within about five milliseconds can lose one of the changes, since a browser has
  no lock on this storage.
- A reload loses a half-typed judge's name, code, amount or reason.

**On paper,** twenty judges with long names are too wide for A4.

## Rules that always hold

The first three come from the brief, SPEC.md.

1. A skipped proposal never counts as ranked last, and cards in one tier are tied.
2. A proposal that beats every other head to head comes first in the computed ranking, whatever the
   readers needed.
3. The chair's moves never change anyone's ballot.
4. Apart from rule 2, a proposal with too few readers has no place, unless the chair gave it one while
   it had too few. A saved panel keeps its moves when it's opened, so one from before this rule is
   excepted.
5. With one reader needed, no proposal that has a reader is held back, so the need for readers changes
   no place, result or finding.
6. The number of readers needed never changes a ballot.
7. Money never changes a ballot or the computed ranking.
8. The awards never add up to more than the budget, on the board or in any recount. Each winner gets
   exactly its offer, or else what it asked.
9. The order in which proposals were entered changes no proposal's place, result or recount.
10. Reordering alone changes no recount.
11. A pasted row is added, sets its own proposal's amount, or stays in the box. It never changes
    another's.

## The rules in full

### Settings

These four are under Proposals, and can be changed at any time.

- The **number of awards** says how many cards win.
- A **budget** replaces the number of awards, and can be cleared again. Without one, the amounts, the
  cut-off and the offers are kept but do nothing, and no card, link or final list has an amount.
- A budget's **cut-off** is the lowest place worth funding, and can be left blank.
- **Readers needed** is a whole number from 1 up, and is 1 until it's changed. Any other entry leaves
  it as it was.

An **amount** is a whole number from 1 to 999,999,999, and so is a budget or an offer. It may have
thousands commas, a leading $, £ or €, and a final ".00". A proposal's amount can be edited until the
discussion, which can't have a budget while any is missing, even an unranked proposal's.

A budget that's refused, as no valid amount or because amounts are missing, leaves the old one in force.
However the field was left, a message quotes the entry and says why. It stays on any screen until it's
dismissed or another budget is entered, and it isn't printed.

### Pasting proposals

Each row is a proposal. A tab or a bar ends a cell, and blank cells are dropped. The first cell is the
title, and the others are its detail, except that with a budget the last is its amount.

Titles have to differ, ignoring capitals. Without a budget, a row stays in the box if its title is
already listed, or came earlier in the paste. With a budget, these rules decide:

- A row without a valid amount stays in the box. That includes one whose last cell is blank, so that a
  year or a phone number before it isn't taken for money.
- Two **details agree** if they're the same cell by cell, as far as the shorter goes, ignoring capitals.
  So an empty detail always agrees.
- A row whose title is already listed sets only that proposal's amount, if their details agree.
- A row that repeats a title which was accepted earlier in the same paste stays in the box, even if
  their details agree, since `Garden | 5000` and `Garden | 2000` may be two applicants. If they agree,
  its message says that adding it again replaces the amount.
- In either case, a row whose detail doesn't agree stays in the box, and is told that titles have to
  differ.

A **quote mark** is plain text, and affects no other row, unless a pair encloses one whole cell with no
tab in it. If the paste has no tabs, that's a cell between bars, with no bar in it. Spaces around the
pair don't count. Such a cell loses that pair, its line breaks become spaces, and a doubled mark in it
stands for one.

Rows that stay in the box are written with bars. If their marks would then pair up, those cells are
quoted, so that they read the same when they're added again.

### Ballots, links and files

- Only ballots that are handed in count, and no result shows until the discussion begins. A card that a
  judge never placed counts as skipped.
- Reopening the ballots withdraws all of the chair's moves and offers.
- A link holds the proposals as they were when it was made, with amounts if there was a budget then.
  After adding a proposal, send a new link, which keeps the judge's tiers if they open it in the same
  browser.
- Rewording a proposal keeps its marks, even those from a link with the old wording.
- The page asks before replacing a panel that has a proposal or a judge, other than the untouched
  sample. So one with only a name is replaced unasked.
- A proposal or a judge that's added to an older file is a new one, even if a later copy had the same
  name. A code from that later copy doesn't rank it, or count as that judge's.
- If another tab opens a different panel while a question is up, a yes to it changes nothing. If
  another tab's change means that a yes would leave out more judges, cards or moves than the question
  said, it's asked again.

### The computed ranking

One proposal **beats** another if more judges put it in a higher tier than in a lower one. In a
**circle**, each proposal beats the next, and the last beats the first. The winner of each pair is
ranked above the loser, unless that win is the narrowest in a circle, when it can be **set aside**. This
is the Split Cycle method. Where it leaves a choice, the better record of wins less losses goes first,
and proposals that are still level share a place.

A proposal's **readers** are the judges who put it in a tier, on a ballot that's counted. Its **rivals**
are all the other proposals that have a reader. To **beat every rival**, it needs at least one.

A proposal is ranked if it has the readers needed, or beats every rival. Any other is **unranked**, and
has no award unless the chair gives it a place. The rest are ranked as if it had never been entered, so
it's in no circle. The number needed can be more than there are judges.

### Moves and offers

The board is the computed ranking after the chair's **moves**, which are made in order. A move puts its
card at the chosen place, or last if the list is shorter. A card that shares a place leaves from
whichever of that place's positions is nearest to the chosen one, or the later of two that are equally
near. The cards that still share the place hold its other positions.

With a budget, the chair can open a card's details and **offer** it less than it asked. The offer stands
in for its amount, and replaces any earlier one.

Each move or offer needs a reason, and the chair first sees whose result would change. It's listed
beside the board, where it can be withdrawn. Offers stay listed if the budget is cleared.

If a higher number of readers would take a moved card out of the computed ranking, the page asks first,
naming each such card. A yes sets the number and withdraws all those cards' moves, and a no changes
nothing. All offers and other moves stay when the number changes, and apply to the new ranking. That
includes the moves of a card that already had too few readers.

### Who wins

A card's **result** is a win, a dead heat or no award. A **dead heat** gives nobody its award until the
chair settles it.

With a number of awards, a card wins if it and all that share its place are within that number of
positions from the top. If only some of them are, they're all in a dead heat.

With a budget, the count goes down the board by place number, as far as the cut-off. Cards that share a
place are taken together, even if the chair has put another between them.

- A card that asks for more than is left is **passed over**, and lower cards still get their turn. So if
  four cards ask for 6,000, 5,000, 3,000 and 1,000 of 10,000, all but the second win.
- The place's other cards win if they all fit together. Otherwise they're in a dead heat for what's
  left, and nothing lower wins or is passed over until that's settled.
- Being passed over is one way to get no award. So it's no change of result to go from that to below
  the cut-off, or to win a different sum.

### The board and Pairs

The board has these bands:

- **Winners** has the cards with an award. It shows even when it's empty, if any card has a place.
- **Still to settle** has those in a dead heat, and says how many awards are left for them, or how much
  money. It shows only while it has cards, and then Reserves shows too, even if it's empty.
- **Reserves** has the next cards. With a number of awards, it goes down to the place that's twice that
  number. With a budget, it has those whose place number is within the cut-off, or all if there's none.
- **The rest** has those below.
- **Unranked** has the unranked cards, until the chair places them.

Dropping a card in Winners, Reserves or The rest suggests a place for its move. With a number of awards,
that's the band's highest place that comes closest to the drop, so it has an award just if the band is
Winners. With a budget, it's the place that puts the card in that band and is nearest to the drop, or
the page says that none would. Of several that are as near, it takes the shortest move, and then the
highest. A drop in Still to settle asks nothing and moves nothing.

The board also points out where the judges agree and disagree:

- The **heading** names the first proposal in the computed ranking if others are ranked and it beats
  them all, or if it has too few readers and so is there for beating every rival. It says that it "beats
  every rival head to head". If there's a rival with too few readers that it doesn't beat, it says
  "beats every rival that has enough readers". With no such leader, it's "The combined board".
- A **close call** is a pair that's level or one vote apart. The board flags only those with an award
  at stake, and a card's details flag them all.
- Judges are **split** if over a quarter of those who ranked a card are on each side of the middle tier.
- A card that has some readers, but too few, says "Read by 1 of the 2 needed", even if it has a place.
  So do its details.

Level cards are listed in the order that they were entered. Two things follow that listing: which of two
is under Reserves if only one fits, and which of several equally short circles is drawn as an example.

With a number of awards, Pairs draws a line under the winners, unless there's a dead heat. With a
budget, it marks their rows instead.

### Recounts and the final list

Each counted judge has a **recount**, which leaves out their ballot. A winner **depends on a judge** if
it would miss out there, or fall into a dead heat.

- A recount shares out any budget afresh, with the same offers.
- Which proposals are ranked is settled once, from all the counted ballots. A recount brings none in,
  and unranks none for having too few readers. A card still has no rank in the recount that leaves out
  its only reader.
- A move **decides** if, with every ballot counted, some card's result differs just after it from just
  before. Taking a card out of a dead heat decides, whether it goes up or down. Any other move **only
  reorders**.
- A move's kind isn't saved. It follows from the moves on record, in order, and from the present awards,
  budget, cut-off and offers. So it can change when one of those does.
- A move that decides is made again in every recount. One that only reorders is left out of any recount
  in which it would change a result. The list doesn't say which were left out.

The final list says the same on the screen, on paper and in the CSV:

- The chair's note has each move's reason, followed by "(decides)" or "(only reorders)". A winner that's
  moved out and back in has two moves that decide.
- A finding begins **By the chair's decision** if the card's latest move that changed its own result
  gave it the one that it has now. So that isn't said of a card that gains an award as another is moved
  out. It's also said of a winner that wouldn't win without its offer, if the other offers stood. It
  takes the place of "Wins without any one judge", and any other finding follows it.
- A card's finding ends with any "Read by" words that it has. An unranked card with no readers has "No
  judge ranked it".
- With a budget, the list has Asked and Awarded, and each offer with its reason. In the CSV every amount
  is plain digits, an offer's too.

## What's proved

The proofs hold for any number of proposals, judges and moves. They're about the panel as it's stored,
and the results that are worked out from it. They don't cover reading what's typed or pasted, saving it,
or anything that's shown or printed.

**The rules that always hold** are proved this far:

| Rule | What's proved |
|-|-|
| 1 | Against every rival, a skipped proposal has just the votes that it would have without that judge. It can lose a pair only if some judge put both cards in tiers, and preferred the rival. Two cards are tied on a ballot just if they're in one tier. |
| 2 | All of it is proved, and the proposal shares first place with nobody. The same goes for a ranked one that beats all the other ranked ones. |
| 3 | No change to a panel during the discussion changes a ballot. Opening another panel in its place is outside this claim. |
| 4 | Such a proposal has no place, award or money unless the chair has moved it. No change to a panel takes a card out of the computed ranking and leaves it a move. |
| 5 | It's proved of the computed ranking, and of each recount's. The findings are only tested. |
| 6, 7, 8 | All of each is proved. A card that doesn't win gets no money. |
| 9 | The order in which level cards are listed changes no place, result or recount, whatever the moves. That the order of entry doesn't change the computed ranking is only tested. |
| 10 | If every move only reorders, each proposal on the final list has the same result in each recount as it would with no moves. |
| 11 | Setting an amount changes just the proposal that the row matches, and nothing else about it. What counts as a match, and that no row is lost, are only tested. |

**These are proved too:**

- While a ballot is open, placing a card stores the judge's choice and moves no other card. Handing it
  in and taking it back leave it as it is, and one from a code is stored just as it's given. None of
  these touches another judge's. A code is read only if it names this panel and one of its judges.
- Adding, rewording or removing a proposal or a judge leaves the others as they were.
- Each handed-in ballot counts once, from when the discussion begins, and no other does. Its five tiers
  are read in order, and it has one vote on each pair that it ranked.
- The ranking follows "The computed ranking", except that the choice by record, and which cards then
  share a place, are only tested. An award can turn on that step.
- Every circle that's listed is real, with its true scores, and has no card with too few readers. Every
  proposal that's in a circle of ranked ones is listed in one.
- The board's order follows "Moves and offers". The cards that were level with a moved one keep their
  order, and so do the rest. Each proposal is on the board once or among the unranked.
- A warning lists just the results that would change. Withdrawing a move, or making or withdrawing an
  offer, touches no other. Setting the readers needed withdraws just the moves that it should.
- An offer is always for less than was asked, and reopening the ballots withdraws them all. A discussion
  never has a budget while an amount is missing, and just the proposals that lack one are named.
- Each result and award follows "Who wins", on the board and in each recount. Each card is in the right
  band, and the heading is given the right leader.
- A place that's suggested for a drop has an award just if the drop was in Winners. With a budget, it
  puts the card in that band. One is suggested whenever any would do, except in Still to settle.
- The final list has the board's cards, order, results and sums, and then the unranked proposals.
- Which moves decide, and each recount's ballots, cards and moves, follow "Recounts and the final list".
  Without a budget, a move can change another card's result only if it changes its own card's too.
- A result is flagged just if some recount gives another. None depends on a judge who makes no
  difference to the computed ranking, whatever the moves.
- Working out the ranking, its circles, the board's order and the recounts always ends, and never
  panics, given enough memory.

**The page** removes a judge or a proposal, withdraws a single move or offer, or takes a ballot back
only after a yes to a question. The same goes for replacing a ballot that's handed in, or has a card
placed, and for setting a number of readers that withdraws moves. That rests on Stet's experimental
model of pages.

A panel from a file or from the browser's storage is **checked as it's read**, and refused if it breaks
a rule of its type, such as a move with no reason, or an offer of all that was asked.

## What's only tested

- **The computed ranking** is compared with a slow model, on up to thirty cards and fifteen judges with
  many skips. That covers the choice by record, shared places and the order of entry. Such ballots also
  check which wins are marked as set aside, and that each is shown as the narrowest of some circle.
- **Whole panels** of six cards and up to four judges are compared with the same panel entered in
  another order, with a budget and without. They're also compared with one that lacks the cards with too
  few readers, and with slow models of funds, recounts and "By the chair's decision".
- **All that's typed or pasted** is only tested. Which rows are added, set an amount or stay in the box
  is compared with a slow model. Tests also see that typed proposals are kept until they're added, and
  that a refused budget is reported however its field is left.
- **All that's shown** is only tested, as in the example above. That includes place numbers, close
  calls, splits, tier counts, which bands show, what's left to award, the nearest place for a drop, the
  findings and their names, the chair's notes, the CSV, and that no result shows before the discussion.
- **The controls** are tested to make the right calls, and to save and open the panel. That includes
  two judges at once in two tabs, what each question names, a yes after another tab's change, and the
  questions before reopening the ballots or replacing the panel.
- **Links and codes** are tested to bring back their ballot, to be refused if they're damaged, and to
  show amounts just if there's a budget. A link holds no marks. Two copies of a panel give random numbers
  to new proposals and judges, so a clash is very unlikely, and not impossible.
- **The layout** is tested on A4, with thirty proposals and up to twenty judges whose names are short.
  No flag on a card drops under its bars. On paper, a finding stands clear of its amount, and the
  headings are just above the rows.

## The code

site/src/rules has the rules, with no vars or views. It has the claims too, apart from a few in
views/report.stet and app.stet, and their lemmas are in its proofs folder.

- panel.stet and ballot.stet hold all that a committee has entered.
- rows.stet splits a paste into rows, and pasting.stet says what each one means.
- ranking.stet works out the computed ranking, from the pairs in tally.stet. readers.stet says which
  proposals are in it, and leader.stet whether one beats the rest.
- lineup.stet makes the chair's moves, and outcomes.stet says who wins, with budget.stet's help. The
  code calls a card's result its outcome.
- rulings.stet says which moves decide, and verdicts.stet makes the recounts.
- results.stet gathers what the board shows.

In site/src, session.stet keeps the panel, screens.stet knows what's showing, and views has the screens,
with their styles and tests beside them. The tests share pages.tests and rules/helpers.tests.

The page uses Stet's look, sortable, data_table, dialog, tabs, menus, toasts, tooltips, shortcuts,
uploads, avatar and icons. These parts might have fitted, and were left:

- **MultiSelect** could list the judges. But Backspace removes a chip, which would delete a ballot, and
  each judge needs a row for their progress and buttons.
- **data_table** could draw Pairs. But that's a picture whose rows and columns have to stay in the same
  order, and thirty of a table's narrowest columns wouldn't fit on a laptop.
- **extra/undo** could serve a ballot. But it brings back a whole value, which could erase what another
  tab had saved, so Undo here puts back one card.
