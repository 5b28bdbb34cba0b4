# Proposal Ranking Panel

A tier board for a committee that has many proposals and one afternoon. Each judge ranks in private.
The page combines the ballots pair by pair, shows where the judges disagree, and says which winners
depend on a single judge. It has no server, and keeps the panel in the browser.

It's written in Stet, whose pages are experimental, and has been tried only in Chromium.

    stet run --watch    # serves the page
    stet test           # runs the tests, some of which need Chromium
    stet prove          # proves the claims
    stet release        # writes the site to site/dist

## Using it

A first visit opens a sample with thirty proposals and seven judges. They have amounts, which show
once it's given a budget. Choose **Start your own**, and go through the tabs.

1. **Proposals.** Paste the list, and say how many awards there are, or give a budget. Say how many
   readers a proposal needs, if one isn't enough.
2. **Ballots.** Add the judges. Each drags the cards into five tiers, or deals them with the keys 1
   to 5, and skips any in which they have an interest. They can take turns on one device, or rank on
   their own from a link and send back a code. The chair then begins the discussion.
3. **Board.** This is the combined ranking, with its circles, close calls and splits. The chair drags
   a card to move it, sees who would gain or lose an award, and gives a reason.
4. **Pairs** has every head-to-head result in one picture. It draws a line under the winners, unless
   there's a dead heat for an award. With a budget it marks their rows instead.
5. **Final list** counts again without each judge in turn. It can be printed, or saved as CSV.

The menu saves the whole panel to a file, and opens one. It asks before replacing a panel that has a
proposal or a judge, other than the untouched sample. So one with only a name is replaced unasked.

- A link holds the proposals as they were when it was made. After adding one, send a new link, which
  keeps the judge's tiers if they open it in the same browser. Rewording a proposal keeps its marks,
  even those from a link with the old wording. A link has amounts if there was a budget at the time.
- A proposal or a judge that's added to an older file is a new one, even if a later copy had the same
  name. A code from that later copy doesn't rank it, or count as that judge's.
- Two tabs that save within about five milliseconds can lose one of the changes, since a browser has
  no lock on this storage.
- A reload loses a half-typed judge's name, code, amount or reason.

## Pasting proposals

Each row is a proposal. A tab or a bar ends a cell, the first cell is the title, and the others are its
detail. One rule for **quote marks** holds with a budget or without:

- A mark is plain text, and affects no other row, unless a pair encloses one whole cell with no tab in
  it. If the paste has no tabs, that's a cell between bars, with no bar in it. Spaces around the pair
  don't count.
- Such a cell loses that pair. Its line breaks become spaces, and a doubled mark in it stands for one.
- **The limit:** a spreadsheet's cell that has a tab in it is split there, and at any line break, and
  keeps its marks. So is one with a bar, if the paste has no tabs. And two stray marks that do fit the
  rule are taken for a pair, so the lines `"Big Bake` and `Vinyl 12"` together are one proposal.
- Rows that stay in the box are written with bars. If their marks would then pair up, those cells are
  quoted, so that they read the same when they're added again.

## How it counts

One proposal beats another if more judges put it in a higher tier than in a lower one. The winner of
each pair is ranked above the loser, unless that win is the narrowest in a circle. This is the Split
Cycle method. Where it leaves a choice, the better record of wins less losses goes first, and
proposals that are still level share a place.

The brief left these open:

- A **dead heat** for the last award gives it to nobody until the chair makes a move.
- A **close call** is a pair that's level or one vote apart. The board flags only those with an award
  at stake, and a card's details flag them all.
- Judges are **split** if over a quarter of those who ranked a card are on each side of the middle tier.
- A card that a judge never placed counts as skipped. One that no judge ranked has no place, unless
  the chair gives it one.
- A skip adds neither a win nor a loss to a card's record. So with one reader needed, a card that Ana
  ties for first and Ben skips can miss the award. One that a single judge put in Weakest, and
  compared with nothing, can get an award ahead of a card that lost.
- Only ballots that are handed in count. Reopening the ballots withdraws the chair's moves.
- A winner **depends on a judge** if it would miss out, or fall into a dead heat for an award, without
  that ballot.

**The order in which proposals were entered** changes no proposal's place, result or recount. It only
sets the order in which level cards are listed. When the chair moves a card out of a shared place, it
leaves from whichever of that place's positions is nearest to the chosen place, or the later of two
that are equally near. The cards that still share the place hold its other positions. That goes for
the board, the warning before a move and every recount, in a panel that's already saved too.

Two things follow that listing: which of two level cards is under Reserves if only one fits, and which
of several equally short circles is drawn as an example.

The board has these bands:

- **Winners** has the cards with an award, as the final list does.
- **Still to settle** has those in a dead heat for one, and says how many awards are left for them. It
  shows only while it has cards, and then Winners and Reserves show too, even if they're empty.
- **Reserves** has the other cards down to the place that's twice the number of awards, and
  **The rest** has those below.
- **Unranked** has those with too few readers, or none, until the chair places them. It never has one
  that beats every rival.
- A drop in Winners suggests a place with an award, and a drop in Reserves or The rest one without.
  It's the band's highest place that comes closest to where the card was dropped. A drop in Still to
  settle asks nothing and moves nothing.

The recounts treat the chair's moves like this:

- A move **only reorders** if, with every ballot counted, its card's result is the same just after it
  as just before. An unranked card has no award. Any other move **decides**, and that includes taking
  a card out of a dead heat for an award, upward or downward.
- A move's kind isn't saved. It follows from the moves on record, in order, and the present number of
  awards, so it can change when an earlier move is withdrawn.
- A move that decides is made again in every recount. One that only reorders is made again if it
  leaves its card's result the same there too, and otherwise that recount leaves it out.

The final list says what the chair did, on the screen, on paper and in the CSV:

- Each reason in the chair's note is followed by "(decides)" or "(only reorders)". A winner that's
  moved out and back in has two moves that decide. The list doesn't say which a recount left out.
- If a card's latest move that decides gave it the result that it has now, its finding begins **By the
  chair's decision**, in place of "Wins without any one judge". Any other finding follows it. Only the
  card's own moves count for this, so it isn't said of one that gains an award as another is moved out.

If another tab opens a different panel while a question is up, a yes to it changes nothing. If
another tab's change means that a yes would leave out more judges, cards or moves than the question
said, it's asked again.

Privacy rests on trust, since there are no passwords. Anyone at the shared device can open a ballot,
and the saved file and the codes aren't encrypted or signed. The board shows tiers without names, but
the final list names the judges that a result depends on.

## Asking for enough readers

**Readers needed** is a whole number from 1 up, and is 1 until it's changed, also in the sample and in
an older panel. It can be changed at any time, under Proposals. Any other entry leaves it as it was.

- A proposal's **readers** are the judges who put it in a tier, on a ballot that's counted.
- One with too few that **beats every rival** head to head is ranked as if it had enough, and so comes
  first. Its rivals are all the other proposals that a counted ballot ranks, however few readers they
  have, and there has to be at least one. The board's heading names it, even if no other is ranked.
- Any other with too few is under Unranked, with no place and no award, unless the chair gives it a
  place. The others are ranked as if it had never been entered, so it's in no circle.
- A card with too few, and its details, say "Read by 1 of the 2 needed", and its finding ends with
  those words, even if it has a place. One with no readers has none of this, and while it's unranked
  its finding is "No judge ranked it".
- Which proposals are ranked is settled once, from all the counted ballots. A recount brings none in,
  and sets none aside for having too few readers. A card still has no rank in the recount that leaves
  out its only reader.
- If a higher number would take a moved card out of the computed ranking, the page asks first, naming
  each such card. A yes sets the number and withdraws all those cards' moves. A no changes nothing.
- Other moves, and all offers, stay when the number changes, and apply to the new ranking. That
  includes the moves of a card that already had too few readers. So a card that was moved down, and
  is still ranked, can win once those above it are unranked.
- A saved panel keeps its moves when it's opened.
- If the leader doesn't beat a card that has too few readers, the board's heading says that it "beats
  every rival that has enough readers".
- The number can be more than there are judges, and then only one that beats every rival is ranked.

These always hold:

- A proposal that beats every other head to head comes first in the computed ranking, whatever the
  readers needed.
- Any other proposal with too few readers has no place, unless the chair gave it one while it had too
  few. Panels that were saved before this rule are excepted.
- With one reader needed, every place, result and finding is what it would be without this rule.
- The number of readers needed never changes a ballot.

## Sharing out a budget

A **budget** replaces the number of awards, and can have a **cut-off**, the lowest place worth funding.
Either can be changed or cleared at any time, under Proposals. Without a budget, the amounts, the
cut-off and the offers are kept but do nothing, and no card, link or final list has an amount.

A budget that's refused, as no valid amount or because amounts are missing, leaves the old one in force.
However the field was left, a message quotes the entry and says why. It stays, on any screen, until
it's dismissed or another budget is entered.

**Amounts** are whole numbers from 1 to 999,999,999, and so are budgets and offers. They may have
thousands commas, a leading $, £ or €, and a final ".00". They can be edited until the discussion.

- A pasted row's last cell is its amount. A title that's already listed gets only its amount set, and
  only if their **details agree**: cell by cell, as far as the shorter goes, ignoring capitals. So an
  empty detail always agrees. Otherwise the row stays in the box, and is told that titles have to differ.
- A row that repeats a title from the same paste stays in the box too, even if their details agree.
  Adding it again then replaces the amount. If they don't agree, it's told that titles have to differ.
- A row without a valid amount stays in the box. That includes one whose last cell is blank, so that a
  year or a phone number before it isn't taken for money.
- A discussion can't have a budget while an amount is missing, even an unranked proposal's.

**Who wins.** The count goes down the board by place number, as far as the cut-off. Cards that share a
place are taken together, even if the chair has put another between them.

- A card that asks for more than is left is **passed over**, and lower cards still get their turn.
- The place's other cards win if they all fit together. Otherwise they're in a dead heat for what's
  left, and nothing lower wins or is passed over until that's settled.
- A card's **result** is a win, a dead heat or no award. Being passed over is one way to get no award,
  so it's no change of result to go from that to below the cut-off, or to win a different sum.

**Offers.** From a card's details, the chair can offer it less than it asked, with a reason, after
seeing whose result would change. The offer stands in for its amount, and replaces any earlier one.
Offers are listed and withdrawn as moves are, also by reopening the ballots. They stay listed if the
budget is cleared.

These differ from "How it counts":

- Each recount shares out the budget afresh, with the same offers.
- A move **decides** if it changes any card's result, under the present budget, cut-off and offers. A
  recount leaves out one that only reorders if it would change any result there.
- **By the chair's decision** goes by the card's latest move that changed its own result. It's also
  said of a winner that wouldn't win without its offer, if the other offers stood.
- **Reserves** has the other cards whose place number is within the cut-off, or all of them if there's
  none, and **The rest** has those below. Winners shows even when nothing fits.
- A drop suggests the place that puts the card in that band and is nearest to where it was dropped, or
  says that none would. Of several that are as near, it takes the shortest move, and then the highest.
- The final list adds Asked and Awarded, and each offer with its reason. In the CSV every amount is
  plain digits, an offer's too.

These always hold:

- The awards never add up to more than the budget, on the board or in any recount. Each winner gets
  exactly its offer, or else what it asked.
- A pasted row is added, sets its own proposal's amount, or stays in the box. It never changes
  another's.
- Money never changes a ballot or the computed ranking.
- The order of entry changes no result, and reordering alone changes no recount.

## Limits

- Titles, or judges' names, that differ only in spacing or by a no-break space can count as different.
  A pasted row doesn't match a title that was edited to have a bar.
- A bar ends a title even among tabs, and a blank first cell is dropped, so the next becomes the title.
- Saving an open Edit undoes an amount that another tab saved meanwhile.
- A yes to withdrawing a move does nothing if another tab has withdrawn an earlier one.
- "Beats every rival head to head" ignores a card that no judge ranked, even if the chair put it first.
- With a budget, a card that's moved to last still wins if it fits. Denying it takes a cut-off too.
- Twenty judges with long names are too wide for A4.
- A code replaces its judge's whole ballot, however few cards it has.

## What's proved

These hold for any number of proposals, judges and moves. They're about the panel as it's stored, and
the results that are worked out from it. Reading what's typed or pasted, saving it, and all that's
shown or printed are only tested, so check a pasted list's titles and amounts.

The claims are in site/src/rules, apart from a few in views/report.stet and app.stet.

**The ballots**

- While a ballot is open, placing a card stores the judge's choice and moves no other card. Handing it
  in and taking it back leave it as it is, and one from a code is stored just as it's given. None of
  these touches another judge's. Adding, rewording or removing a proposal or a judge leaves the others
  as they were.
- Once the discussion begins, every ballot that was handed in counts once, and no other does. None
  counts before that.
- **The chair's moves never change a ballot.** Nor does any other change to a panel during the
  discussion. Opening another panel in its place is outside this claim.
- A ballot code is read only if it names this panel and one of its judges.

**The computed ranking**

- All five tiers are read in order, and a judge who ranked both cards of a pair has one vote on it.
- **A skip never counts as last in a pair.** Against every rival, a skipped proposal has just the
  votes, for and against, that it would have without that judge. It can lose a pair only if some judge
  put both cards in tiers, and preferred the rival.
- **Cards in one tier are tied** on that ballot, and no others are.
- Every proposal that has enough readers, or beats every rival, gets one place, and no other gets any.
- **A proposal that beats every rival comes first, whatever the readers needed,** and shares that place
  with nobody. So does a ranked one that beats all the other ranked ones.
- The winner of each pair is ranked above the loser, unless that win is the narrowest in a circle.
- Every circle that's listed is real, with its true scores, and every proposal that's in a circle of
  ranked ones is listed in one.

These rules often leave a choice of order. The better record of wins less losses then goes first, and
level cards share a place, whatever order they were entered in. That step is only tested, and an award
can turn on it. A skip can cost a card there, since it has fewer chances to win a pair.

**The board and the final list,** with a budget or without

- The board is the computed ranking with all of the chair's moves, in order. A move puts its card at
  the chosen place, or last if the list is shorter. It leaves a shared place as "How it counts" says.
  The cards that were level with it keep their order, and so do the rest. Each proposal is on the
  board once or among the unranked.
- **The order in which level cards are listed changes no card's place, result or recount,** whatever
  the moves.
- Each card on the board is in one band, as the rules above say. **It's under Winners just if it
  wins, and under Still to settle just if it's in a dead heat for an award.** The final list's lines
  have those same results.
- If a drop in Winners suggests a place, the card would win there. If a drop in Reserves or The rest
  does, it would have no award. Without a budget, such a drop always suggests one. A drop in Still to
  settle never does.
- A move counts as deciding just if it changes some card's result. Without a budget, it can change
  another card's result only if it changes its own card's too.
- Withdrawing a move takes just that one off the record.
- Without a budget, a card wins just if it and all that share its place are above the winners' line.
  If the line runs between them, they're all in a dead heat, and none of them wins.
- The warning before a move lists just the results that change.
- The final list has the board's cards, order and results, and then the unranked proposals.
- Each counted judge has a recount, which leaves out just their ballot and treats the moves as the rules
  above say. A result is flagged just if some recount gives another. The finding's words, including
  which judges it names and "By the chair's decision", are only tested.
- **Reordering alone changes no recount.** If every move only reorders, each proposal on the
  final list has the same result in each recount as it would with no moves.
- **No result depends on a judge who makes no difference** to the computed ranking, whatever the moves.
- Working out the ranking, its circles, the board's order and the recounts always ends, and never
  panics, given enough memory.

**The readers**

- **A proposal with too few readers has no place, no award and no money,** unless it beats every rival
  or the chair has moved it.
- No move puts it in the computed ranking, and it's in no circle that's listed.
- **No change to a panel takes a card out of the computed ranking and leaves it a move.** So a card
  that's out of it has only moves that were made while it was, or that came with an older panel.
- A recount ranks just the proposals that are in the computed ranking, and that still have a reader.
- **With one reader needed, the computed ranking is what it would be without this rule,** and so is
  each recount's. That the findings are too is only tested.
- **Setting the number changes no ballot or offer,** and withdraws just the moves of the cards that it
  takes out of the computed ranking. It can change who wins.

**The budget**

- Each card wins, is in a dead heat, is passed over or isn't reached just as "Who wins" says, on the
  board and in each recount. An offer stands in for its card's amount in both.
- **The awards never add up to more than the budget,** on the board or in any recount.
- **Each winner gets exactly its offer, or else what it asked,** and no other card gets anything. The
  final list's lines have those sums, and what each card asked.
- **Money never changes a ballot or the computed ranking.** Setting a budget, a cut-off, an amount or
  an offer leaves the judges as they were, and the ranking comes from just their ballots, which
  proposals there are and how many readers are needed.
- A discussion never has a budget while an amount is missing, and just the proposals that lack one are
  named. Setting an amount changes just the proposal that the row matches, and nothing else about it.
  What counts as a match is only tested.
- An offer is always for less than its card asked. Making or withdrawing one touches no other card's,
  and reopening the ballots withdraws them all. Its warning lists just the results that change.
- The place that's suggested for a drop puts the card in that band. If any place would do
  that, one is suggested, except in Still to settle. That it's the nearest is only tested.

**The page** removes a judge or a proposal, withdraws a single move or offer, or takes a ballot back
only after a yes to a question. The same goes for replacing a ballot that's handed in, or has a card
placed, and for setting a number of readers that withdraws moves. That rests on Stet's experimental
model of pages. That it acts on the right one is only tested, and so are the questions before reopening
the ballots and replacing the whole panel.

## What's only tested

- That each control makes the right call, that the panel is saved, and all that the page draws. This
  includes opening a file, two judges at once in two tabs, and a yes that comes after another tab has
  changed the panel.
- The choice by record, which proposals share a place, and that the order of entry doesn't change
  the computed ranking. These are compared with a slow model, on up to thirty cards and fifteen
  judges, with many skips.
- That a whole panel, entered again in another order, has the same places, results, recounts, warnings
  and close calls after any moves. This is tried on six cards and up to four judges, with a budget and
  without.
- Which of a circle's wins are marked as set aside, and that each is shown as the narrowest of some
  circle. These are tried on the same kind of ballots.
- Close calls, splits, the count in each of a card's tiers, which bands show, the number of awards
  left, and which of a band's places a drop suggests.
- The place numbers, the findings, the chair's notes and the CSV. That includes when a finding begins
  "By the chair's decision", which is compared with a slow model.
- That a code brings back the ballot that went into it, that a damaged one is refused, and that an
  invitation holds no marks.
- That two copies of a panel don't give one number to different proposals or judges. The numbers are
  random, so this is very unlikely, and not impossible.
- Reading amounts and pasted rows, and keeping typed proposals until they're added. Which rows are
  added, set an amount or stay in the box is compared with a slow model.
- Whether a winner needs its offer, the money left, and that a cleared budget leaves no trace in the
  final list. Whole funds of six cards are also compared with a slow model, recounts included.
- Reading the number of readers needed, which cards its question names, and where "Read by" is said.
  A panel with some cards that are unranked for too few readers is compared with one that has them
  struck off every ballot, and with one that never had them. This is tried on six cards and up to four
  judges, recounts included.
- That a refused budget is reported, whether the field is left by a key or for any other screen.
- That ballots and links show amounts just if there's a budget.
- That each screen fits the width of A4 paper, with thirty proposals and up to twenty judges whose
  names are short, with a budget or without. No flag on a card drops under its bars. On paper, a finding stands clear of its
  amount, and the headings are just above the rows.
- That no screen shows a result before the discussion.

A panel from a file or from the browser's storage is **checked as it's read**, and refused if it breaks
a rule of its type, such as a move with no reason, or an offer of all that was asked.

## The code

site/src/rules has the rules, with no vars or views, and their lemmas are in its proofs folder.
readers.stet says which proposals are ranked, money.stet reads amounts, and budget.stet shares them
out. session.stet keeps the panel, screens.stet knows what's showing, and site/src/views has the
screens, with their styles and tests beside them.

The page uses Stet's look, sortable, data_table, dialog, tabs, menus, toasts, tooltips, shortcuts,
uploads, avatar and icons. These parts might have fitted, and were left:

- **MultiSelect** for the judges. Backspace removes a chip, which would delete a ballot, and each
  judge needs a row for their progress and buttons.
- **data_table** for the heat map. That's a picture whose rows and columns have to stay in the same
  order, and thirty of a table's narrowest columns wouldn't fit on a laptop.
- **extra/undo** for a ballot. It brings back a whole value, which could erase what another tab had
  saved, so Undo here puts back one card.
