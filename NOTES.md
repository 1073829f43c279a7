# Notes

## Open questions
None.

## Rules that must always hold
1. A shared cost's portions add up exactly to the original bill.
2. Savings on a fixed-price line never change the client's price.
3. A reimbursable line never bills more than was spent, or beyond its approved limit.
4. A job can't close while a cash advance is unaccounted for, and its figures don't move while it's closed.
5. A client is billed only for what that client approved.
6. No bill is counted twice, whichever build saved it.
7. A client never sees another client's work, what a fixed-price line cost, or what the agency absorbs.
8. Spellings that count as the same never count a bill twice or split a line, by any route.
9. A client is never shown a misspelling that the comparison made.
10. Voiding an order's invoice, part or final, and entering it again as it was leaves every job's figures as they were.
11. Every match that changes a category is on record exactly once, and that record is never changed or deleted.
12. A paper counts whole and once, or not at all, and its lines' portions add up exactly to its total.
13. What an order's jobs have committed on it adds up exactly to what remains of it.
14. For each job, an order's standing invoices and what remains of it are on one line.
15. No cost is listed twice in a job's backup.
16. The agency is shown just the backup that the client is.
17. A backup's items on a line add up exactly to what the bill charges for that line at cost, and it has no others.
18. A request that has a field or a query parameter that its route doesn't take changes nothing.

## Other rules
- The piastres that don't divide evenly go to the jobs that rounding cost the most, and in a tie to the job with the lowest id.
- Text's plain spelling has no invisible characters, such as marks of direction, and has ordinary letters in place of joined shapes, ligatures and wide forms.
- Payees, references and categories are all compared in their plain spelling, ignoring capitals, spaces, the digits' script, the kashida and vowel marks (U+064B to U+0652, and U+0670). أ, إ, آ and ٱ count as ا, ى counts as ي, and ة counts as ه. A name, a reference or a category with nothing left is refused as blank.
- A category is shown in its plain spelling and lower case. One that an older build saved as it's compared, such as `aussendreh` for `Außendreh`, stays so. A line of a bill or of actuals is spelled as in the approved estimate, else as in its first approved overrun, else as on its lowest-numbered cost. The first overrun is the lowest-numbered of those that are approved, and a void cost or an invoiced order spells nothing.
- A new estimate has one line for each category. If an old one has two, of the same pricing, they settle as one.
- Room on one line never pays for another.
- Costs may be entered before the estimate is approved. Until it is, nothing is billable, and all of them show as absorbed.
- An overrun needs an approved estimate, and covers its category's costs whenever they were entered. One for a category that the estimate lacks is repaid at cost, up to its amount.
- An overrun on a fixed line is a new price, so the client pays all of it, whatever is spent. On a reimbursable line it only raises the limit. That goes for an old overrun that was spelled differently from its line too, and the upgrade doesn't stop for one.
- On a line that's past its limit, the client repays its costs lowest id first, and the backup stops at the limit. Nothing marks the item that's cut short.
- In a backup, a cost keeps its place by id when it's matched to another line, and one that's voided and entered again goes last. On a line that's over its limit, either can change what the other items are for.
- There's no VAT, withholding tax, markup or second currency. Every amount is in Egyptian pounds, and is billed as it's entered.
- Billing isn't recorded. The service shows what can be billed so far, issues no invoices to clients, and doesn't know what they've paid.
- A job has at most one estimate that's pending or approved. An answer or a withdrawal is final, so an approved estimate grows only by overruns.
- Any two papers, crew bills, receipts or invoices are the same bill if they have the same payee and reference, in whatever year. The second is refused unless the first is void. Purchase orders are compared only with each other.
- A paper that's entered again keeps the matches of its order lines, through their orders. Its other lines start on the categories that are typed, as a corrected crew bill does.
- A paper's order line shows the order's spelling of the payee, as any invoice does. The paper and its other lines show the payee as it was typed.
- Each line of a paper is a cost: an invoice if it names an order, else a receipt if the paper names an advance, else a crew bill. With an advance, the whole total is spent from it, order lines included.
- A paper's orders have to be its shoot's and its payee's, each named once, and its advance has to be its shoot's. An id that names no order or no advance gets 400 too, as does `final` beside `category`, or `shares` beside `order_id`.
- A paper is checked for what gets 400 first, then for being a duplicate, and then for orders that can't take their lines.
- A paper is voided whole. Voiding one line gets `on_paper`, even if it's the only line or the paper is already void.
- An invoice is final unless it says otherwise, and one that isn't is a part. It stands until it's voided. It may be for any amount, and takes its order's payee and weights, and the line that the order or its standing invoices are on.
- An order is invoiced just while a final invoice stands, and then it still takes parts. Voiding that invoice opens the order again, with the categories that the invoice then had, job by job.
- What remains of an open order is its amount less its standing invoices, and never below 0. Nothing remains of one that's invoiced or void. Only what remains is committed, and it's divided as a bill of that amount would be. The order's own amount and portions don't change.
- An open order holds up closing, even with nothing remaining. One with a standing invoice can't be voided. To end it early, void its last part and enter that again as final.
- A producer may move any portion of an open job to any line. A match to the category that the portion already has, in any spelling, succeeds, and changes and records nothing. Any match on a closed job, a void cost or an invoiced order is refused, and records nothing.
- A match on an open order or on a standing invoice moves that job's portion of them all. Each gets its own move, lowest id first. The order's is for the job's share of what remains, even if that's 0. An invoiced order gets none, and shows its old categories until it opens again.
- A move stays listed after its cost is voided. Carrying categories between an order and its invoice isn't a move. Moves from before they were recorded aren't listed.
- A shoot never changes. A cost's own shares may only name jobs on its shoot.
- An advance holds up every job on its shoot, even one that none of its receipts is charged to. While any of those jobs is closed, the shoot's advances can't change, and it can't have another.
- Receipts may exceed an advance. The holder is then owed a top-up, and the advance is unaccounted for until that's paid. No more cash can be returned than the balance.
- Lost cash isn't written off. Someone has to bring the cash or a receipt.
- A job can close with no approved estimate, and the agency then absorbs all of its costs.
- Any write that touches a closed job is refused whole, so a late shared bill is never shifted onto the other clients. Finance reopens the job to let it in.
- Only a client's own account can approve for it. Finance hands out those accounts' tokens, and is trusted with them.
- An unknown query parameter, or a body that doesn't fit, gets 400 before any row is looked up. So the reply is the same whether the row is missing or another client's. The body of a `GET` isn't read.
- Ids count up across all clients, and the gaps between a client's own aren't a secret.
- An amount is at most 1,000,000,000 pounds, as is a paper's total, and a weight 1,000,000. An estimate has at most 500 lines, a paper 100, and a shoot 100 jobs. A category has at most 100 characters, a name or a reference 200, and a note 500. Except in a note, a ligature counts as the letters that it stands for.
