# Notes

## Rules that must always hold
1. A shared cost's portions add up exactly to the original bill.
2. Savings on a fixed-price line never change the client's price.
3. A reimbursable line never bills more than was spent, or beyond its approved limit.
4. A job can't close while a cash advance is unaccounted for, and its figures don't change while it's closed.
5. A client is billed only for what that client approved.
6. No bill is counted twice, whichever route or build saved it, and spellings that count as the same never make a second bill or split a line.
7. A client never sees another client's work, what a fixed-price line cost, what the agency absorbs, or a misspelling that the comparison made.
8. A paper counts whole and once, or not at all, and its lines' portions add up exactly to its total.
9. An order stays in step with its invoices. What its jobs have committed adds up exactly to what remains of it, and each job has its share of that on the same line as the standing invoices. Voiding an invoice, part or final, and entering it again as it was leaves every job's figures as they were.
10. Every match that changes a category is on record exactly once, and that record is never changed or deleted.
11. A backup's items on a line add up exactly to what the bill charges for that line at cost. It has no other items, lists no cost twice, and is the same for the agency as for the client.
12. A request that has a field or a query parameter that its route doesn't take changes nothing.

## Other rules

### Spelling
- Text's plain spelling has no invisible characters, such as marks of direction, and has ordinary letters in place of joined shapes, ligatures and wide forms.
- Payees, references and categories are all compared in their plain spelling, ignoring capitals, spaces, the digits' script, the kashida and vowel marks (U+064B to U+0652, and U+0670). أ, إ, آ and ٱ count as ا, ى counts as ي, and ة counts as ه. A name, a reference or a category with nothing left is refused as blank.
- A category is shown in its plain spelling and lower case. One that an older build saved as it's compared, such as `aussendreh` for `Außendreh`, stays so.
- Where an overrun or a cost gives a line its spelling, the first overrun is the lowest-numbered of those that are approved, and a void cost or an invoiced order spells nothing.

### Estimates and overruns
- A job has at most one estimate that's pending or approved. An answer or a withdrawal is final, so an approved estimate grows only by overruns.
- A new estimate has one line for each category. If an old one has two, of the same pricing, they settle as one.
- Costs may be entered before the estimate is approved. Until it is, nothing is billable, and the agency absorbs them all. The job can close that way.
- An overrun needs an approved estimate, and covers its category's costs whenever they were entered, even if an older build saved it in another spelling than its line's. One for a category that the estimate lacks is repaid at cost, up to its amount.
- Finance hands out the tokens of clients' accounts, and is trusted not to approve with them.

### Costs and papers
- A shoot never changes. A cost's own shares may only name jobs on its shoot.
- The piastres that don't divide evenly go to the jobs that rounding cost the most, and in a tie to the job with the lowest id.
- Any two papers, crew bills, receipts or invoices are the same bill if they have the same payee and reference, in whatever year. The second is refused unless the first is void. Purchase orders are compared only with each other.
- Each line of a paper is a cost: an invoice if it names an order, else a receipt if the paper names an advance, else a crew bill. With an advance, the whole total is spent from it, order lines included.
- A paper's order line shows the order's spelling of the payee. The paper and its other lines show the payee as it was typed.
- A paper's orders have to be its shoot's and its payee's, each named once, and its advance has to be its shoot's. An id that names no order or no advance gets 400 too, as does `final` beside `category`, or `shares` beside `order_id`.
- A paper is checked for what gets 400 first, then for being a duplicate, and then for orders that can't take their lines.
- Voiding one line of a paper gets `on_paper`, even if it's the only line or the paper is already void.

### Orders and their invoices
- An invoice is final unless it says otherwise. It may be for any amount, and takes its order's payee and weights, and the line that the order or its standing invoices are on.
- An invoiced order still takes parts. Voiding its final invoice opens it again, with the categories that the invoice then had, job by job.
- What remains of an open order is never below 0, and is divided as a bill of that amount would be. Nothing remains of one that's invoiced or void. An order always shows the amount and the portions that it was entered with.
- An open order holds up closing, even with nothing remaining. One with a standing invoice can't be voided. To end it early, void its last part and enter that again as final.

### Matches and moves
- A producer may move any portion of an open job to any line. A match to the category that the portion already has, in any spelling, succeeds, and changes and records nothing. Any match on a closed job, a void cost or an invoiced order is refused, and records nothing.
- When an order and its standing invoices move together, each gets its own move, lowest id first. An open order gets one even if nothing remains of it. An invoiced order gets none, and shows its old categories until it opens again.
- A move stays listed after its cost is voided. Carrying categories between an order and its invoice isn't a move.
- In a backup, a cost keeps its place by id when it's matched to another line, and one that's voided and entered again goes last. On a line that's over its limit, either can change what the other items are for.

### Advances and closing
- An advance holds up every job on its shoot, even one that none of its receipts is charged to. While any of those jobs is closed, the shoot's advances can't change, and it can't have another.
- Receipts may exceed an advance. The holder is then owed a top-up, and the advance is unaccounted for until that's paid. No more cash can be returned than the balance.
- Any write that touches a closed job is refused whole, so a late shared bill is never shifted onto the other clients. Finance reopens the job to let it in.

### Requests
- An unknown query parameter, or a body that doesn't fit, gets 400 before any row is looked up. So the reply is the same whether the row is missing or another client's. The body of a `GET` isn't read.
- An amount is at most 1,000,000,000 pounds, as is a paper's total, and a weight 1,000,000. An estimate has at most 500 lines, a paper 100, and a shoot 100 jobs. A category has at most 100 characters, a name or a reference 200, and a note 500. Except in a note, a ligature counts as the letters that it stands for.
