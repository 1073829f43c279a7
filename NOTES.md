# Notes

## Open questions
- **Which overrun or cost spells a line that the estimate lacks?** Here the "first approved overrun" is the lowest-numbered of those that are approved, whichever was answered first. Only costs that count on the line can spell it, so a void cost or an invoiced order doesn't.
- **Should the upgrade also stop where an old overrun joins a fixed line?** An overrun that was spelled differently from a fixed line used to be a line of its own, at cost. It now raises that line's price, so an open job's client pays all of it. The upgrade stops only in the three situations that README.md lists, and this isn't one.
- **Does a match that would change nothing succeed on a closed job?** Here it's refused with 409 like any other match there, and so is one on a void cost or an invoiced order.
- **May one paper be entered in parts, or a reference be used again?** Here a payee's reference is taken for good. So a receipt can't be split between two categories, one invoice can't cover two orders, and next year's bill number 1 is refused, unless the producer adds something to its reference.
- **May a supplier invoice one purchase order in parts?** Here an order has one invoice, so a deposit and its balance are two orders.
- **Should billing be recorded?** The service shows what can be billed so far. It issues no invoices to clients, and doesn't know what they've paid.

## Rules that must always hold
1. A shared cost's portions add up exactly to the original bill.
2. Savings on a fixed-price line never change the client's price.
3. A reimbursable line never bills more than was spent, or beyond its approved limit.
4. A job can't close while a cash advance is unaccounted for, and its figures don't move while it's closed.
5. A client is billed only for what that client approved.
6. No bill is counted twice.
7. A client never sees another client's work, what a fixed-price line cost, or what the agency absorbs.
8. Spellings that count as the same never count a bill twice or split a line, by any route.
9. A client is never shown a misspelling that the comparison made.
10. Voiding an invoice and entering it again for the same amount leaves every job's figures as they were.
11. Every match that changes a category is on record exactly once, and that record is never changed or deleted.

## Other rules
- The piastres that don't divide evenly go to the jobs that rounding cost the most, and in a tie to the job with the lowest id.
- Text's plain spelling has no invisible characters, such as marks of direction, and has ordinary letters in place of joined shapes, ligatures and wide forms.
- Payees, references and categories are all compared in their plain spelling, ignoring capitals, spaces, the digits' script, the kashida and vowel marks (U+064B to U+0652, and U+0670). أ, إ, آ and ٱ count as ا, ى counts as ي, and ة counts as ه. A name, a reference or a category with nothing left is refused as blank.
- A category is shown in its plain spelling and lower case. A line of a bill or of actuals is spelled as in the approved estimate, else as in its first approved overrun, else as on its lowest-numbered cost.
- A new estimate has one line for each category. If an old one has two, of the same pricing, they settle as one.
- Room on one line never pays for another.
- Costs may be entered before the estimate is approved. Until it is, nothing is billable, and all of them show as absorbed.
- An overrun needs an approved estimate, and covers its category's costs whenever they were entered. One for a category that the estimate lacks is repaid at cost, up to its amount.
- An overrun on a fixed line is a new price, so the client pays all of it, whatever is spent. On a reimbursable line it only raises the limit.
- There's no VAT, withholding tax, markup or second currency. Every amount is in Egyptian pounds, and is billed as it's entered.
- A job has at most one estimate that's pending or approved. An answer or a withdrawal is final, so an approved estimate grows only by overruns.
- Two papers are the same bill if they have the same payee and reference. The second is refused unless the first is void. Purchase orders are compared only with each other.
- An invoice may be for more or less than its order, and takes the order's payee, weights and categories. Voiding it opens the order again, with the order's own amounts and the categories that the invoice then had, job by job.
- A producer may move any portion of an open job to any line. A match to the category that the portion already has, in any spelling, succeeds, and changes and records nothing. A refused match records nothing.
- A move stays listed after its cost is voided. Carrying categories between an order and its invoice isn't a move. Moves from before they were recorded aren't listed.
- A shoot never changes. A cost's own shares may only name jobs on its shoot.
- An advance holds up every job on its shoot, even one that none of its receipts is charged to. While any of those jobs is closed, the shoot's advances can't change, and it can't have another.
- Receipts may exceed an advance. The holder is then owed a top-up, and the advance is unaccounted for until that's paid. No more cash can be returned than the balance.
- Lost cash isn't written off. Someone has to bring the cash or a receipt.
- A job can close with no approved estimate, and the agency then absorbs all of its costs.
- Any write that touches a closed job is refused whole, so a late shared bill is never shifted onto the other clients. Finance reopens the job to let it in.
- Only a client's own account can approve for it. Finance hands out those accounts' tokens, and is trusted with them.
- Ids count up across all clients, and the gaps between a client's own aren't a secret.
- An amount is at most 1,000,000,000 pounds and a weight 1,000,000. An estimate has at most 500 lines, and a shoot 100 jobs. A category has at most 100 characters, a name or a reference 200, and a note 500. Except in a note, a ligature counts as the letters that it stands for.
