# Notes

## Open questions
- **What does an overrun on a fixed-price line mean?** Here it's an agreed change of price, so the client pays all of it, whatever is spent. On a reimbursable line it only raises the limit.
- **Is there VAT, withholding tax, an agency markup or a second currency?** The spec names none, so there's none. Every amount is in Egyptian pounds, and is billed as it's entered.
- **May lost cash be written off?** Here it can't be, since that would be a way round rule 4. Someone has to bring the cash or a receipt.
- **May a supplier invoice one purchase order in parts?** Here an order has one invoice, so a deposit and its balance are two orders.

## Rules that must always hold
1. A shared cost's portions add up exactly to the original bill.
2. Savings on a fixed-price line never change the client's price.
3. A reimbursable line never bills more than was spent, or beyond its approved limit.
4. A job can't close while a cash advance is unaccounted for, and a closed job's figures don't move.
5. A client is billed only for what that client approved.
6. No bill is counted twice.
7. A client never sees another client's work, or the agency's own costs and margins.
