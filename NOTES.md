# Notes

## Open questions for the owner
- **Does an accepted omission carry over to a revised draft?** The brief says that a missing mandatory clause "always needs review", and that an acceptance "covers only the words they saw". A lawyer may have let a clause go because of what the rest of the draft said. So we took the safer reading: it carries over if clauses only moved, and otherwise the lawyer is asked again.
- **What counts as numbering?** A number at the start of a clause can be a term of the deal, as in "30 days' notice". Where it could be either, we take it as wording, and a lawyer sees it. The cost is that a clause numbered like "4 Payment" or "4.2 VAT is due" goes back to a lawyer if it's renumbered. The details are under "Reading a contract". One gap is left: a decimal before a capitalized word that isn't a known unit, as in "2.5 Widgets are included", is taken for a clause number.
- **Is the admin a lawyer?** We assumed that the head of the legal team runs the app, so an admin can do all that a lawyer can.
- **May a lawyer decide on a contract that they pasted in themselves?** We allow it, since a small team may have only one lawyer.

## Rules that must always hold

### Who may see and do what
| | Salesperson | Lawyer | Admin |
|-|-|-|-|
| Read the clause book | yes | yes | yes |
| Change the clause book | no | yes | yes |
| Paste in a new contract | yes | yes | yes |
| See, revise, drop or sign a contract | their own | any | any |
| Accept or refuse a clause or an omission | no | yes | yes |
| Invite or disable people | no | salespeople | anyone else |
| Give roles | no | no | yes |

Nobody joins without an invitation, and someone who isn't signed in sees nothing. A salesperson is shown nothing of another's contracts.

### The review
1. A clause passes without a lawyer only if it has exactly the words of a wording in the book, apart from spacing and numbering.
2. A mandatory clause that's missing blocks signing until a lawyer accepts that. A clause that merely resembles it doesn't count, unless a lawyer accepted it in its place.
3. An acceptance covers only the words that the lawyer saw, in that one contract.
4. An acceptance survives if the clause is only moved, renumbered or respaced.
5. A contract is marked as signed only when nothing blocks its latest draft.
6. Every decision is in the name of the lawyer who made it. Nobody overrules a decision that they haven't seen.
7. No draft or decision is ever edited or removed, and a signed contract never changes.

## Other rules that a user would notice

### Reading a contract
- A line with nothing but spaces counts as blank. Titles, headings and signature blocks are clauses like any other.
- Spacing is how much white space there is between words, so "not able" still differs from "notable". Capitals, punctuation and the style of quotation marks all count as wording.
- Numbering is a label at the start of a clause, such as "4.", "4.2", "(a)", "iv)" or "Section 4:", and the numbers that carry on from it at the start of later lines, such as "4.1" and "4.2" in clause 4.
- These are wording: a bare number ("30 days"), a decimal before a unit or a small letter ("2.5 GB", "1.5 times"), an initial ("J. Smith"), a cross-reference, and the letters of a list inside a clause.
- Invisible characters are wording too, and a review spells them out, as in ⟨U+200B⟩.

### The book
- An entry has a preferred wording and up to 30 alternatives, all equally approved. Each is one clause of up to 10,000 characters.
- No two entries share a title or a wording.

### Decisions
- A lawyer can change a decision until the contract is signed, and the last one stands.
- A decision still stands if its lawyer leaves or changes roles.
- A refusal needs a reason. It lasts through revised drafts, and outranks the book if the same words are added to it later.
- If a mandatory entry's preferred wording changes, its omission or replacement is reviewed again.
- While the customer's version of a mandatory clause is waiting or refused, the omission isn't listed as well.

### Contracts
- A draft can have up to 1,000 clauses and 300,000 characters.
- Until it's signed, a contract is checked against the book as it is now.
- A clause is paired with the wording that shares the most keywords with it, or with none if that's under 30%.
- A dropped contract takes no drafts or decisions until it's reopened. Nothing is ever deleted.
- Once a lawyer has decided anything in a contract, only a lawyer can rename it, so that its acceptances aren't reused for another customer.
