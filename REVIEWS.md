# Reviews

## 2027-01-08, of 9c85097
I ran the built server through its calls and in Chromium, and the page in scenes. I tried labels of every kind, headings, revisions, replies and "Add to the book"; strangers and a lawyer's powers over accounts; a repeated call, 100 races of a signing against two refusals, and a kill and restart; stale screens, a lost reply and half-typed notes; the largest drafts and entries in several scripts; and 1,000 decided contracts. I didn't try data saved by an older release.

I found no lost data, leak or panic, and nothing wrong in "Decided before" beyond bug 2.

Below, A is "The Customer shall pay each invoice within 30 days.", the wording of the mandatory entry Payment, and A60 has 60 for 30.

### Bugs, worst first

**1. The reply to a customer gives our wording without its inner numbers, and that text can then be signed.**
- Input: a mandatory entry, Liability, has the wording below. Paste in "1. Zebras may graze.", accept it, refuse the omission, and click "Draft a reply".

      3. We are not liable for:
      3.1. lost profits; or
      3.2. lost data.
      The exclusion in 3.2 does not apply to personal data.

- Right: the reply has the items with their numbers, as the lawyer wrote them. Without those, nobody can tell which exclusion is meant. The owner called the same loss a fault on the customer's card.
- Seen: it asks the customer to add “We are not liable for: lost profits; or lost data. The exclusion in 3.2 does not apply to personal data.” A revision with that as clause 2 passed with no lawyer, and was signed.
- Likewise, a wording with the lines "(a) We cap our liability at the fees." and "(b) Paragraph (a) does not apply to fraud." is quoted without its first "(a)". And if the four lines above are a customer's accepted clause, "As a new entry" fills in the wording without 3.1 and 3.2.

**2. Renumbering a Roman numeral undoes a decision, if the clause starts with a word like "VAT", "30" or "Business".**
- Input: paste in "1. A", "(i) VAT is payable in addition." and "(ii) The fees are fixed.", and accept the last two. In draft 2 swap them, so that they're "(i) The fees are fixed." and "(ii) VAT is payable in addition."
- Right: it's still ready to sign. SPEC.md says that an acceptance survives a move, and NOTES.md says that "iv)" and the like are numbering and that renumbering undoes no decision. No limit in README.md covers this.
- Seen: the VAT clause waits again, as "Paragraph 3", with "(ii)" among its words.
- A refusal is lost too. "(ii) “Business Day” means a weekday." was refused, and with (iii) it's only waiting, with no sign of the refusal. With (iv) in another contract, it has no "Decided before". The same goes for "(ii) 30 days' notice ends this Agreement."
- With "VAT is payable in addition." in the book, it passes after "(i)", "(v)" and "ii.", and waits after "(ii)", "iii)" and "(iv)".

**3. The reply can ask the customer for the very words that were refused.**
- Input: paste in "1. A60" and refuse it. Change Payment's preferred wording to A60, and click "Draft a reply".
- Right: the refusal outranks the book, so the reply shouldn't offer words that can't be signed in this contract.
- Seen: "Clause 1: please use this wording instead.", and then A60, which is what clause 1 already says.

**4. A letter with a colon isn't taken for a label.**
- Input: "Section A: " or "Clause (a): ", and then the wording A.
- Right: it passes. README.md says that a label with a colon is always numbering, and NOTES.md that a letter is numbering.
- Seen: it waits for a lawyer, as "Paragraph 1".

### For the owner to decide
I saw each of these. They're deliberate, or follow from the rules, but could hurt.

These are ready to sign with no lawyer told. README.md gives all but the first as limits.
- **Deleting a lead-in reverses an accepted clause.** "We shall not:" and "(a) sell the data;" are accepted, and draft 2 drops "We shall not:". Moving the item under "We shall:" does the same. README.md advises a lawyer to read the Changes tab after a move, but the contract isn't in their queue, and the salesperson can sign at once.
- **An amount is taken for a label.** With "Users are included." in the book, "500 Users are included." passes below a clause numbered 499, and still does once a revision renumbers that neighbor as "1.". With "Each outage earns Credits." in the book, clause 4 passes with "4.1 Credits." as its second line.
- **A name or a reference changes.** "V. Patel signs." stays accepted as "I. Patel signs.", and "Clause (b) Liability does not apply." with (c).
- **A heading changes the sense, or sheds a refusal.** "Late Fees are waived." passes if "Late" is a heading of "Fees are waived." If "Payment. A60" is refused and A60 then joins the book, it passes with "PAYMENT" as a paragraph of its own above it.

These cost time, or could confuse a customer:
- **The reply trusts the pairing.** With "1. A" already there, refusing "2. The Customer may withhold any invoice that it disputes within 30 days." asks the customer to replace it with a second copy of A, and not to remove it.
- **Lettered clauses are often read as initials.** "A. The Customer…" passes, but "B. Supplier shall provide the Services." and "A. Payment. The Customer…" wait, though their wordings and heading are approved.
- **"Business" counts as a unit on a later line.** An accepted clause 4 with the line "4.1 Business Continuity. We keep a plan." waits again as clause 3.
- **Many open contracts slow a lawyer's clicks.** With 1,000 open ones of 70 clauses and a book of 200 entries, a review opened in 0.3 seconds, but each "Accept" took about 2 seconds to show, and the list of contracts 2.7.
