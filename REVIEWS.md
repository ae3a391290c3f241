# Reviews

## 2027-01-08, of 9c85097
I ran the built server through its calls and in Chromium, and the page in scenes. I tried labels of every kind, headings, revisions, replies and "Add to the book"; strangers and a lawyer's powers over accounts; a repeated call, 100 races of a signing against two refusals, and a kill and restart; stale screens, a lost reply and half-typed notes; the largest drafts and entries in several scripts; and 1,000 decided contracts. I didn't try data saved by an older release.

I found no lost data, leak or panic, and nothing wrong in "Decided before" beyond bug 2.

Below, A is "The Customer shall pay each invoice within 30 days.", the wording of the mandatory entry Payment, and A60 has 60 for 30.

### Bugs, worst first

**1. The reply to a customer gives our wording without its inner numbers, and that text can then be signed.**
- Input: a mandatory entry, Liability, has the wording below. Paste in "1. Zebras may graze.", accept it, refuse the omission, and click "Draft a reply".

      3. We are not liable for:
      3.1. lost profits; or
      3.2. lost data.
      The exclusion in 3.2 does not apply to personal data.

- Right: the reply has the items with their numbers, as the lawyer wrote them. Without those, nobody can tell which exclusion is meant. The owner called the same loss a fault on the customer's card.
- Seen: it asks the customer to add “We are not liable for: lost profits; or lost data. The exclusion in 3.2 does not apply to personal data.” A revision with that as clause 2 passed with no lawyer, and was signed.
- Likewise, a wording with the lines "(a) We cap our liability at the fees." and "(b) Paragraph (a) does not apply to fraud." is quoted without its first "(a)". And if the four lines above are a customer's accepted clause, "As a new entry" fills in the wording without 3.1 and 3.2.

**2. Renumbering a Roman numeral undoes a decision, if the clause starts with a word like "VAT", "30" or "Business".**
- Input: paste in "1. A", "(i) VAT is payable in addition." and "(ii) The fees are fixed.", and accept the last two. In draft 2 swap them, so that they're "(i) The fees are fixed." and "(ii) VAT is payable in addition."
- Right: it's still ready to sign. SPEC.md says that an acceptance survives a move, and NOTES.md says that "iv)" and the like are numbering and that renumbering undoes no decision. No limit in README.md covers this.
- Seen: the VAT clause waits again, as "Paragraph 3", with "(ii)" among its words.
- A refusal is lost too. "(ii) “Business Day” means a weekday." was refused, and with (iii) it's only waiting, with no sign of the refusal. With (iv) in another contract, it has no "Decided before". The same goes for "(ii) 30 days' notice ends this Agreement."
- With "VAT is payable in addition." in the book, it passes after "(i)", "(v)" and "ii.", and waits after "(ii)", "iii)" and "(iv)".

**3. The reply can ask the customer for the very words that were refused.**
- Input: paste in "1. A60" and refuse it. Change Payment's preferred wording to A60, and click "Draft a reply".
- Right: the refusal outranks the book, so the reply shouldn't offer words that can't be signed in this contract.
- Seen: "Clause 1: please use this wording instead.", and then A60, which is what clause 1 already says.

**4. A letter with a colon isn't taken for a label.**
- Input: "Section A: " or "Clause (a): ", and then the wording A.
- Right: it passes. README.md says that a label with a colon is always numbering, and NOTES.md that a letter is numbering.
- Seen: it waits for a lawyer, as "Paragraph 1".

### For the owner to decide
I saw each of these. They're deliberate, or follow from the rules, but could hurt.

These are ready to sign with no lawyer told. README.md gives all but the first as limits.
- **Deleting a lead-in reverses an accepted clause.** "We shall not:" and "(a) sell the data;" are accepted, and draft 2 drops "We shall not:". Moving the item under "We shall:" does the same. README.md advises a lawyer to read the Changes tab after a move, but the contract isn't in their queue, and the salesperson can sign at once.
- **An amount is taken for a label.** With "Users are included." in the book, "500 Users are included." passes below a clause numbered 499, and still does once a revision renumbers that neighbor as "1.". With "Each outage earns Credits." in the book, clause 4 passes with "4.1 Credits." as its second line.
- **A name or a reference changes.** "V. Patel signs." stays accepted as "I. Patel signs.", and "Clause (b) Liability does not apply." with (c).
- **A heading changes the sense, or sheds a refusal.** "Late Fees are waived." passes if "Late" is a heading of "Fees are waived." If "Payment. A60" is refused and A60 then joins the book, it passes with "PAYMENT" as a paragraph of its own above it.

These cost time, or could confuse a customer:
- **The reply trusts the pairing.** With "1. A" already there, refusing "2. The Customer may withhold any invoice that it disputes within 30 days." asks the customer to replace it with a second copy of A, and not to remove it.
- **Lettered clauses are often read as initials.** "A. The Customer…" passes, but "B. Supplier shall provide the Services." and "A. Payment. The Customer…" wait, though their wordings and heading are approved.
- **"Business" counts as a unit on a later line.** An accepted clause 4 with the line "4.1 Business Continuity. We keep a plan." waits again as clause 3.
- **Many open contracts slow a lawyer's clicks.** With 1,000 open ones of 70 clauses and a book of 200 entries, a review opened in 0.3 seconds, but each "Accept" took about 2 seconds to show, and the list of contracts 2.7.

## 2027-01-08, of 9da59de
This is the same program, so I looked where the review above didn't, and haven't repeated what it found. With the built server and Chromium, I tried:
- data saved by four older releases, upgraded at once and in turn, and then revised;
- the Changes and History tabs, replies to contracts with lists and schedules, and more styles of label;
- leaving a screen and coming back after a new draft, two people editing one entry, and adding to a full entry;
- markup and control characters in a contract, and the page's preview against the server's splitting, on 150 drawn texts;
- being demoted or disabled with a screen open, and someone else then signing in there;
- a mail relay that defers or refuses, and a saved log that's cut short;
- 1,000 waiting clauses in the browser, which took 8 seconds to open and 0.6 for an "Accept", and a book of over 6,000 wordings.

I found no leak or panic, and the upgrades lost no draft or decision. I couldn't try `stet deploy docker` or a backup, since the tool for those isn't installed here.

A is the wording of the mandatory entry Payment, as above.

### Bugs, worst first

**1. The reply can ask the customer to remove the wrong clause.**
- Input: paste in "1. A", "SCHEDULE 1" and "1. The Customer may resell the service." Accept the second, refuse the third, and click "Draft a reply".
- Right: the reply tells the customer which clause was refused, since it's all that they get.
- Seen: its whole request is "Clause 1: please remove this." The contract's clause 1 is our mandatory payment clause.
- Lettered lists have the same trouble. Paste in "1. A", "2. The Supplier shall:", "(a) host the service;", "3. The Customer may:" and "(a) resell the service;", and refuse the last. The request is "Clause (a): please remove this."
- An unnumbered paragraph is named by its position. If it's third, the reply says "Paragraph 3: please remove this.", even when the customer has labeled another clause "Paragraph 3:".

**2. A lawyer's unsent note comes back on another clause.**
- Input: paste in "1. Zebras may graze." and "2. Cows may graze." A lawyer types "No zebras" as the note on clause 1, and clicks "Clause book". The salesperson pastes in a draft 2 of "1. Cows may graze." and "2. Zebras may graze." The lawyer presses Back.
- Right: the note is on the clause that it was written for, or is quoted in a notice, as it is if the lawyer stays on the screen.
- Seen: "No zebras" is in the form for "Cows may graze.", and the zebras' form is empty. There's no notice, and no message that a new draft was pasted in. One click on "Refuse" then saved a refusal of the cows with that reason.
- It's the same after following a "Decided before" link and pressing Back, or opening the address again. Coming back through the queue also puts it on the wrong clause, and says "What you had typed here has been put back."

**3. Labels such as "2.1(a)" and "(aa)" are read as wording, so renumbering undoes decisions.**
- Input: paste in "1. A", "2.1(a) Zebras may graze." and "2.1(b) Cows may graze." Accept the zebras and refuse the cows. In draft 2 swap them, so that they're "2.1(a) Cows may graze." and "2.1(b) Zebras may graze."
- Right: both decisions stand. SPEC.md says that numbering is ignored and that an acceptance survives a move, README.md says that any closed label is numbering, and none of its limits covers these.
- Seen: both wait again, with the label among their words, and the cows' card has no sign of the refusal.
- Likewise, accept 28 definitions lettered (a) to (z), (aa) and (bb). Delete the first and reletter the rest, and the last two wait again.
- The wording A also waits after "4(a)", "(a)(i)", "(xl)" or "§4.", though it passes after "§ 4."

**4. A wording that starts with "(a)" doesn't pass under its own heading.**
- Input: an entry has the heading "Liability", and a wording of two lines, "(a) We cap our liability at the fees." and "(b) Fraud is not capped." Paste in a paragraph of "3. Liability." and then those two lines.
- Right: it passes. It's the entry's heading and then its wording, exactly as the book shows them, which NOTES.md says counts as approved.
- Seen: it waits, with "(a)" marked as only in theirs. It passes without the heading, and with the heading if the customer deletes "(a)".

### For the owner to decide
I saw each of these. They follow from the rules, but could hurt.
- **Clauses that contradict each other can be signed with no lawyer.** With English law preferred and New York law as its alternative, a contract that has both was signed at once. README.md doesn't give this limit.
- **The Changes tab hides a change that was taken for a label.** When "V. Patel signs." becomes "I. Patel signs.", and "Clause (b) Liability does not apply." gets (c), it says "No changes". README.md says that those stay accepted, but not that a lawyer who compares the drafts will miss them too.
- **An unapproved heading can stand in for a mandatory clause.** "2. Governing Law" is paired with "This Agreement is governed by English law.", which hides the omission, and its first button is "Accept in place of ours". After that click, deleting the refused clause below it left the contract ready to sign with only the heading.
- **The first release's decisions can stop applying.** Its refusal of "Section 3: Fees", with the line "3.1 Fees are fixed.", is now only waiting. A contract that was signed with that clause accepted shows "Needs a lawyer". README.md mentions the signed case, under "The code". Drafts from the three later releases kept every standing.
- **The history leaves some things out.** After a lawyer renames Acme to Birch, its acceptances are Birch's, with no sign of Acme. Dropping and reopening leave no sign either. If clauses 3 and 4 have the same words, a refusal made on 4 is listed as "Clause 3".
- **An open reply goes out of date.** While its dialog was open, a lawyer accepted the refused clause and refused another. The message still asked for the first change and not the second, with no warning.
