# Clausebook

Clausebook compares a customer's contract with the company's approved clauses, and sends only the unfamiliar or missing parts to a lawyer.

- **Lawyers** keep a book of approved wordings and headings, and mark some entries as mandatory. Their queue has each unfamiliar clause beside the closest entry, with the differing words marked, and each omission. They accept or refuse it, and can add what they've accepted to the book.
- **Salespeople** paste in a contract, and see what blocks signing as the lawyers decide. They can draft a reply to the customer, which quotes each refused paragraph and our wording in full, paste in revised drafts, compare those, and mark a clear contract as signed.

A waiting clause's card lists how the same words were decided in other contracts. A salesperson's list has only their own contracts.

NOTES.md has the rules.

## Clause numbers, and their limits
Numbering is ignored when clauses are compared. At the start of a clause:
- A word such as "Clause" with a number, a letter or a Roman numeral is a cross-reference if a small letter or an opening bracket comes next. That's wording, and a sequence skips it. A number or a Roman numeral with a colon, such as "Section 4:", is always numbering.
- Any other closed label, such as "4.", "(a)", "(ii)", "(aa)", "(a)(i)" or "2.1(a)", is numbering.
- An open number such as 4, 4.2 or (4) is numbering only if it's in sequence with the nearest numbered clause above or below. A wording in the book has no neighbors, so there it's wording.

A number that starts a later line is numbering if it carries on from the label. The clause's card then shows the paragraph as it was pasted, with every number.

These can let a change pass without a lawyer:
- **An acceptance survives a move, even one that changes what the clause refers to or stands under.** "Clause 2 does not apply." stays accepted when the liability cap becomes clause 2, and so does "(a) sell the data;" when it moves from below "We shall not:" to below "We shall:". So when a draft has been reordered, a lawyer should read its Changes tab.
- **An amount that happens to fall in sequence is taken for a clause number, and one neighbor is enough to make a sequence.** Below clause 2, "3 Users are included." is read as "Users are included." So is "(500) Users are included." below "(499)".
- **Letters and Roman numerals need no sequence.** The initials I, V and X are taken for numerals, so "V. Patel signs." stays accepted as "I. Patel signs." Likewise "(xx) days is the limit." stays accepted with (xxx), and "2.1(a) does not apply." with 2.1(b).
- **An opening reference is read as a label unless a small letter or a bracket follows it.** "Clause (b) Liability does not apply." stays accepted with (c). The same goes for a number that's closed or in sequence.
- **A later line's number needs no end of a sentence before it.** If "clauses 9 and 4.1.1 below" wraps before 4.1.1 in clause 4.1, that number is on the card, but isn't compared. Nor is the amount in a line of clause 4 that starts "4.1 Credits".

These can ask a lawyer about what's only numbering:
- **A real label counts as wording if it looks like a cross-reference,** as "Section 4.2 (a)" and "Section 3 provide the Services;" do. A sequence skips it, so its neighbors may fall out of sequence too. A colon after the number makes it a label.
- **Some labels are always wording.** "4(a)" is, since it can't be told from "401(k)". So are "(AA)", numerals from "(xl)" up, "§4." and "4.The" with no space, and a letter or a bracket before a colon, as in "Clause (a):".
- **A clause number out of sequence is wording,** as 4.2 and 9.7 are in a contract that has only those two. A paragraph that a revision leaves unchanged is read as before, so correcting its neighbor doesn't clear it. Writing "4.2." does.
- **A paragraph that's only a number is wording.** So renumbering the heading "Article 4" asks about it again, and about any accepted omission.
- **A later line's number is wording under a label in brackets,** such as "(4)". So is one like 4.2 before a unit, a small letter or a bracket.

## Headings, and their limits
An entry can have up to 20 approved headings. Each counts as written or all in capitals, with or without a closing full stop or colon. A paragraph passes if it's only a heading, or an entry's heading and then its wording. Entries from before headings have none until a lawyer adds some.
- **A lone heading isn't checked against what stands under it.** "PAYMENT" passes above the clause on governing law, or above nothing. It never counts as the payment clause.
- **A heading with no closing mark may read as the start of its sentence.** If "Late" is a heading of the wording "Fees are waived.", then "Late Fees are waived." passes. Only a small letter after the heading stops that.
- **A label after a heading is wording.** So a wording that starts with "(a)" waits under its own heading, unless the "(a)" is left out.
- **Refusing a wording under a heading doesn't refuse the bare wording.** If "Payment. Pay in 60 days." is refused and "Pay in 60 days." is then added to that entry, the bare wording passes in that contract. Under the entry's other headings, or with that one in capitals, it waits.

## "Decided before", and its limits
- **Only exactly the same words are found.** A decision on a clause with another heading, or one more comma, isn't listed. Nor is one whose words an earlier release read differently.
- **The order goes by the server's clock.** If that's set back, a later decision can be listed below an earlier one. Each line is still its contract's last.

## Saved contracts, and their limits
- **A saved paragraph keeps its reading until it's edited, even after a release changes the rules.** One that was read too loosely, as by taking an opening "Clause 2.2" for its label, keeps its acceptance. Once it's edited, even just renumbered, it's read by today's rules, and is asked again if those give other words.
- **The book is always read by today's rules,** so a saved clause that used to match it may now wait, and so may a decision to do without an entry whose words have changed. If two wordings now read the same, one has to go before its entry can be saved again. A signed contract stays signed.
- **Earlier releases didn't keep a wording's numbers in two places.** A contract that one of them signed shows only the words of a missing clause. And a wording that "Add to the book" saved without its inner numbers is quoted that way until a lawyer puts them back.
- **There's no limit on how much an invited person may store.** Nothing is deleted, so they could fill the server's memory.

## Starting it

    ADMIN_EMAIL=you@example.com ADMIN_PASSWORD=a-long-password stet run --watch

That needs Node 22.15 or later. Sign in at http://127.0.0.1:8081, open the clause book, and load the sample to try it. Everyone else joins by an invitation from the People screen, and `stet run` prints that mail. Any admin can demote or disable the others. The app sends no mail about reviews.

## What's proved
`stet prove --thorough` shows these, for calls that don't panic. It takes the store's word for what's in its tables.

The proofs stop short of the screen. That the page is sent these answers, and draws them, is only tested.

**Splitting,** given a text's lines and the words on each (share/clauses.stet and share/numbering.stet):
- There's one clause for each paragraph, in order, with all of its words in order. All that can be left out is a label of up to two words at its start, and that label's sub-numbers, such as 4.2 in clause 4. A label is a number, a closed letter, a closed Roman numeral or one like "(aa)" or "2.1(a)(ii)", perhaps after a number or a word like "Section". "401(k)" and "(AA)" aren't labels.
- Whether an opening word that ends with a bracket, such as "(ii)", has the form of a label doesn't depend on the words after it.
- A new or changed paragraph keeps all of its words if it opens with a cross-reference, as "Clause 2.2 applies" does, and a sequence skips it. Here that means a word like "Clause", a word with no closing colon, and then a letter from a to z or an opening bracket.
- In any other new or changed paragraph, an open number at the start is kept as wording unless it's in sequence with its nearest neighbor above or below, as NOTES.md defines that. If it is in sequence, a bare one such as 4.2 is taken off, provided that a word follows it.
- A paragraph that a revision leaves unchanged is read as it was before. If the paragraphs were only moved or respaced, the draft has the same clauses.

**Judging,** given those clauses, that one contract's decisions, and the words of the book's wordings and headings (src/entries.stet, src/verdicts.stet and src/review.stet):
- A heading counts as written or in capitals, with or without one closing full stop or colon, and in no other way. With no mark, it doesn't count before a letter from a to z.
- A clause passes by itself exactly when it's a wording, a heading, or one entry's heading and then its wording, and no refusal stands in the way. That's a refusal of those very words, or for a wording under a heading, of that wording, bare or under any of its entry's headings.
- Any other clause passes exactly when the last decision on those very words, heading included, accepted them, wherever it is in the draft.
- A wording that stands refused is never signed under its entry's heading unless a lawyer has accepted the two together.
- A paragraph that's only a heading never makes up for a missing entry, whatever was decided.
- A draft may be signed exactly when it has clauses, they all pass, and each mandatory entry is there word for word (bare or under its own heading), has been replaced by a lawyer, or has had its omission accepted. Their order makes no difference.
- An accepted omission only covers drafts with the same clauses, in any order. Drafts are compared by a SHA-256 hash, so this assumes that two never collide.
- No revision undoes a refused omission.
- Every clause gets a card, with its standing and every word and number after its label, in order. That the card's name has the label is only tested.
- Each clause's card is also given lines that have every word and number of its paragraph in the latest draft, label included, in order. That they break where the pasted ones did, and that the reply quotes them, is only tested.
- A review finds something waiting or refused exactly when the draft may not be signed. For each mandatory entry that isn't there word for word, it finds an omission, or a clause paired with that entry, that's waiting, accepted or refused. That those omissions then get cards is only tested.

**Fetching, deciding and signing** (src/state.stet, src/deciding.stet and src/closing.stet):
- Signing goes by the contract's latest draft, all of its decisions in order, and the whole book.
- A decision is saved with the answer and the words that the lawyer's page sent, and a refusal has a reason. It isn't saved if the page had an earlier draft, another customer or title, or didn't know of the last decision on that point.
- Signing succeeds exactly when the owner or a lawyer asks it of an open contract's latest draft, and that draft may be signed.
- At signing, each of the draft's saved clauses is approved by the book or was accepted, and none stands refused. Each mandatory entry is there, or a lawyer has at some time accepted doing without it. This is proved separately, from the saved rows.

**"Decided before"** (src/precedents.stet, src/review.stet and src/main.stet):
- Only a waiting clause's card is given a list. Each line is another contract's last decision on exactly the card's words, with its answer, lawyer, time and note, and that contract's customer, title and stage as they are now.
- The lines are the three newest, or all if there are fewer, with the newest first and no contract twice. The search counts the rest exactly, but that the card gets that count is only tested.
- A contract is only listed or counted for its owner or a lawyer.
- The list changes no card's standing, and deciding and signing never look it up.

**Nothing done in the app can break these,** which are checked on every save as well (src/state.stet):
- A new draft is saved with the clauses that splitting gives for its text, in the light of the draft before. So it loses no words, provided that the earlier drafts lost none. That the saved text is what was pasted is only tested.
- A decision is for the latest draft, and is about one of its clauses or a mandatory entry.
- A contract is only marked as signed if its latest draft may be signed, and after that it doesn't change, and gets no drafts or decisions. A list of entries is saved with it, but that those are the book's is only tested.
- Only a lawyer changes the book or decides, and each decision is in their own name.
- A salesperson changes only their own contracts, and can't rename one after a decision. A contract keeps its owner.
- No draft or decision is edited or removed, and they're numbered with no gaps.

A contract's names, drafts and decisions are only read for its owner or a lawyer (src/access.stet). That doesn't cover whether it exists, whose it is, or the index of which words were decided in it. That a salesperson learns none of those about another's contract is only tested.

## What's only checked as it runs
- Only a lawyer can set someone else's name.
- A release won't start on older data whose drafts or decisions have a gap in their numbers. Nothing else about older rows is checked, so the clauses that an earlier release saved are taken as they are.

## What's only tested
`stet test --thorough --scripts` covers the rest. The proofs above rely on the first four.
- Finding a text's lines and words, that no word holds a line break, and counting paragraphs for the limits.
- Which words are like "Section", that other small letters such as é make a cross-reference and nothing else does, which numbers on later lines are cross-references, and that "4)" and "Section 4:" count as neighbors.
- Reading a heading that a lawyer has typed, refusing an empty one, and that other small letters such as é stop one with no closing mark, and nothing else does.
- Signing in, and which rank counts as a lawyer's.
- That every kind of label is taken off, and just which letters, Roman numerals and numbers under a label are, such as that those have to begin a line. So it's only tested that renumbering undoes no decision.
- That a valid decision or revision is accepted, and that the page sends back the question that it showed.
- That a signed contract's review stays as it was, and that no two entries share a title or a wording.
- That nothing the server sends tells a salesperson of another's contract, even that it exists.
- Finding the closest entry, the heading that a card shows apart and the one that "As a heading" offers, marking the differences, and all that the queries send and the page shows.
- That the reply and a missing clause's card have our wording as it was written, and that the reply has no note or alternative.
- That "Add to the book" keeps a clause's inner numbers, and approves just its words. If no layout with the numbers would be read as those words, it fills in the words alone.
- That an unsent note only comes back on the words that it was typed for, and is otherwise quoted.
- Which of two decisions in the same millisecond is listed first.
- People acting at once. src/model.tests compares the server with a plain model, on drawn actions of up to three at a time, and races each pair of seven rival actions, and a heading's removal against a signing or a refusal. Two lawyers deciding, and a signing against a refusal, each race about 2,000 times with drawn delays.
- Screens that are out of date, lost replies, crashes and the largest draft.
- That a list holds only a few drafts in memory at once, and that a review takes about as long whatever its clauses resemble, and however many headings the book has.
- That a review takes under half a second when 1,000 contracts have a decision on one of its clauses.

## The code
Start at src/verdicts.stet. share/clauses.stet splits a contract for it, and src/review.stet lays out its answers for the screens in site/src/. A draft's clauses are saved with it, and its review is worked out for each request. Listing 100 open contracts, each with five drafts of 70 clauses, took 0.07 seconds. Giving each of 200 entries 20 headings added about 0.004 seconds to a request.

Decisions are found by an index of their words' hashes, which is built at each start. With 1,000 contracts of 30 decisions each, a review of 70 clauses took 0.01 seconds if its words were new, and 0.05 if all 30,000 decisions were on them.

Drafts from before clauses were saved are read in turn by today's rules on each request, which made that list take 0.35 seconds. A signed one stays signed, even if its review now shows a point that needs a lawyer.

The page uses Stet's look, data tables, diff view, dialogs, tabs, menus, combobox, toasts and icons. It leaves out these parts:
- uploads, since a contract is pasted, and nothing here reads Word files or PDFs.
- panes, since each clause shows its differences in place, which also suits a phone.
- shortcuts, since accepting a clause shouldn't be one stray key away.
- tooltips, since the controls have words on them.
- the combobox's MultiSelect for an entry's headings, since it would cut "Fees, Taxes and Payment" at the comma.

## Putting it online
Stet's pages are experimental. Run `stet accept` whenever the saved types change.

For a hosting service, run `stet release --verify --target x86_64-linux-gnu` and then `stet deploy docker`, which adds a Dockerfile and out/backup. Ship everything in out/, and give it these settings. `stet doc DEPLOY BACKUPS` has the rest.
- HOST=0.0.0.0 serves other machines, and PORT is 8080 by default. HOSTS lists the names that people call it by, separated by commas, such as notes.example.com or a router's nas.lan or nas.fritz.box. The server refuses any other, apart from an address or a local name such as localhost.
- STET_BEHIND_PROXY=https says that a proxy in front of it handles TLS. With no proxy, as on a local network, set it to `none`. Passwords and cookies then travel unencrypted.
- DATA is the folder that it saves in, which has to be on a disk that lasts. After the first start, set DATA_THERE=1, so that it won't start empty if that disk is missing. Back it up with `out/backup --from FOLDER --to NEW_FOLDER`, and never with cp.
- ADMIN_EMAIL and ADMIN_PASSWORD add an admin. Use an address that's yours, since its mail can reset the password. If no admin can sign in, a new address adds another.
- SMTP is the mail relay's HOST:PORT, and SMTP_LOGIN is user:password@HOST if it needs a login. MAIL_FROM is the sender's address, and SITE_URL is where a mail's links lead.
