# Clausebook

Clausebook compares a customer's contract with the company's approved clauses, and sends only the unfamiliar or missing parts to a lawyer.

- **Lawyers** keep a book of approved wordings, and mark some entries as mandatory. Their queue has each unfamiliar clause beside the closest entry, with the differing words marked, and each omission. They accept or refuse it, and can add what they've accepted to the book.
- **Salespeople** paste in a contract, and see what blocks signing as the lawyers decide. They can draft a reply to the customer, paste in revised drafts, compare those, and mark a clear contract as signed.

NOTES.md has the rules, and a question for the owner.

## Clause numbers, and their limits
Numbering is ignored when clauses are compared. A closed label such as "4." or "Section 4:" is always numbering. An open number such as 4, 4.2 or (4) is numbering only if it's in sequence with the nearest numbered clause above or below. So:
- **An amount that happens to fall in sequence is taken for a clause number.** Below clause 2, "3 Users are included." is read as "Users are included."
- **A clause number out of sequence goes to a lawyer,** as 4.2 and 9.7 do in a contract that has only those two. A paragraph that a revision leaves unchanged is read as before, so correcting its neighbor doesn't clear it. Writing "4.2." does.

A wording in the book has no neighbors, so an open number at its start is wording.

## Starting it

    ADMIN_EMAIL=you@example.com ADMIN_PASSWORD=a-long-password stet run --watch

That needs Node 22.15 or later. Sign in at http://127.0.0.1:8081, open the clause book, and load the sample to try it. Everyone else joins by an invitation from the People screen, and `stet run` prints that mail. Any admin can demote or disable the others. The app sends no mail about reviews.

## What's proved
`stet prove --thorough` shows these, given the words that a draft and the book were split into (src/verdicts.stet):
- A clause passes by itself exactly when its words are in the book and no refusal of them stands.
- Any other clause passes exactly when the last decision on those very words accepted them, wherever it is in the draft.
- A draft may be signed exactly when it has clauses, they all pass, and each mandatory entry is there word for word, has been replaced by a lawyer, or has had its omission accepted.

Given the number that each clause starts with, an open one counts as wording exactly when it's in sequence with neither its nearest neighbor of the same kind above nor the one below (share/numbering.stet). Which number may follow which is only tested.

It also shows that no mutation can break these, which are checked on every save as well (src/state.stet):
- A contract is only marked as signed if its latest draft may be signed. After that it doesn't change, and gets no drafts or decisions.
- Only a lawyer changes the book or decides, and each decision is in their own name.
- A salesperson changes only their own contracts.
- No draft or decision is edited or removed.

A query or a mutation can only look inside a contract for its owner or a lawyer (src/access.stet). Which rank counts as a lawyer's is only tested.

## What's only tested
`stet test --thorough --scripts` covers the rest:
- Splitting a contract, finding its numbers, taking out numbering and spacing, and saving those clauses with the draft. The proofs above rely on this.
- Reading an unchanged paragraph as it was in the draft before.
- Telling that a draft's clauses have only moved, so that an accepted omission still holds.
- Fetching a contract's latest draft, its decisions and the book for a review, and keeping a signed one's book.
- That a decision is saved for the words and the draft that were on the lawyer's screen.
- Finding the closest entry, marking the differences, and all that the page shows.
- Screens that are out of date, people acting at once, lost replies, crashes and the largest draft.

## The code
Start at src/verdicts.stet. share/clauses.stet splits a contract for it, and src/review.stet lays out its answers for the screens in site/src/. A draft's clauses are saved with it, and its review is worked out for each request. Listing 100 open contracts, each with five drafts of 70 clauses, took 0.07 seconds.

Drafts from before clauses were saved are read in turn by today's rules on each request, which made that list take 0.35 seconds. A signed one stays signed, even if its review now shows a point that needs a lawyer.

The page uses Stet's look, data tables, diff view, dialogs, tabs, menus, toasts and icons. It leaves out these parts:
- uploads, since a contract is pasted, and nothing here reads Word files or PDFs.
- panes, since each clause shows its differences in place, which also suits a phone.
- shortcuts, since accepting a clause shouldn't be one stray key away.
- tooltips and combobox, since the controls have words on them, and no list of choices is long.

## Putting it online
Stet's pages are experimental. Run `stet accept` whenever the saved types change.

For a hosting service, run `stet release --verify --target x86_64-linux-gnu` and then `stet deploy docker`, which adds a Dockerfile and out/backup. Ship everything in out/, and give it these settings. `stet doc DEPLOY BACKUPS` has the rest.
- HOST=0.0.0.0 serves other machines, and PORT is 8080 by default. HOSTS lists the names that people call it by, separated by commas, such as notes.example.com or a router's nas.lan or nas.fritz.box. The server refuses any other, apart from an address or a local name such as localhost.
- STET_BEHIND_PROXY=https says that a proxy in front of it handles TLS. With no proxy, as on a local network, set it to `none`. Passwords and cookies then travel unencrypted.
- DATA is the folder that it saves in, which has to be on a disk that lasts. After the first start, set DATA_THERE=1, so that it won't start empty if that disk is missing. Back it up with `out/backup --from FOLDER --to NEW_FOLDER`, and never with cp.
- ADMIN_EMAIL and ADMIN_PASSWORD add an admin. Use an address that's yours, since its mail can reset the password. If no admin can sign in, a new address adds another.
- SMTP is the mail relay's HOST:PORT, and SMTP_LOGIN is user:password@HOST if it needs a login. MAIL_FROM is the sender's address, and SITE_URL is where a mail's links lead.
