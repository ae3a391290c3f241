# Clausebook

Clausebook checks a customer's contract against your company's approved clauses, and sends only the unfamiliar or missing parts to a lawyer. It's a web app for a small team.

Lawyers keep a book of approved wordings, and mark some of them as mandatory. A salesperson pastes in a contract, and each clause that matches the book passes at once. A lawyer accepts or refuses the rest. The salesperson sees what still blocks signing, takes that back to the customer, and pastes in the next draft.

## Running it
You need Stet, and Node 22.15 or later. Run this in the project's folder:

    ADMIN_EMAIL=you@example.com ADMIN_PASSWORD=a-long-password stet run --watch

Then open http://127.0.0.1:8081, and sign in with that address and password. You're an admin, so you can do all that a lawyer or a salesperson can.

Everyone else joins by an invitation from the People screen, and `stet run` prints that mail. Any admin can demote or disable the others. The app sends no mail about reviews.

## One contract, from pasting to signing
1. Click **Clause book** and then **New entry**. Give it the title "Payment", tick **Mandatory in every contract**, enter this as its preferred wording, and click **Save**.

       The Customer shall pay each invoice within 30 days.

2. Click **Contracts** and then **Check a contract**. Enter the customer "Acme" and the title "Services agreement", paste in this text, and click **Check it**. The blank line separates the clauses.

       1. The Customer shall pay each invoice within 60 days.

       2. The Customer may audit the Supplier once a year.

   The screen says "2 points block signing". Clause 1 is shown beside your wording, with 30 struck out and 60 underlined. Clause 2 is "Not in the book".

3. On clause 1, type the note "We need 30 days." and click **Refuse**. On clause 2, click **Accept**.

4. Click **Draft a reply** to get this message for the customer, and then click **Close**.

       Thank you for your draft. We need these changes before we can sign.

       Please replace this:
       “1. The Customer shall pay each invoice within 60 days.”
       with this:
       “The Customer shall pay each invoice within 30 days.”

5. Acme agrees, and also reorders its clauses. Click **Paste a revised draft**, paste in this text, and click **Check it**.

       1. The Customer may audit the Supplier once a year.

       2. The Customer shall pay each invoice within 30 days.

   The screen says "Ready to sign". The audit clause has only moved, so it's still accepted, and the payment clause now matches the book.

6. Click **Mark as signed** and then **It's signed**. The list of contracts now has Acme as "Signed".

For a larger example, start with an empty book, and click **Load a sample book and contract** there. NOTES.md has the full rules, such as what counts as numbering or as a heading.

## What's proved
`stet prove --thorough` shows that the following holds for every input, in calls that don't panic. It takes the store's word for what's in its tables. The proofs stop short of the screen, so it's only tested that the page is sent these answers and draws them.

**Splitting a contract loses only spacing and numbering.** This starts from a text's lines and the words on each (share/clauses.stet and share/numbering.stet).
- There's one clause for each paragraph, in order, with all of its words in order. All that can be left out is a label of up to two words at its start, and that label's sub-numbers, such as 4.2 in clause 4. A label is a number, a closed letter, a closed Roman numeral or one like "(aa)" or "2.1(a)(ii)", perhaps after a number or a word like "Section". "401(k)" and "(AA)" aren't labels.
- Whether an opening word that ends with a bracket, such as "(ii)", has the form of a label doesn't depend on the words after it.
- A new or changed paragraph keeps all of its words if it opens with a cross-reference, as "Clause 2.2 applies" does, and a sequence skips it. Here that means a word like "Clause", a word with no closing colon, and then a letter from a to z or an opening bracket.
- In any other new or changed paragraph, an open number at the start, such as 4.2 with no full stop after it, is kept as wording unless it's in sequence with its nearest neighbor above or below. If it is in sequence, a bare one is taken off, provided that a word follows it.
- A paragraph that a revision leaves unchanged is read as it was before. If the paragraphs were only moved or respaced, the draft has the same clauses.

**Only approved or accepted words pass.** This starts from those clauses, that one contract's decisions, and the words of the book's wordings and headings (src/entries.stet and src/verdicts.stet).
- A heading counts as written or in capitals, with or without one closing full stop or colon, and in no other way. With no mark, it doesn't count before a letter from a to z.
- A clause passes by itself exactly when it's a wording, a heading, or one entry's heading and then its wording, and no refusal stands in the way. That's a refusal of those very words, or for a wording under a heading, of that wording, bare or under any of its entry's headings.
- Any other clause passes exactly when the last decision on those very words, heading included, accepted them, wherever it is in the draft.
- A wording that stands refused is never signed under its entry's heading unless a lawyer has accepted the two together.
- A paragraph that's only a heading never makes up for a missing entry, whatever was decided.
- A draft may be signed exactly when it has clauses, they all pass, and each mandatory entry is there word for word (bare or under its own heading), has been replaced by a lawyer, or has had its omission accepted. Their order makes no difference.
- An accepted omission only covers drafts with the same clauses, in any order. Drafts are compared by a SHA-256 hash, so this assumes that two never collide.
- No revision undoes a refused omission.

**A review hides no clause** (src/review.stet and src/cards.stet).
- Every clause gets a card, with its standing and every word and number after its label. The card is also given lines that have every word and number of its paragraph in the latest draft, label included, in order. It's only tested that they break where the pasted ones did, and that the card's name has the label.
- A review finds something waiting or refused exactly when the draft may not be signed. For each mandatory entry that isn't there word for word, it finds an omission, or a clause paired with that entry, that's waiting, accepted or refused. It's only tested that those omissions then get cards.

**Deciding and signing go by what's saved** (src/state.stet, src/deciding.stet and src/closing.stet).
- Signing goes by the contract's latest draft, all of its decisions in order, and the whole book.
- A decision is saved with the answer and the words that the lawyer's page sent, and a refusal has a reason. It isn't saved if the page had an earlier draft, another customer or title, or didn't know of the last decision on that point.
- Signing succeeds exactly when the owner or a lawyer asks it of an open contract's latest draft, and that draft may be signed.
- At signing, each of the draft's saved clauses is approved by the book or was accepted, and none stands refused. Each mandatory entry is there, or a lawyer has at some time accepted doing without it. This is proved separately, from the saved rows.

**"Decided before" is accurate, and only informs.** That's a card's list of how the same words were decided in other contracts (src/precedents.stet, src/cards.stet and src/main.stet).
- Only a waiting clause's card is given a list. Each line is another contract's last decision on exactly the card's words, with its answer, lawyer, time and note, and that contract's customer, title and stage as they are now.
- The lines are the three newest, or all if there are fewer, with the newest first and no contract twice. The search counts the rest exactly, but it's only tested that the card gets that count.
- A contract is only listed or counted for its owner or a lawyer.
- The list changes no card's standing, and deciding and signing never look it up.

**Nothing done in the app can break these rules,** which are checked on every save as well (src/state.stet).
- A new draft is saved with the clauses that splitting gives for its text, in the light of the draft before. So it loses no words, provided that the earlier drafts lost none. It's only tested that the saved text is what was pasted.
- A decision is for the latest draft, and is about one of its clauses or a mandatory entry.
- A contract is only marked as signed if its latest draft may be signed, and after that it doesn't change, and gets no drafts or decisions. A list of entries is saved with it, but it's only tested that those are the book's.
- Only a lawyer changes the book or decides, and each decision is in their own name.
- A salesperson changes only their own contracts, and can't rename one after a decision. A contract keeps its owner.
- No draft or decision is edited or removed, and they're numbered with no gaps.

**A contract's names, drafts and decisions are only read for its owner or a lawyer** (src/access.stet). That doesn't cover whether it exists, whose it is, or the index of which words were decided in it.

Two more rules aren't proved, but are checked as the server runs. Only a lawyer can set someone else's name, and a release won't start on older data whose drafts or decisions have a gap in their numbers. Nothing else about older rows is checked, so the clauses that an earlier release saved are taken as they are.

## What's only tested
`stet test --thorough --scripts` covers the rest, including the example above. The proofs rely on these tested parts:
- A text's lines and words are found correctly, no word holds a line break, and paragraphs are counted correctly for the limits.
- The right words count as being like "Section". Other small letters such as é make a cross-reference, and nothing else does. Cross-references on later lines are recognized, and "4)" and "Section 4:" count as neighbors.
- A heading that a lawyer has typed is read correctly, and an empty one is refused. Other small letters such as é stop one that has no closing mark, and nothing else does.
- Signing in works, and the right ranks count as a lawyer's.

These are only tested too:
- Every kind of label is taken off, and only the right letters, Roman numerals and numbers under a label are. So it's only tested that renumbering undoes no decision.
- A valid decision or revision is accepted, and the page sends back the question that it showed.
- A signed contract's review stays as it was, and no two entries share a title or a wording.
- Nothing that the server sends tells a salesperson of another's contract, even that it exists.
- A card has the closest entry, its heading apart and the differences marked, and every other screen shows what it should. That includes the order of two decisions in the same millisecond.
- The reply quotes each refused paragraph, and has no note or alternative. It has our wording as it was written, and so does a missing clause's card.
- "Add to the book" keeps a clause's inner numbers and approves just its words, and "As a heading" offers the right heading.
- An unsent note only comes back on the words that it was typed for, and is otherwise quoted.
- People can act at once. src/model.tests compares the server with a plain model, on up to three drawn actions at a time and on each pair of rival ones. Two lawyers deciding, and a signing against a refusal, each race about 2,000 times.
- The app copes with screens that are out of date, lost replies, crashes and the largest draft.
- A list holds only a few drafts in memory at once. A review takes about as long whatever its clauses resemble and however many headings the book has, and under half a second when 1,000 contracts have a decision on one of its clauses.

## Limits

### A change can pass without a lawyer
- An acceptance survives a move, even one that changes what the clause refers to or stands under. Likewise, deleting a lead-in such as "We shall not:" leaves its items accepted. So a lawyer should read the Changes tab of a draft that has been reordered or cut.
- Two approved wordings that contradict each other can be signed together.
- An amount that falls in sequence with one neighbor is taken for a clause number, as in "3 Users are included." below clause 2.
- Letters and Roman numerals need no sequence, so "V. Patel signs." stays accepted as "I. Patel signs." The same goes for "(xx) days" and "2.1(a) does not apply."
- An opening reference before a capital can be taken for a label, so "Clause (b) Liability does not apply." stays accepted with (c).
- A reference or an amount that wraps onto a new line isn't compared if it could be the next sub-number, as in "4.1 Credits" in clause 4. It's still on the card.
- A lone heading isn't checked against what stands under it.
- A heading with no closing mark may read as part of its sentence. If "Late" is a heading of "Fees are waived.", then "Late Fees are waived." passes.
- Refusing a wording under a heading doesn't refuse the bare wording, which passes once it's in the book.
- A lawyer can accept an unapproved heading in place of a mandatory clause.

### A lawyer can be asked about what's only numbering
- A label that looks like a cross-reference is wording, as in "Section 4.2 (a)" or "Section 3 provide the Services;", and its neighbors may then fall out of sequence. A colon after the number mends that.
- Some labels are always wording: "4(a)", "(AA)", "(xl)" and above, "§4.", "4.The" and "Clause (a):".
- The letter in "A. Payment." is read as an initial.
- A clause number that's out of sequence is wording, and correcting its neighbor doesn't clear it. Writing "4.2." does.
- Renumbering a paragraph that's only a number, such as "Article 4", asks about it again, and about any accepted omission.
- A later line's number is wording under a label like "(4)", and wherever it's read as an amount, as it is in "4.1 Business Continuity".
- A wording that starts with "(a)" waits under its own heading, unless the "(a)" is left out.

### A screen can leave something out
- The reply trusts the pairing, so it may ask to replace a clause that should just be removed. It can offer refused words that have become the preferred wording, and it doesn't update while it's open.
- The Changes tab hides a change that was taken for a label, and the "Ours" tab leaves out inner numbers.
- The history has no renames or drops, and names a repeated paragraph by its first copy.
- "Decided before" misses words that differ by a heading or a comma, or that an earlier release read differently. Its order goes by the server's clock, even if that has been set back.

### Saved data keeps its past
- A saved paragraph keeps its reading and its acceptance until it's edited or renumbered, even if a release has since changed the rules.
- The book is always read by today's rules, so a clause or an omission that used to pass may wait again. If two wordings now read the same, one has to go before its entry can be saved. A signed contract stays signed, even if its review now shows a point that needs a lawyer.
- A few of the first release's decisions no longer apply.
- Earlier releases dropped a wording's inner numbers in "Add to the book", which a lawyer can put back, and in a signed contract's missing clauses. Their entries have no headings until a lawyer adds some.
- Nothing is deleted, and there's no limit on what an invited person may store, so they could fill the server's memory.

## The code
The server is in src/, the page is in site/src/, and share/ has what both use. Start at src/verdicts.stet, which decides what passes. share/clauses.stet splits a contract for it, src/review.stet lists the points that a lawyer may have to decide, and src/cards.stet makes a card of each.

A draft's clauses are saved with it, and its review is worked out for each request. The largest draft's review takes about 0.04 seconds, and listing 100 open contracts of 70 clauses against a book of 200 entries takes about 0.2. The earliest releases' drafts have no saved clauses, and are slower to list.

The page uses Stet's look, data tables, diff view, dialogs, tabs, menus, combobox, toasts and icons. It leaves out these parts:
- uploads, since a contract is pasted, and nothing here reads Word files or PDFs.
- panes, since each clause shows its differences in place, which also suits a phone.
- shortcuts, since accepting a clause shouldn't be one stray key away.
- tooltips, since the controls have words on them.
- the combobox's MultiSelect for an entry's headings, since it would cut "Fees, Taxes and Payment" at the comma.

## Putting it online
Stet's pages are experimental. Run `stet accept` whenever the saved types change.

For a hosting service, run `stet release --verify --target x86_64-linux-gnu` and then `stet deploy docker`, which adds a Dockerfile and out/backup. Ship everything in out/, and give it these settings. `stet doc DEPLOY BACKUPS` has the rest.
- HOST=0.0.0.0 serves other machines, and PORT is 8080 by default. HOSTS lists the names that people call it by, separated by commas, such as notes.example.com or a router's nas.lan or nas.fritz.box. The server refuses any other, apart from an address or a local name such as localhost.
- STET_BEHIND_PROXY=https says that a proxy in front of it handles TLS. With no proxy, as on a local network, set it to `none`. Passwords and cookies then travel unencrypted.
- DATA is the folder that it saves in, which has to be on a disk that lasts. After the first start, set DATA_THERE=1, so that it won't start empty if that disk is missing. Back it up with `out/backup --from FOLDER --to NEW_FOLDER`, and never with cp.
- ADMIN_EMAIL and ADMIN_PASSWORD add an admin. Use an address that's yours, since its mail can reset the password. If no admin can sign in, a new address adds another.
- SMTP is the mail relay's HOST:PORT, and SMTP_LOGIN is user:password@HOST if it needs a login. MAIL_FROM is the sender's address, and SITE_URL is where a mail's links lead.
