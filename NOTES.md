# Notes

## Rules that must always hold

### Who may see and do what
| | Salesperson | Lawyer | Admin |
|-|-|-|-|
| Read the clause book | yes | yes | yes |
| Change the clause book | no | yes | yes |
| Paste in a new contract | yes | yes | yes |
| See, revise, drop or sign a contract | their own | any | any |
| Accept or refuse a clause or an omission | no | in any contract, even their own | the same |
| Invite or disable people | no | salespeople | anyone else |
| Give roles | no | no | yes |

Nobody joins without an invitation, and someone who isn't signed in sees nothing. A salesperson is shown nothing of another's contracts, even in a list or a count of earlier decisions.

### The review
1. A clause passes without a lawyer only if it has exactly the words of a wording in the book, of an approved heading, or of one entry's heading and then its wording, apart from spacing and numbering as they're defined below.
2. A mandatory clause that's missing blocks signing until a lawyer accepts that. A clause that merely resembles it doesn't count, unless a lawyer accepted it in its place.
3. An acceptance covers only the words that the lawyer saw, a heading or an opening amount or cross-reference included, in that one contract. An accepted omission is asked again when the draft's words change.
4. Moving or respacing clauses without changing their text, or renumbering a sequence, undoes no decision on a clause or an omission.
5. A contract is marked as signed only when nothing blocks its latest draft.
6. Every decision is in the name of the lawyer who made it. Nobody overrules a decision that they haven't seen.
7. No contract, draft or decision is ever removed, no draft or decision is edited, and a signed contract never changes.
8. Every word and number after a pasted paragraph's label is on the card where a lawyer decides it. If the compared words leave any out, the card has the paragraph as it was pasted in the latest draft, in place of the plain words and above any marked differences.
9. A heading never lets a missing mandatory clause or a refused wording through unreviewed.
    - A paragraph that's only an approved heading supplies no mandatory clause, even if it was accepted in place of one.
    - While a wording stands refused in a contract, bare or under one of its entry's headings, it doesn't pass there by itself under a heading. That clause waits for its own decision, and no omission is listed as well.
10. "Decided before" only informs, and changes no standing and nothing about what may be signed. It has one line for each other contract, with its last decision on exactly the card's words: accepted, accepted in place of ours, or refused. That's the answer as it was given, even if a replacement has since lapsed.
11. The reply gives away no note or alternative, and has the label, the lines and every word and number of what it quotes. That's each refused paragraph as it was pasted in the latest draft, and our preferred wording as the lawyer wrote it. A missing clause's card quotes our wording in the same way.
12. An unsent note never comes back on words that it wasn't typed for. It's put back if its point has the same place and the same words when the lawyer returns, and is otherwise quoted in a notice. An omission's words are the entry's preferred wording.

## Other rules that a user would notice

### Reading a contract
- A draft can have up to 1,000 clauses and 300,000 characters.
- A line with nothing but spaces counts as blank. Titles, signature blocks and headings that aren't approved are clauses like any other.
- Spacing is how much white space there is between words, so "not able" differs from "notable". Capitals, punctuation and the style of quotation marks all count as wording.
- Invisible characters are wording too, and a review spells them out, as in ⟨U+200B⟩. A byte order mark (U+FEFF) is wording inside a word, and spacing anywhere else.
- A paragraph that a revised draft leaves unchanged apart from spacing, number included, is read as it was in the draft before, wherever it now stands. If copies of it were read differently, they keep their readings in order. If a copy has been added or removed, they all get the reading that leaves out least.

### Numbering
At the start of a clause, the first of these that fits applies:
1. "Article", "Clause", "Paragraph", "Section" or "§" with a number, a letter or a Roman numeral is a cross-reference if a small letter, "(", "[" or "{" comes next, as in "Clause 2.2 does not apply." It's wording, open or closed, in a draft and in the book. A label that ends with a colon is never one.
2. A closed label is numbering. That's a number, as in "4.", "4.2.", "4)", "Section 4:" or "Section 2.01.", or a letter or a Roman numeral up to xxxix, as in "(a)", "iv)", "ARTICLE IV:" or "Paragraph (a)". It's also a doubled small letter in brackets, as in "(aa)". So are any small letters, single or doubled, and Roman numerals in either case, that are bracketed and joined to each other or to a number of two or more parts, as in "(a)(i)" and "2.1(a)(ii)". An initial other than I, V or X, as in "J. Smith", is wording.
3. An open number is numbering only if it's in sequence with the nearest clause above or below that starts with a number, open or closed. That's one like 4, 4.2, 1.0, 2.01, 3.1.2 or (4), with or without a word like "Section" before it.

In a sequence:
- It runs down the page. Its next number raises one part by one and drops those after it, or adds parts of 0 or 1, or does both. 2.01 counts as 2.1.
- Numbers in brackets form a sequence of their own, and each kind skips the other. "4)" isn't in brackets.
- A number has up to three digits in its first part and two in each other, so a year or "1.000" is wording. A sequence skips those, and cross-references, letters, Roman numerals and joined labels too.
- A paragraph that's only a number, such as "Article 4", is wording, but counts as a neighbor.

Inside a clause:
- A number at the start of a later line is numbering if it carries on from the clause's label, as 4.1 and 4.2 do from "4.", "4)", "Section 4" or "Section 4:", and 4.2 does from "4.1 (a)". Nothing carries on from "(4)" or from a joined label. An open number with two parts is wording before a unit, a small letter or a bracket, as in "4.2 GB" and "4.2 times".
- Such a number is a cross-reference if the line above ends with a word like "clause", "(Section" or "sub-paragraph". After a plural, it's only one if no capital follows it.
- A cross-reference is wording, and so are the letters of a list.

### The book
- An entry has a preferred wording and up to 30 alternatives, all equally approved. Each is one clause of up to 10,000 characters.
- No two entries share a title or a wording.
- A wording has no neighbors, so an open number at its start is wording. The form says so before it's saved, as it does for a numbered cross-reference, and says to remove the number if it's only a clause number.
- Until it's signed, a contract is checked against the book as it is now. After that it keeps the wordings and headings that it was signed under.

### Headings
- An entry has up to 20 approved headings, and entries may share one. A title isn't a heading, though the sample's entries have theirs as headings.
- A heading is one line of up to 80 characters, as it's typed. It's read as a wording is, less one closing full stop or colon and any space before that, and can't then be empty.
- It's approved as written or all in capitals, with or without one closing full stop or colon. A line break after it is only spacing.
- A paragraph that's only an approved heading passes wherever it stands, unless it was refused. It's shown as a heading, and is paired with no entry. If the same words are also an approved wording, they count as that.
- A longer clause opens with a heading if its first words are one. A heading with no closing mark doesn't count before a small letter, as in "Payment is due", even if an approved wording follows.
- A heading and then a wording, both of one entry, count as an approved wording of that entry.

### Cards and the reply
- A clause that isn't approved is paired with the wording that shares the most keywords with it. If that's under 30%, it's paired with the preferred wording of the entry whose heading it opens with, or else with none. The longest heading wins, and then the entry that the book lists first, which is by title.
- A clause that was accepted in place of a mandatory one stays beside that entry, even if its words are added to another.
- If a clause opens with headings of the entry that it's paired with, its card shows the longest apart and unmarked, and marks the differences in the rest.
- While the customer's version of a mandatory clause is waiting or refused, the omission isn't listed as well.
- The tabs for changes and history show the words that are compared.
- The reply quotes a refused clause, and doesn't name it. It asks for our preferred wording in its place if it's paired with an entry, and otherwise for its removal.

### Decisions
- A lawyer can change a decision until the contract is signed, and the last one stands, even if its lawyer leaves or changes roles.
- A refusal needs a reason. It lasts through revised drafts, and outranks the book if the same words are added to it later. Accepted words that are added to it simply pass, with no decision to change.
- If a mandatory entry's preferred wording changes, its omission or replacement is reviewed again.
- Once a lawyer has decided anything in a contract, only a lawyer can rename it, so that its acceptances aren't reused for another customer. A decision is refused if the contract was renamed after the lawyer's screen was drawn.
- A dropped contract takes no drafts or decisions until it's reopened.
- Until a note is sent, the browser keeps it and its point's words on the device.

### "Add to the book"
- It keeps a clause's label and lines if its words leave out a later number, or if it has a label and a later line starts with a closed one. An open label is closed, as "2.1." or else "Clause 2.1:", so that the same words are approved. Any other clause is filled in as just its words, and so is one that the book would read as other words with its numbers.
- If a clause's own words start like a label, it puts "Clause 1:" before them, so that they're all kept.
- "As an alternative" leaves off the heading that the card shows apart.
- "As a heading" is offered for an accepted clause that could be a heading, and the lawyer chooses the entry. If the clause is one followed by exactly an entry's wording, it opens that entry's form with just the heading. The longest such wording wins.

### "Decided before"
- Only a waiting clause's card has this list, and an empty one isn't shown.
- Open, signed and dropped contracts all count, even if a later draft lost the clause.
- A line gives the lawyer, the date and time, and any note. It links to the contract by its customer and title as they are now, and says if it's signed or dropped.
- The newest decision comes first, and of two in the same millisecond, the newer contract's. After three lines the rest are only counted, as in "and 2 more".
