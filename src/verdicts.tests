const payment = Standard {
  id: "pay",
  title: "Payment",
  is_mandatory: true,
  wordings: ["Pay in 30.", "Pay in 45."],
  headings: ["Fees", "FEES"],
}

const press = Standard {
  id: "press",
  title: "Press",
  is_mandatory: false,
  wordings: ["No press."],
  headings: ["Media", "MEDIA"],
}

const book = Book([payment, press])

fn facts(clauses: List<Text>, decisions: List<Decision> = []) -> Facts {
  Facts { clauses, book, decisions }
}

fn on_clause(words: Text, verdict: Verdict) -> Decision {
  Decision { subject: :clause(words), verdict }
}

fn on_omission(verdict: Verdict, draft: List<Text>) -> Decision {
  Decision {
    subject: :omission(payment.requirement()),
    verdict,
    fingerprint: facts(draft).fingerprint(),
  }
}

test "only an exact wording passes by itself" {
  expect facts([each("Pay in 30.", "Pay in 45.")]).may_sign()
  near = each("Pay in 90.", "pay in 30.", "Pay in 30", "Pay in 30. Or not.", "P\u{430}y in 30.")
  expect facts([near]).clause_standing(near) is :waiting
}

test "the last decision on a clause stands, and a refusal outranks the book" {
  (yes, no) = (on_clause("Odd.", :accepted), on_clause("Odd.", :refused))
  expect facts(["Pay in 30.", "Odd."], decisions: [no, yes]).may_sign()
  expect not facts(["Pay in 30.", "Odd."], decisions: [yes, no]).may_sign()
  expect not facts(["Pay in 30."], decisions: [on_clause("Pay in 30.", :refused)]).may_sign()
}

test "an accepted clause only replaces a mandatory one if the lawyer said so" {
  plain = on_clause("Pay in 90.", :accepted)
  replacing = Decision { ..plain, in_place_of: payment.requirement() }
  expect facts(["Pay in 90."], decisions: [plain]).is_missing(payment)
  expect facts(["Pay in 90."], decisions: [replacing]).may_sign()
  expect facts(["No press."], decisions: [replacing]).is_missing(payment)
}

test "an accepted omission survives a new order, but not new words" {
  decisions: List<Decision> = [on_omission(:accepted, ["A.", "B."])]
  expect facts(["B.", "A."], decisions: decisions).omission_standing(payment) is :accepted
  revised: List<Text> =
    each(["A."], ["A.", "C."], ["A.", "B.", "C."], ["A. B."], ["A.", "B.", "B."])
  expect facts(revised, decisions: decisions).omission_standing(payment) is :waiting
}

// Saved decisions hold fingerprints, so a new formula would undo every accepted omission.
test "a fingerprint is the one that earlier releases saved" {
  expect facts(["B.", "A."]).fingerprint()
    == "5388612c1cb755ff662e3b0ca315a31297d204245a7a64fa4e606449140f2e55"
}

test "a refused omission stays refused in a revised draft" {
  expect facts(["B."], decisions: [on_omission(:refused, ["A."])]).omission_standing(payment)
    is :refused
}

test "rewording a mandatory entry brings its omission back for review" {
  waived = facts(["No press."], decisions: [on_omission(:accepted, ["No press."])])
  expect waived.may_sign()
  expect waived.omission_standing(Standard { ..payment, wordings: ["Pay now."] }) is :waiting
}

test "an empty draft can't be signed, even with an empty book" {
  empty = Book([])
  expect not Facts { clauses: [], book: empty, decisions: [] }.may_sign()
}

// ## Headings

test "a wording passes under a heading of its own entry, and under nothing else" {
  expect facts([each("Fees Pay in 30.", "Fees. Pay in 45.", "FEES: Pay in 30.")]).may_sign()
  near = each(
    "fees. Pay in 30.",
    "Fees.Pay in 30.",
    "Fees.. Pay in 30.",
    "Fees; Pay in 30.",
    "Fees . Pay in 30.",
    "Media. Pay in 30.",
    "Payment. Pay in 30.",
    "FEES. PAY IN 30.",
  )
  expect facts([near]).clause_standing(near) is :waiting and facts([near]).is_missing(payment)
}

test "a heading with no closing mark doesn't count before a small letter" {
  wording = each("are due.", "éventuels.")
  fees = Standard { ..payment, wordings: [wording] }
  expect fees.approves("Fees: {wording}") and not fees.approves("Fees {wording}")
}

test "a refused wording waits under a heading, until either one is accepted" {
  (headed, refused) = ("Fees. Pay in 45.", each("Pay in 45.", "FEES: Pay in 45."))
  refusal = on_clause(refused, :refused)
  judged = facts([headed], decisions: [refusal])
  expect judged.clause_standing(headed) is :waiting and not judged.is_missing(payment)
  expect judged.clause_standing("Fees. Pay in 30.") is :standard
  expect facts([headed], decisions: [refusal, on_clause(each(headed, refused), :accepted)])
    .may_sign()
}

test "refusing a wording under the wrong heading doesn't hold it up under the right one" {
  decisions: List<Decision> = [on_clause("Media. Pay in 30.", :refused)]
  expect facts(["Fees. Pay in 30."], decisions: decisions).may_sign()
}

test "a lone heading passes unless it's refused, and supplies nothing even in place of ours" {
  heading = each("Fees", "Fees.", "FEES:", "Media")
  expect facts([heading, "Pay in 30."]).may_sign()
  expect not facts([heading, "Pay in 30."], decisions: [on_clause(heading, :refused)]).may_sign()
  replacing = Decision { ..on_clause(heading, :accepted), in_place_of: payment.requirement() }
  expect facts([heading], decisions: [replacing]).is_missing(payment)
  expect facts([]).clause_standing(each("fees", "Fees..", "Fees;", "Fees Media", ":")) is :waiting
}

test "a wording that's also a heading still supplies its entry, and still can't hide a refusal" {
  both = Book([payment, Standard { ..press, headings: ["Pay in 30", "Fees. Pay in 45"] }])
  expect Facts { clauses: ["Pay in 30."], book: both, decisions: [] }.may_sign()
  decisions: List<Decision> = [on_clause("Pay in 45.", :refused)]
  expect not Facts { clauses: ["Fees. Pay in 45."], book: both, decisions }.may_sign()
}
