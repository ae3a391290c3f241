test "a heading is read as a wording is, less its closing mark" {
  expect words_of(each("Fees due", "4. Fees  due.", "Section 4: Fees\u{a0}due:", " Fees due : "))
    == "Fees due"
  expect words_of("4.2 Fees") == "4.2 Fees" and words_of("Fees etc.:") == "Fees etc."
}
