import ./helpers { terms_of }

expect "{borderline_rate(Plan(terms_of("2% 8% 5% 10%"), 1))}" == "4.36%"
expect chance_text(terms_of("2% 8% 1% 10%"), 0.012345) == "1.2%"
expect chance_text(terms_of("2% 8% 5% 0.05%"), 0.000432) == "0.043%"

test "the borderline rate is between the given ones" (terms: Terms) {
  expect terms.acceptable.parts <= borderline_rate(Plan(terms, 1)).parts <= terms.unacceptable.parts
}

fn warnings_for(text: Str, max_sample: Int) -> List<Text> {
  terms = terms_of(text)
  Outlook(Plan(terms, max_sample)).warnings(terms)
}

expect warnings_for("2% 8% 5% 10%", 300).is_empty()
expect warnings_for("25% 75% 10% 10%", 300).is_empty()  // Its risks are exactly 10%.

expect warnings_for("2% 8% 5% 10%", 100)
  == ["Many reviews will end with no verdict. A larger maximum sample would help."]

// One result decides these plans and the other doesn't, so the share with no verdict is its chance.
test "the warning starts just over 10% with no verdict, at either rate" {
  expect warnings_for(each("1% 10% 0.1% 95%", "90% 99% 95% 0.1%"), 1).is_empty()
  expect warnings_for(each("1% 10.001% 0.1% 95%", "89.999% 99% 95% 0.1%"), 1)
    == ["Many reviews will end with no verdict. A larger maximum sample would help."]
}

// The first file decides these plans, so their risks are just that file's chances.
test "a risk that's above the one asked for is pointed out" {
  expect warnings_for("30% 95% 25% 30%", 10)
    == ["The real risk of rejecting an acceptable batch is 30.0%, above the 25% asked for."]
  expect warnings_for("5% 70% 30% 25%", 10)
    == ["The real risk of accepting an unacceptable batch is 30.0%, above the 25% asked for."]
}

test "a slight excess isn't rounded away" {
  expect warnings_for("25.002% 95% 25% 30%", 10)
    == ["The real risk of rejecting an acceptable batch is 25.002%, above the 25% asked for."]
}
