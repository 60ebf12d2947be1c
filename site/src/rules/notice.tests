import ./samples { review_of }

test "a language that's left out is explained by the direction that it lacks" {
  found = review_of(["english>zulu", "xhosa>english"], [:zulu, :xhosa, :sign])
  expect languages_line(found) == "You can take part in English."
  expect cautions(found) == [
    "isiZulu is left out, since it isn't carried into English.",
    "isiXhosa is left out, since English isn't carried into it.",
    "SASL is left out, since it's carried neither to nor from English.",
  ]
}

test "advertised languages that can't reach each other are pointed out" {
  found = review_of(["english=zulu", "english=sign"], [:zulu, :sign], relays: 0)
  expect languages_line(found)
    == "You can take part in English, isiZulu or South African Sign Language."
  expect cautions(found) == [
    "isiZulu is advertised, but doesn't reach SASL.",
    "SASL is advertised, but doesn't reach isiZulu.",
  ]
}

test "a hearing that lists only the chair's language is pointed out" {
  expect cautions(review_of([], [])) == ["Only the chair's language is listed."]
}
