import ./samples { site_of }

fn difference(first: Str, second: Str, second_name: Str = "b") -> Difference {
  outcomes = site_of([("a", first), (second_name, second)]).outcomes.values()
  outcomes[0].compare(outcomes[1])
}

test "a time or a token is a slight difference, and another title or type is a total one" {
  expect difference("9:59", "9:59") is :same and difference("9:59", "10:00") is :slight
  expect difference(">c?token=1", ">c?token=2") is :slight
  expect difference(">c", ">sign-in") is :large and difference("", " ".repeat(100)) is :large
  expect difference("<title>A</title>", "<title>B</title>") is :total
  expect difference("", "", "b.png") is :total and difference("", each("404", ">c")) is :total
}
