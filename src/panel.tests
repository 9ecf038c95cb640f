fn reader(expertise: List<Text>) -> Reader { Reader { id: "someone", expertise } }

test "enough people aren't a panel while a subject lacks a reader" {
  expect needs(2, ["bees", "statistics"], [reader(["bees"]), reader(["bees", "ants"])])
    == [:reader("statistics")]
}

test "one reader of every subject isn't a panel of three" {
  expect needs(3, ["bees", "statistics"], [reader(["statistics", "bees"])]) == [:seats(2)]
}

test "a panel may be larger than required" {
  expect needs(1, ["bees", "statistics"], [reader(["bees"]), reader(["statistics"])]).is_empty()
}
