import ./helpers { number }

test "each row is a household with its facts" {
  households = parse_households("\u{feff}household, rent\r\n\"Ada, alone\", 950.50\r\n\r\nBo,0\r\n")
  expect households == [
    Household { line: 2, name: "Ada, alone", facts: Map.of_pairs([("rent", number("950.5"))]) },
    Household { line: 4, name: "Bo", facts: Map.of_pairs([("rent", number("0"))]) },
  ]
}

test "a household needs no facts" { expect parse_households("household\nAda").size == 1 }

test "a mistake is reported with its line" {
  (text, line, message) = each(
    ("", 1, "the first column has to be called household"),
    ("name,rent\nAda,1", 1, "the first column has to be called household"),
    ("household,rent\n", 1, "there are no households"),
    ("household,earnings\nAda,1", 1, "`earnings` can't be the name of a fact"),
    ("household,weekly rent\nAda,1", 1, "`weekly rent` can't be the name of a fact"),
    ("household,rent, rent\nAda,1,2", 1, "`rent` can't be the name of a fact"),
    ("household,rent\nAda,1\nBo,", 3, "rent has to be a number, such as 2, 950.50 or 34%"),
    ("household,rent\n,1", 2, "the household has no name"),
    ("household\nAda\nAda", 3, "there's already a household named Ada"),
  )
  expect parse_households(text) fails Mistake { line, message }
}

test "a row has to have a cell for each column" {
  expect parse_households(each("household,rent\nAda", "household,rent\nAda,1,000")) fails Mistake {
    line: 2,
    ..,
  }
}
