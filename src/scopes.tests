import ./helpers { date }

test "each kind of scope covers just what it names" {
  lot = Lot("joint", "VOO", date("2020-01-01"), 1, 1)
  for (word, is_covered) in [
    ("lot:a", true),
    ("lot:joint", false),
    ("account:joint", true),
    ("account:a", false),
    ("security:VOO", true),
    ("security:IVV", false),
    ("holding:joint:VOO", true),
    ("holding:joint:IVV", false),
    ("holding:kim:VOO", false),
  ] {
    expect Scope.read(word) is some(scope)
      and scope.covers("a", lot) == is_covered
      and "{scope}" == word
  }
}
