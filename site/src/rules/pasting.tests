test "a cell with a line break in it doesn't become a second proposal" {
  expect read_proposals("Apiary\t\"Ana\nof the \"\"Hive\"\"\"\nBakery\tBen\n") == [
    Proposal { title: "Apiary", detail: `Ana of the "Hive"` },
    Proposal { title: "Bakery", detail: "Ben" },
  ]
}
