test "a name is the same in any case, and with a leading @ or spaces around it" {
  expect person(each("Ann", "@ANN", " @ann ")) == "ann"
}
