test "names that read the same are numbered" {
  (first, second) = each(("Élise", "élise"), ("Zoë", "Zoe\u{308}"), ("Jo Ann", "Jo  Ann"))
  expect shown_name(Both { first, second }, :first) == "{first} 1"
}

expect shown_name(Both { first: "\u{200b}", second: "Ben" }, :first) == "Player 1"
