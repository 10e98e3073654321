test "a quotation is read back as one quote, without the quotes that were in it" {
  expect blocks(quotation("Bo", "> Ann wrote:\n> Help\n\nBeer.\nOr wool.") + "Thanks!") == [
    Block { is_quote: true, text: "Bo wrote:\nBeer.\nOr wool." },
    Block { is_quote: false, text: "Thanks!" },
  ]
}
