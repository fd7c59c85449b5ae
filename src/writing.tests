import ./helpers { at, small_shop }

test "only the lines of a step that moved are rewritten" {
  newline = each("\n", "\r\n")
  text = "# Ask about  buttons.\n\n{small_shop}".replace("\n", newline)
  moved = text.replace("08 15:30-17:30", "09 09:00-11:00")
  plan = reading.read_workbook(moved).book
  expect revise(text, reading.read_workbook(text), none, plan, at("07 09:00")) == moved
}
