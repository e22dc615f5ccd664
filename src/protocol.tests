expect parse("") fails :unknown
expect parse("add b1 polo collar 20") fails :unknown

test "a bundle needs a ticket, a job and a size in range" {
  arguments = each(
    "b1 polo collar",
    "b1 polo collar 20 more",
    "b1 polo collar 0",
    "b1 polo collar -1",
    "b1 polo collar 10001",
    "b1 polo collar 99999999999999999999",
    "b1 po:lo collar 20",
    "a-ticket-of-forty-one-characters-12345678 polo collar 20",
  )
  expect parse("ADD {arguments}") fails :bad
}
