expect parse("") fails :unknown
expect parse("add b1 polo collar 20") fails :unknown

test "a bundle needs a ticket, a job and a size in range" {
  arguments = each(
    "b1 polo collar",
    "b1 polo collar 20 more",
    "b1 polo collar 0",
    "b1 polo collar -1",
    "b1 polo collar 10001",
    "b1 polo collar 99999999999999999999",
    "b1 po:lo collar 20",
    "a-ticket-of-forty-one-characters-12345678 polo collar 20",
  )
  expect parse("ADD {arguments}") fails :bad
}

test "a report's queues have to be whole, in range and for different jobs" {
  queues = each(
    "polo:collar:1:1",
    "polo:collar:1:1:1:1",
    "polo::1:1:1",
    "-:collar:1:1:1",
    "polo:collar:10000001:1:1",
    "polo:collar:1:1001:1",
    "polo:collar:1:1:1441",
    "polo:collar:1:1:1 polo:collar:2:2:2",
  )
  expect parse("REPORT 0 100 polo {queues}") fails :bad
}

test "a report has at most 64 queues" {
  queues = List.filled_by(64, number => "polo:seam-{number}:0:1:0").join(" ")
  expect parse("REPORT 0 100 polo {queues}") is :command(_)
  expect parse("REPORT 0 100 polo {queues} tee:hem:0:1:0") fails :limit
}

expect parse("PLANS line-1") fails :bad

test "a plan needs a station, a number, and steps that are whole and in range" {
  arguments = each(
    "",
    "line-1",
    "line-1 tee:1",
    "line-1 -1",
    "- 0",
    "line-1 0 tee",
    "line-1 0 tee:",
    "line-1 0 :1",
    "line-1 0 -:1",
    "line-1 0 tee:1:1",
    "line-1 0 tee:10000001",
  )
  expect parse("PLAN {arguments}") fails :bad
}

test "a correction needs a ticket, and two labels that are whole and in range" {
  label = each(
    "",
    "polo:hem",
    "polo:hem:20:1",
    "polo::20",
    "-:hem:20",
    "polo:hem:0",
    "polo:hem:-1",
    "polo:hem:10001",
    "polo:hem:20 polo:hem:20",
  )
  expect parse("CORRECT b1 {label} polo:hem:20") fails :bad
  expect parse("CORRECT b1 polo:hem:20 {label}") fails :bad
}

expect parse("CORRECT - polo:hem:20 polo:hem:25") fails :bad
expect parse("CORRECT b1 polo:hem:1 polo:hem:10000") is :command(_)
