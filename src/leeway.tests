import ./schedule_file

fn latest_ends(text: Str) -> List<List<i128?>> {
  Leeway(Schedule(schedule_file.parse("minor 10us\n{text}"))).latest_ends
}

test "there's no limit without a critical task" {
  expect latest_ends("major 10us\ntask o optional 4us\nframe o") == [[none]]
}

test "a task has to leave time for the critical budgets after it" {
  tasks = "task a critical 6us every 10us\ntask o optional 6us\ntask p optional 4us"
  expect latest_ends("major 20us\n{tasks}\nframe a o\nframe p a") == [[14, 14], [4, 14]]
}

test "a critical task with time left in its period passes the limit on to later frames" {
  tasks = "task a critical 3us every 30us\ntask b critical 9us every 30us\ntask o optional 1us"
  expect latest_ends("major 30us\n{tasks}\nframe o a\nframe\nframe b")[0] == [18, 21]
}

test "the limit can come from the next major frame" {
  tasks = "task a critical 8us every 10us\ntask o optional 1us"
  expect latest_ends("major 20us\n{tasks}\nframe a\nframe a o")[1] == [12, 12]
}

test "a task that check says can be late may be made late by less than that" {
  tasks = "task a critical 6us every 10us\ntask o optional 9us"
  expect latest_ends("major 10us\n{tasks}\nframe o a") == [[8, 18]]
}

test "the longest budgets don't overflow" {
  longest = Int.max_value()
  tasks = "task a critical 1us every 10us\ntask o optional {longest}us\ntask p optional {longest}us"
  expect latest_ends("major 10us\n{tasks}\nframe o p a")[0][0] == i128(longest) * 2 - 1
}
