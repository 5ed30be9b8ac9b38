import ../tests/helpers { last_time }

test "ticks are counted from the start, and elapse exactly on the period" {
  var ticks = Ticks.new(start: 1000, period: 10, policy: :repay(2))
  ticks.advance_to(1009)
  expect not ticks.is_due(1009) and ticks.due_at() == 1010
  ticks.advance_to(1010)
  expect ticks.is_due(1010) and ticks.counts == TickCounts { elapsed: 1, owed: 1 }
}

test "merged ticks leave one to deliver, and a lag that stays" {
  var ticks = Ticks.new(start: 0, period: 10, policy: :merge)
  ticks.advance_to(25)
  ticks.advance_to(55)
  ticks.deliver(55)
  expect ticks.counts == TickCounts { elapsed: 5, delivered: 1, merged: 4 }
  expect ticks.lag() == 40 and ticks.due_at() == 60
}

test "repaid ticks come a gap apart until the lag is gone" {
  var ticks = Ticks.new(start: 0, period: 10, policy: :repay(4)), times = List<Int>()
  for now in 35..=70 {
    ticks.advance_to(now)
    if ticks.is_due(now) {
      ticks.deliver(now)
      times.push(now)
    }
  }

  expect times == [35, 39, 43, 47, 51, 60, 70]
  expect ticks.lag() == 0
}

test "a punctual tick also keeps its distance from a late one" {
  var ticks = Ticks.new(start: 0, period: 10, policy: :repay(4))
  ticks.advance_to(19)
  ticks.deliver(19)
  expect ticks.due_at() == 23
  ticks.advance_to(20)
  expect not ticks.is_due(22) and ticks.is_due(23)
}

test "the count is exact at the end of time" {
  period = each(1, 976_563, last_time)
  var ticks = Ticks.new(start: 0, period, policy: :repay(period - 1))
  ticks.advance_to(last_time)
  expect ticks.counts.owed == last_time / period and ticks.lag() == last_time - last_time % period
  ticks.deliver(last_time)
  expect ticks.due_at() is some(due) and due >= last_time
}
