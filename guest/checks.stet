// The checks that turn a caller's numbers into the package's own, or refuse the call.

part of virq

fn Guest.rank_of(self, line: Int) -> Rank fails Refusal {
  @controller.lines.rank_of(line) else fail :no_such_line(line)
}

fn Guest.device_rank_of(self, line: Int) -> Rank fails Refusal {
  rank = @rank_of(line)
  if @timer?.rank == rank { fail :timer_line }
  rank
}

fn Guest.check_state(self, needed: State) fails Refusal {
  if @state != needed { fail :wrong_state(@state) }
}

fn check_period(number: Int, policy: TickPolicy) -> Period fails Refusal {
  period = Period.of(number) else fail :period_out_of_range(number)
  if not ticks.fits_gap(policy, period) { fail :period_within_gap(number) }
  period
}

fn check_time(number: Int) -> Nanos fails Refusal {
  Nanos.of(number) else fail :time_out_of_range(number)
}
