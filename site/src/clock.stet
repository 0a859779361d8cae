// The present time, for countdowns and overdue handoffs.

pub var now = Clock.now()

task tick {
  loop {
    await sleep(2s)
    @now = Clock.now()
  }
}
