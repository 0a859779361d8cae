// Whether this phone is in touch with the server.
import calls { CallError }
import tab
import ./clock

// A phone with a weak signal still says that it's online.
var is_lost = false

pub live is_out = @is_lost or not tab.online

pub fn is_out_of_touch(heard_at: Moment) -> Bool { @is_out or clock.now - heard_at > 1m }

// Following changes is silent when there are none, so a board also asks. This never returns.
pub fn keep_asking(ask: fn() fails CallError) {
  on_exit(() => @is_lost = false)
  loop {
    @is_lost = await goes_unanswered(ask)
    await sleep(if @is_lost { 5s } else { 20s })
  }
}

fn goes_unanswered(ask: fn() fails CallError) -> Bool {
  await ask() catch error { return error.kind is :unreachable }
  false
}
