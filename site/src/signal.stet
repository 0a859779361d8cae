// Whether this phone is in touch with the server.
import calls { CallError }
import tab
import ../../src/account
import ./clock

// A phone with a weak signal still says that it's online.
var is_lost = false

pub live is_out = @is_lost or not tab.online

pub fn is_out_of_touch(heard_at: Moment) -> Bool { @is_out or clock.now - heard_at > 1m }

// Following changes is silent when there are none, so a board also asks. This never returns.
pub fn keep_asking(ask: fn() fails CallError) {
  on_exit(() => @is_lost = false)
  loop {
    @is_lost = await goes_unanswered(ask)
    await sleep(if @is_lost { 5s } else { 20s })
  }
}

fn goes_unanswered(ask: fn() fails CallError) -> Bool {
  await ask() catch error { return error.kind is :unreachable }
  false
}

// Nobody has to look at a form for longer than this. Gives none if the work hasn't finished.
pub fn within_five_seconds<T: Owned>(work: concurrent fn() -> T) -> T? {
  await race(
    () => some(await work()),
    () => {
      await sleep(5s)
      none
    },
  )
}

// Every change but a report begins with this. Otherwise the page would hold the change, and send it
// if the signal came back.
pub fn check() {
  if not tab.online { fail needed() }
  is_unanswered =
    await within_five_seconds(() => await goes_unanswered(() => await Server.account.ping()))
  if is_unanswered else true { fail needed() }
}

pub fn needed() -> CallError {
  calls.unreachable("This needs a signal, so nothing was changed. Try again when you have one.")
}
