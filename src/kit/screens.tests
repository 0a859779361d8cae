// Reads a teammate's screens, and works them.
import test_server
import test_tabs { BrowserTab, css }

pub fn says(tab: BrowserTab, text: Str) -> Bool { tab.has_text(css("body"), text) }

pub fn headline(tab: BrowserTab) -> List<Text> { tab.texts(css(".headline dd")) }

pub fn finish(tab: BrowserTab) -> Text { tab.texts(css(".captions p:last-child b")).join("") }

pub fn record_buttons(tab: BrowserTab) -> List<Text> { tab.texts(css("button.record")) }

pub fn unsent(tab: BrowserTab) -> List<Text> { tab.texts(css(".unsent li > div")) }

pub fn cells(tab: BrowserTab) -> List<Text> { tab.texts(css("tbody .two-lines")) }

pub fn course_rows(tab: BrowserTab) -> List<Text> { tab.texts(css(".leg .two-lines")) }

// Reports an exchange from the table, by typing its time.
pub fn report(tab: BrowserTab, exchange: Str, clock: Str) {
  tab.click("Report {exchange}")
  tab.type("Time", "{clock}:00")
  tab.click("Send time")
}

// The phone thinks that it has a network, but no call gets through.
pub fn weaken_signal(tab: BrowserTab) {
  tab.set_network(:lost_request(test_server.every_time), only: "/_calls/")
}
