// A gateway, or a wifi network, answers in the server's place and passes nothing on.
import net
import tasks
import test_tabs { css }
import server/scenarios { becomes_true, consistently, start, wait }
import ./kit/accounts { sign_in_by_form }
import ./kit/crew { not_on_team, race_under_way, waiting_at_mill }
import ./kit/screens { finish, report, says, unsent }
import ./kit/times { wait_until }
import ./main { scene_settings }

with scenarios
with test_tabs

// A scene refuses a reply that has no content type, so test/gateway.py sends those.
table Body       | content_type: Str  | text: Str {
  empty          | "application/json" | ""
  like_a_receipt | "application/json" | "null"
  like_a_refusal | "application/json" | `{"kind":"not_found","message":"Gone.","code":"not_on_team"}`
  sign_in_page   | "text/html"        | "<h1>Sign in to this wifi</h1>"
}

fn answer_everything(status: Int, body: Body = :empty) {
  start(["GATEWAY_STATUS={status}", "GATEWAY_BODY={body.name}"])
}

fn let_requests_through() { start(["GATEWAY_BODY=none"]) }

fn play(scene: fn()) {
  scenarios.run(server_or_gateway, settings: scene_settings().map(it => it[..]), scene)
}

fn server_or_gateway() -> u8 {
  body = Body.from_name(Env.get("GATEWAY_BODY") else "") else return main.main()
  status = Env.get("GATEWAY_STATUS") else panic("it's set with the body")
  text = if status == "204" { "" } else { body.text }
  lines: List<Text> = [
    "HTTP/1.1 {status} Gateway",
    "Location: http://wifi.example/sign-in",
    "Content-Type: {body.content_type}",
    "Content-Length: {text.size}",
    "Connection: close",
    "",
    text,
  ]

  listener = net.listen("127.0.0.1", scenarios.port) catch error { panic("{error}") }
  tasks.workers(
    max_tasks: 50,
    () => listener.next_client(),
    client => {
      answer(client, lines.join("\r\n")) catch _ {}
    },
  )

  0
}

fn answer(client: net.Conn, reply: Str) {
  _ = client.next()
  client.add(reply)
  while client.next() is not none {}
}

test "an empty 200 or a 204 doesn't take a waiting report off the list" {
  set_time_limit(3m)
  play(() => {
    crew = race_under_way()
    tab = crew.bo_with_one_waiting()
    for status in [200, 204] {
      answer_everything(status)
      tab.set_network(:ok)
      expect consistently(
        12s,
        () => unsent(tab) == [waiting_at_mill] and not says(tab, "has been sent"),
      )
    }

    tab.set_network(:offline)
    let_requests_through()
    ann = crew.open(crew.ann)
    expect (finish(tab), finish(ann)) == ("10:42 AM", "11:00 AM")
    tab.set_network(:ok)
    expect becomes_true(1m, () => says(tab, "has been sent"))
    wait(5s)
    expect crew.recorded() == ["1: Bo 08:48:00"] and unsent(tab) == []
    expect (finish(tab), finish(ann)) == ("10:42 AM", "10:42 AM")
  })
}

test "a report is kept if an empty 200 or a 401 comes as it's sent" {
  set_time_limit(3m)
  play(() => {
    crew = race_under_way()
    wait_until("08:48:05")
    tab = crew.open(crew.bo)
    answer_everything(each(200, 401))
    report(tab, "exchange 1", "08:48")
    expect not says(tab, "Exchange 1 recorded")
    expect becomes_true(6s, () => says(tab, "Kept on this phone"))

    // A scene has no service worker of ours, so test/gateway.py reloads with the gateway there.
    tab.set_network(:offline)
    tab.reload()
    expect unsent(tab) == [waiting_at_mill]
    let_requests_through()
    tab.set_network(:ok)
    wait(1m)
    expect crew.recorded() == ["1: Bo 08:48:00"] and unsent(tab) == []
  })
}

test "a redirect hides no board, and doesn't stop the front page from sending a report" {
  set_time_limit(3m)
  play(() => {
    crew = race_under_way()
    wait_until("08:48:05")
    tab = crew.open(crew.bo)
    answer_everything(302)
    wait(12s)
    tab.set_network(:offline)
    wait(1s)
    expect not says(tab, "Your session has ended.")
    expect tab.is_visible("This phone last heard from the server at 8:48 AM.")
    report(tab, "exchange 1", "08:48")

    tab.click("Next Runner Up")
    tab.set_network(:ok)
    wait(12s)
    expect unsent(tab).size == 1
    let_requests_through()
    wait(1m)
    expect crew.recorded() == ["1: Bo 08:48:00"] and unsent(tab) == []
    expect tab.is_visible("Your relays")
  })
}

test "a sign-in that has really ended is asked for once the server is heard, and not before" {
  set_time_limit(3m)
  play(() => {
    crew = race_under_way()
    tab = crew.bo_with_one_waiting()
    if each(false, true) { tab.click("Next Runner Up") }
    expect crew.bo.post("/_calls/sign_out", "").status() == 204
    answer_everything(401)
    tab.set_network(:ok)
    wait(12s)
    expect not says(tab, "Your session has ended.") and unsent(tab).size == 1

    let_requests_through()
    expect becomes_true(1m, () => tab.is_visible("Your session has ended."))
    expect crew.recorded() == []
    sign_in_by_form(tab, "Bo", "a-password")
    wait(1m)
    expect crew.recorded() == ["1: Bo 08:48:00"]
  })
}

test "whatever a gateway answers, a phone does as it would with no signal" {
  set_time_limit(5m)
  status = each(200, 204, 302, 307, 400, 401, 403, 404, 503, 511)
  play(() => {
    crew = race_under_way()
    wait_until("11:00:05")
    family = crew.open_as_visitor()
    tab = crew.open(crew.bo)
    last_heard = "This phone last heard from the server at 11:00 AM."
    handoffs: [(Str, Str)] = [
      ("exchange 1", "08:48"), ("exchange 2", "09:33"), ("exchange 3", "10:15"),
      ("the finish", "10:40"),
    ]

    for at, body in Body.all {
      answer_everything(status, body)
      report(tab, handoffs[at].0, handoffs[at].1)
      wait(6s)
      expect tab.count(css("dialog")) == 0 and says(tab, "Kept on this phone")
      expect tab.texts(css(".unsent small")) == List.filled(at + 1, Text("Waiting for a signal"))

      // A board asks every 20 seconds, and tries for three.
      tab.click("My legs")
      expect becomes_true(23s, () => tab.is_visible(last_heard)) and tab.count(css(".my-leg")) == 1
      tab.click("Next Runner Up")
      wait(4s)
      expect unsent(tab).size == at + 1 and says(tab, "The server can't be reached")
      tab.click(css(".relay-card"))
    }

    expect finish(family) == "11:00 AM" and family.is_visible(last_heard)
    let_requests_through()
    expect becomes_true(1m, () => unsent(tab) == [])
    expect crew.recorded()
      == ["1: Bo 08:48:00", "2: Bo 09:33:00", "3: Bo 10:15:00", "4: Bo 10:40:00"]
  })
}

test "a change that isn't a report needs the server's own answer too" {
  set_time_limit(2m)
  play(() => {
    crew = race_under_way()
    tab = crew.open(crew.ann)
    tab.click("So far")
    tab.click("Correct the start")
    answer_everything(each(200, 302, 401), :like_a_receipt)
    tab.click("Save time")
    expect becomes_true(6s, () => says(tab, "This needs a signal, so nothing was changed."))
  })
}
