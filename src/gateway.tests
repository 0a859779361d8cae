// A gateway, or a wifi network, answers in the server's place and passes nothing on.
import net
import tasks
import test_tabs { BrowserTab, css }
import server/scenarios { becomes_true, consistently, start, wait }
import ./account { sign_in_by_form }
import ./main { scene_settings }
import ./outbox { waiting_at_mill, with_one_waiting }
import ./van { finish, new_van, report, says, unsent, wait_until }

with scenarios
with test_tabs

// `head` is the status, and any headers.
table Gateway  | head: Str                                  | body: Str {
  empty_200    | "200 OK\r\nContent-Type: application/json" | ""
  empty_204    | "204 No Content"                           | ""
  unauthorized | "401 Unauthorized"                         | ""
  redirect     | "302 Found\r\nLocation: http://wifi.example/sign-in" | ""
}

fn Gateway.take_over(self) { start(["GATEWAY={@name}"]) }

fn let_requests_through() { start(["GATEWAY=none"]) }

fn play(scene: fn()) {
  scenarios.run(server_or_gateway, settings: scene_settings().map(it => it[..]), scene)
}

fn server_or_gateway() -> u8 {
  gateway = Gateway.from_name(Env.get("GATEWAY") else "") else return main.main()
  listener = net.listen("127.0.0.1", scenarios.port) catch e { panic("{e}") }
  tasks.workers(
    max_tasks: 50,
    () => listener.next_client(),
    client => {
      answer(client, gateway) catch _ {}
    },
  )
  0
}

fn answer(client: net.Conn, gateway: Gateway) {
  _ = client.next()
  client.add(
    "HTTP/1.1 {gateway.head}\r\nContent-Length: {gateway.body.size}\r\nConnection: close\r\n\r\n{gateway.body}"
  )
  while client.next() is not none {}
}

test "an empty 200 or a 204 doesn't take a waiting report off the list" {
  set_time_limit(3m)
  play(() => {
    van = new_van()
    tab = with_one_waiting(van)
    for gateway in [Gateway.empty_200, :empty_204] {
      gateway.take_over()
      tab.set_network(:ok)
      expect consistently(
        12s,
        () => unsent(tab) == [waiting_at_mill] and not says(tab, "has been sent"),
      )
    }

    tab.set_network(:offline)
    let_requests_through()
    ann = van.board(van.ann)
    expect (finish(tab), finish(ann)) == ("10:42 AM", "11:00 AM")
    tab.set_network(:ok)
    expect becomes_true(1m, () => says(tab, "has been sent"))
    wait(5s)
    expect van.recorded() == ["1: Bo 08:48:00"] and unsent(tab) == []
    expect (finish(tab), finish(ann)) == ("10:42 AM", "10:42 AM")
  })
}

test "a report is kept if an empty 200 or a 401 comes as it's sent" {
  set_time_limit(3m)
  play(() => {
    van = new_van()
    wait_until("08:48:05")
    tab = van.board(van.bo)
    each(Gateway.empty_200, Gateway.unauthorized).take_over()
    report(tab, "exchange 1", "08:48")
    expect not says(tab, "Exchange 1 recorded")
    expect becomes_true(6s, () => says(tab, "Kept on this phone"))

    // A scene has no service worker of ours, so test/gateway.py reloads with the gateway there.
    tab.set_network(:offline)
    tab.reload()
    expect unsent(tab) == [waiting_at_mill]
    let_requests_through()
    tab.set_network(:ok)
    wait(1m)
    expect van.recorded() == ["1: Bo 08:48:00"] and unsent(tab) == []
  })
}

test "a redirect hides no board, and doesn't stop the front page from sending a report" {
  set_time_limit(3m)
  play(() => {
    van = new_van()
    wait_until("08:48:05")
    tab = van.board(van.bo)
    Gateway.redirect.take_over()
    wait(12s)
    tab.set_network(:offline)
    wait(1s)
    expect not says(tab, "Your session has ended.")
    expect tab.is_visible("This phone last heard from the server at 8:48 AM.")
    report(tab, "exchange 1", "08:48")

    tab.click("Next Runner Up")
    tab.set_network(:ok)
    wait(12s)
    expect unsent(tab).size == 1
    let_requests_through()
    wait(1m)
    expect van.recorded() == ["1: Bo 08:48:00"] and unsent(tab) == []
    expect tab.is_visible("Your relays")
  })
}

test "a sign-in that has really ended is asked for once the server is heard, and not before" {
  set_time_limit(3m)
  play(() => {
    van = new_van()
    tab = with_one_waiting(van)
    if each(false, true) { tab.click("Next Runner Up") }
    expect van.bo.post("/_calls/sign_out", "").status() == 204
    Gateway.unauthorized.take_over()
    tab.set_network(:ok)
    wait(12s)
    expect not says(tab, "Your session has ended.") and unsent(tab).size == 1

    let_requests_through()
    expect becomes_true(1m, () => tab.is_visible("Your session has ended."))
    expect van.recorded() == []
    sign_in_by_form(tab, "Bo", "a-password")
    wait(1m)
    expect van.recorded() == ["1: Bo 08:48:00"]
  })
}
