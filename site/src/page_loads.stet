// Stet's service worker opens the saved page if the server is away or failing, but shows whatever a
// gateway answers in its place. So this hands it such an answer as a failure.
import browser
import ../../share/server_mark

task add_to_service_worker {
  // There's none over plain http, or where the browser refuses one.
  if not navigator.supports("serviceWorker") { return }
  _ = await navigator.service_worker.register(vet_page_loads) catch _ { return }
}

// `capture` puts this before Stet's own listener.
fn vet_page_loads() { service_worker.on_fetch(event => vet(event), capture: true) }

// Stet's listener still has to answer, since that's when it brings the saved page up to date. It
// gets the network's answer from the event's `preloadResponse`, which this replaces.
fn vet(event: FetchEvent) {
  if event.request.mode is not :navigate { return }
  arriving = event.any_property("preloadResponse") else return
  vetted = arriving.any_call("then", [JsValue.any_function_with_result(it => servers_own(it))])
  reflect = service_worker.any_property("Reflect") else panic("every browser has it")
  _ = reflect.any_call("defineProperty", [event, "preloadResponse", JsValue.object(value: vetted)])
}

fn servers_own(answer: JsValue?) -> JsValue? {
  response = try answer?.as<Response>()
  if response.headers.has(server_mark.header) { response } else { Response(status: 503) }
}
