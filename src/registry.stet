// The registry's HTTP API, which README.md describes.
import io
import json { Json }
import system
import tasks
import time
import web
import ./exit { Failure }
import ./plan { Step }
import ./prefix
import ./report
import ./roa { Roa }
import ./state

// The provider limits each request itself.
pub port Registry {
  list() within forever -> listed(List<Roa>) | unavailable(Text)

  // `done` and `busy` hold the wait that the registry asked for, if it named one. `busy` and
  // `rejected` mean that nothing was changed. After `in_doubt`, the change may have been made.
  write(step: Step) within forever
    -> done(Duration?) | busy(Duration?) | rejected(Text) | in_doubt(Text)
}

pub data Unreadable { why: Text }

// Returns the authorizations that the registry holds, or fails with Unreadable.
pub fn read_roas() -> List<Roa> {
  claim if succeeds {
    last Registry.list() returned :listed(roas) and roas == result
  }

  match Registry.list() {
    :listed(roas) => roas
    :unavailable(why) => fail Unreadable { why }
    :timed_out | :canceled | :malformed => fail Unreadable { why: "the call was interrupted" }
  }
}

pub type Api { client: web.Client }

// The token goes only to this URL's host. Fails with a Failure if a setting is missing or wrong.
pub fn connect(timeout: Duration) -> Api {
  client = web.from_env(url: "REGISTRY_URL", bearer: "REGISTRY_TOKEN") catch e {
    fail Failure { problem: :bad_input, message: "{e}" }
  }

  Api { client: web.Client { ..client, timeout } }
}

data Listing is Json { roas: List<Entry> }
data Entry is Json { prefix: Text, max_length: Int, asn: u32 }

fn Entry.to_roa(self) -> Roa? { Roa.checked(try prefix.parse(@prefix), @max_length, @asn) }

pub Api is Registry {
  fn list(self) -> Registry.list {
    claim before web.Client.send(_, _, call) { call.method == "GET" }

    // The time limit is long so that a read waits as long as the registry asks, as a write does.
    retry = web.Retry { first_delay: 1s, time_limit: 24h }

    // With truncate_body, an error's Retry-After is seen even if its body breaks off.
    call = web.Request { max_body: system.no_limit, truncate_body: true }
    var not_before = Clock.monotonic()
    sent = web.with_retries(call, retry, () => {
      // with_retries reads a date by our clock alone, so its own wait may have been too short.
      _ = tasks.sleep(max(not_before - Clock.monotonic(), 0s))
      attempt = @client.send("/roas", call)
      if save_any_wait(attempt) is some(wait) {
        not_before = Clock.monotonic() + wait.left
        io.print_error(report.describe_read_wait(wait))
      }

      attempt
    })

    listing = sent.require_success(call).parse_json<Listing>() catch e {
      return :unavailable(e.operator_message())
    }

    var roas = List<Roa>()
    for entry in listing.roas {
      roas.push(
        entry.to_roa()
          else return :unavailable("it lists a malformed authorization, {json.encode(entry)}")
      )
    }

    :listed(roas)
  }

  fn write(self, step: Step) -> Registry.write {
    // The limit counts requests, so a write is never more than one.
    claim web.Http.send.calls.size <= 1
    claim before web.Client.send(_, _, call) {
      call.method == if step is :add(_) { "PUT" } else { "DELETE" }
    }

    // A write is only called done after a 2xx, and only called unmade if the reply shows that.
    claim (result is :done(_))
      == any web.Client.send returned :response(reply) { 200 <= reply.status <= 299 }
    claim if result is :busy(_) | :rejected(_) {
      every web.Client.send returned sent { sent.shows_not_done() }
    }

    // Whatever the status, a wait that the reply asks for is passed on or saved.
    claim after web.Client.send returned :response(reply) { wait_asked_by(reply) called }
    claim after wait_asked_by(_) returned some(wait) {
      result == :done(wait) or result == :busy(wait) or state.save_wait(wait) called
    }

    Roa { prefix: network, max_length, origin } = step.subject()
    method = match step {
      :add(_) => "PUT"
      :remove(_) => "DELETE"
    }

    // With status_only the client never sends it again by itself, which the limit wouldn't count.
    // With truncate_body it waits for the headers, which may ask for a wait. The body isn't needed.
    sent = @client.send(
      "/roas/{origin}/{network.first_address()}/{network.length}/{max_length}",
      web.Request { method, status_only: true, truncate_body: true, max_body: 0 },
    )

    if sent is :response(response) {
      wait = wait_asked_by(response)
      if response.ok() { return :done(wait) }

      asks_for_wait = response.status == 429 or (response.status == 503 and wait is not none)
      if asks_for_wait and response.shows_not_done() { return :busy(wait) }

      // This error ends the run, so the next one has to keep its wait.
      if wait is some(asked) { _ = state.save_wait(asked) }
    }

    if sent.shows_not_done() { :rejected(sent.describe()) } else { :in_doubt(sent.describe()) }
  }
}

// Retry-After may be a date by the registry's clock, which needn't agree with ours. So it's counted
// from the response's own date, if that's earlier.
fn wait_asked_by(response: web.Response) -> Duration? {
  now = Clock.now()
  sent_at = time.parse_http(response.header("date") else "", now) else now
  response.retry_after(min(sent_at, now), limit: forever)
}

// A read's error may ask for a wait, which every push has to keep too. Returns it.
fn save_any_wait(sent: web.SendResult) -> state.Wait? {
  :response(response) = sent else return none
  if response.ok() { return none }
  state.save_wait(try wait_asked_by(response))
}
