// These tests script the registry's bytes, on a simulated network.
import client
import fake_net
import test_peers { response_steps, with_peers }
import time
import ./samples
import ./state { Waits }

with fake_net, Http = client.new_pool(quiet: true), Waits = samples.NoWaitFile {}

data Exchange<T> { answer: T, requests: List<Text> }

// Gives the call's requests these replies, in order. `requests` has their first lines.
fn exchange<T: Owned>(
  replies: [List<test_peers.Step>],
  call: concurrent fn(Api) -> T,
) -> Exchange<T> {
  api = Api { client: web.Client { site: web.site("http://registry:80"), timeout: 30s } }
  var requests = List<Text>()
  outcome = with_peers(
    1h,
    [test_peers.Server { port: 80 }],
    [],
    (_, received) => {
      request = test_peers.read_http_message(edit received) else return []
      requests.push(request.cut_text(" HTTP/").0)
      replies[requests.size - 1]
    },
    () => call(api),
  )
  expect outcome.unfinished_steps.is_empty()
  Exchange { answer: take outcome.result else panic("the call didn't end"), requests }
}

fn listing(replies: [List<test_peers.Step>]) -> Registry.list {
  exchange(replies, api => with Registry = api { Registry.list() }).answer
}

fn writing(step: Step, reply: List<test_peers.Step>) -> Exchange<Registry.write> {
  exchange([reply], api => with Registry = api { Registry.write(step) })
}

fn answer_to(reply: List<test_peers.Step>) -> Registry.write {
  writing(:add(Roa.parse("10.0.0.0/8 AS1")), reply).answer
}

fn retry_after(status: Int, wait: Str) -> List<test_peers.Step> {
  [test_peers.send(5, "HTTP/1.1 {status} Wait\r\nretry-after: {wait}\r\ncontent-length: 0\r\n\r\n")]
}

test "a listing is asked for again after an error" {
  body = `{"roas": [{"prefix": "2001:db8::/32", "max_length": 48, "asn": 1}]}`
  expect listing([response_steps(5, 502, ""), response_steps(5, 200, body)])
    == :listed([Roa.parse("2001:db8::/32-48 AS1")])
}

test "a listing waits for as long as the registry asks" {
  start = Clock.monotonic()
  expect listing([retry_after(429, "600"), response_steps(5, 200, `{"roas": []}`)]) == :listed([])
  expect Clock.monotonic() - start >= 10m
}

test "a listing is tried four times, and each wait that it's asked for is saved" {
  replies = [
    response_steps(5, 502, ""),
    retry_after(429, "7"),
    retry_after(503, "8"),
    retry_after(429, "9"),
  ]
  expect listing(replies) is :unavailable(_)
  expect Waits.save.calls.map(call => call.args.wait.left) == [7s, 8s, 9s]
}

test "a successful read's Retry-After asks for no wait, and nor does a 429 without one" {
  start = Clock.monotonic()
  success = "HTTP/1.1 200 OK\r\nretry-after: 600\r\ncontent-length: 12\r\n\r\n" + `{"roas": []}`
  expect listing([response_steps(5, 429, ""), [test_peers.send(5, success)]]) == :listed([])
  expect Waits.save never called and Clock.monotonic() - start < 2s
}

test "a malformed listing is never taken for a shorter one" {
  body = each(
    "<html>",
    `{}`,
    `{"roas": null}`,
    `{"roas": [{"prefix": "10.0.0.1/8", "max_length": 8, "asn": 1}]}`,
    `{"roas": [{"prefix": "10.0.0.0/8", "max_length": 33, "asn": 1}]}`,
    `{"roas": [{"prefix": "10.0.0.0/8", "max_length": 8, "asn": 4294967296}]}`,
  )
  expect listing([response_steps(5, 200, body)]) is :unavailable(_)
}

test "a listing that's cut off is never taken for a whole one" {
  head = "HTTP/1.1 200 OK\r\ncontent-length: 99\r\n\r\n"
  cut_off = [test_peers.send(5, head + `{"roas": []}`), test_peers.Step { action: :close }]
  expect listing([cut_off]) is :unavailable(_)
}

test "an addition is a PUT, and a removal is a DELETE" {
  expect writing(:add(Roa.parse("192.0.2.0/24-26 AS7")), response_steps(5, 201, ""))
    == Exchange { answer: :done(none), requests: ["PUT /roas/7/192.0.2.0/24/26"] }
  expect writing(:remove(Roa.parse("2001:db8::/32 AS7")), response_steps(5, 200, ""))
    == Exchange { answer: :done(none), requests: ["DELETE /roas/7/2001%3Adb8%3A%3A/32/32"] }
}

test "a write is done after a 2xx, even if the rest of the answer never comes" {
  rest = each("", "content-length: 9\r\n\r\nokay")
  expect answer_to([test_peers.send(5, "HTTP/1.1 200 OK\r\n{rest}")]) == :done(none)
}

test "a registry that asks for a wait is busy, for all of that wait" {
  expect answer_to(retry_after(each(429, 503), "90")) == :busy(90s)
  expect answer_to(retry_after(429, "172800")) == :busy(48h)
  expect answer_to(response_steps(5, 429, "")) == :busy(none)
}

test "a wait that's given as a date is kept though our clock is ahead of the registry's" {
  head = "HTTP/1.1 429 Wait\r\ndate: Thu, 01 Jan 1970 00:00:00 GMT\r\n"
    + "retry-after: Thu, 01 Jan 1970 00:01:30 GMT\r\ncontent-length: 0\r\n\r\n"
  expect answer_to([test_peers.send(5, head)]) == :busy(90s)
}

test "a write's wait is kept if its header comes a little after the status" {
  expect answer_to([
    test_peers.send(5, "HTTP/1.1 429 Wait\r\n"),
    test_peers.send(300, "retry-after: 600\r\ncontent-length: 0\r\n\r\n"),
  ]) == :busy(10m)
}

test "a read's wait is kept if the error's body is cut off" {
  cut_off = [
    test_peers.send(5, "HTTP/1.1 429 Wait\r\nretry-after: 600\r\ncontent-length: 9\r\n\r\nslow"),
    test_peers.Step { action: :close },
  ]
  answer = listing([cut_off, response_steps(5, 200, `{"roas": []}`)])
  expect Waits.save.calls.map(call => call.args.wait.left) == [10m] and answer == :listed([])
}

table Status  | code: Int {
  ok          | 200
  accepted    | 202
  too_many    | 429
  unavailable | 503
  forbidden   | 403
  broken      | 500
}

type BodyEnd = whole | closed | reset | stalled
type PauseMs = Int where 0 <= it <= 29_000

// An answer that asks for a wait. The registry's clock is `ahead_seconds` ahead of ours. The head
// comes in two pieces, with a pause between them.
data WaitRequest {
  status: Status,
  seconds: u8,
  is_date: Bool,
  ahead_seconds: i8,
  split_at: u8,
  pause_ms: PauseMs,
  body: BodyEnd,
}

fn WaitRequest.reply(self) -> List<test_peers.Step> {
  now = Clock.now() + 1s * @ahead_seconds
  wait = if @is_date { time.format_http(now + 1s * @seconds) } else { "{@seconds}" }
  fields = "date: {time.format_http(now)}\r\nretry-after: {wait}\r\ncontent-length: 9\r\n"
  head = "HTTP/1.1 {@status.code} Wait\r\n{fields}\r\n"
  at = Int(@split_at) % head.size

  var steps: List<test_peers.Step> = [
    test_peers.send(5, head[..at]),
    test_peers.send(@pause_ms, head[at..] + if @body is :whole { "slow down" } else { "slow" }),
  ]
  if @body is :closed { steps.push(test_peers.Step { action: :close }) }

  // A reset overtakes what's still on its way, so it's sent once the head has arrived.
  if @body is :reset { steps.push(test_peers.Step { after_ms: 50, action: :reset }) }
  steps
}

// A date is rounded down to a second.
fn WaitRequest.least(self) -> Duration {
  1s * @seconds - if @is_date { 1s } else { 0s }
}

// It's all of the wait, and is longer by no more than our clock is behind.
fn WaitRequest.is_met_by(self, wait: Duration) -> Bool {
  @least() <= wait <= 1s * @seconds + max(1s * @ahead_seconds, 0s)
}

fn saved_wait() -> Duration {
  [call] = Waits.save.calls else panic("one wait should have been saved")
  call.args.wait.left
}

test "a write learns of all of a wait, however it's asked for" (asked: WaitRequest) {
  match answer_to(asked.reply()) {
    :done(some(wait)) => expect asked.status is :ok | :accepted and asked.is_met_by(wait)
    :busy(some(wait)) => expect asked.status is :too_many | :unavailable and asked.is_met_by(wait)
    else => expect asked.status is :forbidden | :broken and asked.is_met_by(saved_wait())
  }
}

test "a read saves and keeps all of an error's wait, however it's asked for" (asked: WaitRequest) {
  start = Clock.monotonic()
  answer = listing([asked.reply(), response_steps(5, 200, `{"roas": []}`)])
  if asked.status is :ok | :accepted {
    expect Waits.save never called
    return
  }

  expect asked.is_met_by(saved_wait())
  expect (answer is :listed(_)) == (asked.status is :too_many | :unavailable)
  if answer is :listed(_) { expect Clock.monotonic() - start >= asked.least() }
}

test "a write that certainly wasn't made is told from one that may have been" {
  expect answer_to(response_steps(5, each(400, 401, 404, 409), "")) is :rejected(_)
  expect answer_to(response_steps(5, each(500, 502, 503), "")) is :in_doubt(_)
  expect answer_to([test_peers.Step { action: :reset }]) is :in_doubt(_)
  expect answer_to([]) is :in_doubt(_)
}
