import ./samples

fn both() -> List<Route> { samples.routes(["10.0.0.0/8 AS1", "11.0.0.0/8 AS1"]) }

test "a route is withdrawn once it has been missing for exactly the settling time" {
  (start, gone) = (Clock.monotonic(), both()[0])
  var settling = Settling(both(), 5m, 1h, Reading { contents: :listed([]), at: start, took: 0s })
  settling.record(Reading { contents: :listed([]), at: start + 5m - 1us, took: 0s })
  expect not settling.is_withdrawn(gone)

  settling.record(Reading { contents: :listed([both()[1]]), at: start + 5m, took: 0s })
  expect settling.is_withdrawn(gone) and not settling.is_withdrawn(both()[1])
}

test "the time that a reading took doesn't count" {
  (start, gone) = (Clock.monotonic(), both()[0])
  var settling = Settling(both(), 5m, 1h, Reading { contents: :listed([]), at: start, took: 1h })
  settling.record(Reading { contents: :listed([]), at: start + 15m - 1us, took: 10m })
  expect not settling.is_withdrawn(gone)

  settling.record(Reading { contents: :listed([]), at: start + 25m, took: each(0s, 10m) })
  expect settling.is_withdrawn(gone)
}

type Drawn = first | second | neither | faulty
type Minutes = Int where 0 <= it <= 6

test "a route is withdrawn just when enough time counts between readings that lacked it" (
  drawn: List<(Drawn, Minutes, Minutes)>,
  poll: Minutes,
) {
  var readings: List<Reading> = [
    Reading { contents: :listed([both()[0]]), at: Clock.monotonic(), took: 0s },
  ]
  var settling = Settling(both(), 5m, 1m * poll, readings[0])
  var pauses: List<Minutes> = [0]  // the time before each reading
  for (kind, pause, length) in drawn {
    contents: Contents = match kind {
      :first => :listed([both()[0]])
      :second => :listed([both()[1]])
      :neither => :listed([])
      :faulty => :faulty("it's empty")
    }

    at = readings[readings.size - 1].at + 1m * (pause + length)
    readings.push(Reading { contents, at, took: 1m * length })
    pauses.push(pause)
    settling.record(readings[readings.size - 1])

    for route in both() {
      last_doubt = readings.find_last_where(reading => match reading.contents {
        :listed(routes) => routes.has(route)
        :faulty(_) => true
      })

      first_lacking = (last_doubt else -1) + 1
      between = pauses[min(first_lacking + 1, pauses.size)..]
      expect settling.is_withdrawn(route) == (between.sum(it => Int(min(it, poll))) >= 5)
    }
  }
}
