#!/usr/bin/env python3
# Pushes to a registry on a real socket and a real clock. It asks for three waits, the first with a
# success, and rejects one write. The push is stopped by Ctrl-C during the last wait.
import pathlib
import signal

from fake_registry import Registry, expect_end, read_until

# A script that's run in the background ignores Ctrl-C, and so would its children.
signal.signal(signal.SIGINT, signal.default_int_handler)

lines = "198.51.100.0/24 AS64500\n2001:db8::/32 AS64500\n2001:db8:1::/48 AS64501\n"
pathlib.Path("target").write_text(lines)
pathlib.Path("routes").write_text(lines)
options = "--target target --routes routes --limit 2 --window 1s --timeout 3s".split()

# The last wait is longer than a new push would wait anyway.
answers = [(200, 2), (429, 1), (200, None), (403, None), (429, 8)]

with Registry({("198.51.100.0/24", 28, 64500)}, answers) as registry:
    times = registry.write_times

    expect_end(registry.start_push(options), 3, "step 3 wasn't made", within=60)
    assert len(times) == 4 and times[1] - times[0] >= 2 and times[2] - times[1] >= 1, times

    push = registry.start_push(options)
    read_until(push, "waits 8s")
    push.send_signal(signal.SIGINT)
    expect_end(push, 3, "after 0 of 2 steps: the push was interrupted")

    expect_end(registry.start_push(options), 0, "The registry holds the target set.", within=60)
    assert len(times) == 7 and times[5] - times[4] >= 8, times
    assert all(third - first > 1 for first, third in zip(times, times[2:])), times
    assert registry.held == {
        ("198.51.100.0/24", 24, 64500),
        ("2001:db8::/32", 32, 64500),
        ("2001:db8:1::/48", 48, 64501),
    }, registry.held
