#!/usr/bin/env python3
# Plans a change at the size of a very large network: 10,000 authorizations are replaced by 10,001.
import os
import pathlib
import subprocess

count = 10_000
current = [f"10.{i // 256}.{i % 256}.0/24 AS1" for i in range(count)]
customers = [f"2001:db8:{i + 1:x}::/48 AS{i + 2}" for i in range(count)]
target = ["2001:db8::/32 AS1"] + customers
for name, lines in [("current", current), ("target", target), ("routes", current + target)]:
    pathlib.Path(name).write_text("\n".join(lines))

command = [os.environ["PROGRAM"], *"plan --current current --target target --routes routes".split()]
shown = subprocess.run(command, check=True, capture_output=True, text=True).stdout
assert f"  {count + 1}: add 2001:db8::/32-32 AS1\n" in shown
assert f"  {2 * count + 1}: remove " in shown
assert shown.count(" at 0") == 2 * count + 1 and "invalid" not in shown

# With 1,000 retiring routes that the block's authorization drops, it's planned twice.
retiring = [f"2001:db8:{0x8000 + i:x}::/48 AS1" for i in range(1000)]
command += [word for route in retiring for word in ["--retire", route]]
moved = subprocess.run(command, check=True, capture_output=True, text=True).stdout
waits = "".join(f"  wait until {route} is withdrawn\n" for route in retiring)
block = f"  {count + 1}: add 2001:db8::/32-32 AS1\n"
assert moved == shown.replace(block, waits + block)
