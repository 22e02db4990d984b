#!/usr/bin/env python3
# Plans from 100 routers' files, a million lines in all. Each has the routes of the one before it.
import os
import pathlib
import subprocess

routes = [f"10.{i // 256}.{i % 256}.0/24 AS1" for i in range(20_000)]
pathlib.Path("current").write_text("10.0.0.0/8-32 AS1")
pathlib.Path("target").write_text("10.0.0.0/8-24 AS1")

command = [os.environ["PROGRAM"], *"plan --current current --target target".split()]
for router in range(1, 101):
    pathlib.Path(f"router{router}").write_text("\n".join(routes[: 200 * router]))
    command += ["--routes", f"router{router}"]

shown = subprocess.run(command, check=True, capture_output=True, text=True).stdout
assert shown.split("at each step:\n")[1] == "".join(f"  {it}: valid at 0-2\n" for it in routes)
