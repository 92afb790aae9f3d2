#!/usr/bin/env python3
# Runs README.md's example against the built server, and expects it to print what each `#=>` shows.
import pathlib
import re
import subprocess

from helpers import ADMIN, PORTS, start, stop_all

readme = (pathlib.Path(__file__).resolve().parent.parent / "README.md").read_text()
[example] = re.findall(r"```sh\n(.*?)```", readme, re.DOTALL)
[ADMIN["password"]] = re.findall(r"ADMIN_PASSWORD='(.*?)'", readme)

try:
    start(PORTS[0])
    commands = example.replace("127.0.0.1:8080", f"127.0.0.1:{PORTS[0]}")
    printed = subprocess.run(["sh", "-ec", commands], stdout=subprocess.PIPE, text=True, check=True).stdout
    assert printed.splitlines() == re.findall(r"#=> (.*)", example), printed
finally:
    stop_all()
