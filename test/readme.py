#!/usr/bin/env python3
# Builds each of README.md's examples in a new project, by the commands that it gives, and checks
# what they print.
import os
import re
import shlex
import subprocess
import sys
import tempfile
import time
from concurrent.futures import ThreadPoolExecutor
from http.client import HTTPConnection
from pathlib import Path

README = Path("README.md").read_text()
STATE_BYTES = 64 << 20
LAST_VERSION = 1000


def make_project(folder, example, kind):
    [setup] = re.findall(r"```sh\n(.*?)```", README, re.DOTALL)
    new_command = f"stet new . {kind} empty"
    assert new_command in README
    setup = setup.replace("stet new . tool empty", new_command)
    setup = setup.replace("PATH/TO/triplebuffer", shlex.quote(str(Path.cwd())))
    subprocess.run(["sh", "-ec", setup], cwd=folder, check=True)
    (folder / "src/main.stet").write_text(example)


def check_tool(folder, example, expected):
    make_project(folder, example, "tool")
    ran = subprocess.run(["stet", "run"], cwd=folder, check=True, stdout=subprocess.PIPE, text=True)
    assert ran.stdout == expected, f"an example printed {ran.stdout!r}, and not {expected!r}"


def watch_versions(port):
    connection = HTTPConnection("127.0.0.1", port, timeout=60)
    seen, deadline = 0, time.monotonic() + 120
    while seen < LAST_VERSION:
        assert time.monotonic() < deadline, f"the simulation only reached version {seen}"
        connection.request("GET", "/")
        reply = connection.getresponse().read().decode()

        # Each version adds one grain.
        whole = re.fullmatch(r"version (\d+) has \1 grains", reply)
        assert whole and int(whole[1]) >= seen, f"after version {seen} came {reply!r}"
        seen = int(whole[1])


def peak_bytes(process):
    status = Path(f"/proc/{process.pid}/status").read_text()
    return int(re.search(r"VmHWM:\s+(\d+) kB", status)[1]) << 10


# Requests have to see whole versions, and no publish may copy the state, which would show in the
# peak memory.
def check_server(folder, example):
    make_project(folder, example, "server")
    subprocess.run(["stet", "build", "--dev", "-o", "server"], cwd=folder, check=True)
    program = folder / "server"
    server = subprocess.Popen([program], env={"PORT": "0"}, stdout=subprocess.PIPE, text=True)
    try:
        port = int(server.stdout.readline().removeprefix("ready "))
        with ThreadPoolExecutor(3) as clients:
            list(clients.map(watch_versions, [port] * 3))

        extra = peak_bytes(server) - 3 * STATE_BYTES
        assert 0 <= extra < STATE_BYTES // 4, f"it took {extra >> 20} MiB besides its three copies"

        # The simulation has to stop with the server.
        server.terminate()
        assert server.wait(timeout=30) == 0
    finally:
        server.kill()


# What an example prints is in the block that comes next.
blocks = re.findall(r"```(\w+)\n(.*?)```", README, re.DOTALL)
examples = [(text, at) for at, (language, text) in enumerate(blocks) if language == "stet"]
servers = [example for example, _ in examples if "http.serve" in example]
assert len(examples) > len(servers) == 1, "README.md should show one server, and other examples"

for example, at in examples:
    if example not in servers:
        language, expected = blocks[at + 1]
        assert language == "text", "README.md doesn't say what an example prints"
        with tempfile.TemporaryDirectory() as folder:
            check_tool(Path(folder), example, expected)

if not Path("/proc/self/status").exists():
    Path(os.environ["SKIP_FILE"]).write_text("the server's peak memory is read from /proc")
    sys.exit(0)

with tempfile.TemporaryDirectory() as folder:
    check_server(Path(folder), servers[0])
