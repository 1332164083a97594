#!/usr/bin/env python3
# Builds README.md's server as a user would, and runs it with its state of 64 MiB. Requests have to
# see whole versions, and no publish may copy the state, which would show in the peak memory.
import os
import re
import subprocess
import sys
import tempfile
import time
from concurrent.futures import ThreadPoolExecutor
from http.client import HTTPConnection
from pathlib import Path

STATE_BYTES = 64 << 20
LAST_VERSION = 1000


def build(folder):
    examples = re.findall(r"```stet\n(.*?)```", Path("README.md").read_text(), re.DOTALL)
    servers = [example for example in examples if "http.serve" in example]
    assert len(servers) == 1, "README.md should show one server"
    (folder / "src").mkdir()
    (folder / "src/main.stet").write_text(servers[0])
    (folder / "package.stet").write_text("stet 2\n")

    # This only copies the package. It ends with a failure, to ask for the grant that follows.
    subprocess.run(["stet", "add", Path.cwd(), "local/triplebuffer"], cwd=folder)
    with open(folder / "package.stet", "a") as package:
        package.write("  may use Random\n")
    subprocess.run(["stet", "build", "--dev", "-o", "server"], cwd=folder, check=True)
    return folder / "server"


def watch_versions(port):
    connection = HTTPConnection("127.0.0.1", port, timeout=60)
    seen, deadline = 0, time.monotonic() + 120
    while seen < LAST_VERSION:
        assert time.monotonic() < deadline, f"the simulation only reached version {seen}"
        connection.request("GET", "/")
        reply = connection.getresponse().read().decode()

        # Each version adds one grain.
        whole = re.fullmatch(r"version (\d+) has \1 grains", reply)
        assert whole and int(whole[1]) >= seen, f"after version {seen} came {reply!r}"
        seen = int(whole[1])


def peak_bytes(process):
    status = Path(f"/proc/{process.pid}/status").read_text()
    return int(re.search(r"VmHWM:\s+(\d+) kB", status)[1]) << 10


if not Path("/proc/self/status").exists():
    Path(os.environ["SKIP_FILE"]).write_text("the peak memory is read from /proc")
    sys.exit(0)

with tempfile.TemporaryDirectory() as folder:
    program = build(Path(folder))
    server = subprocess.Popen([program], env={"PORT": "0"}, stdout=subprocess.PIPE, text=True)
    try:
        port = int(server.stdout.readline().removeprefix("ready "))
        with ThreadPoolExecutor(3) as clients:
            list(clients.map(watch_versions, [port] * 3))

        extra = peak_bytes(server) - 3 * STATE_BYTES
        assert 0 <= extra < STATE_BYTES // 4, f"it took {extra >> 20} MiB besides its three copies"

        # The simulation has to stop with the server.
        server.terminate()
        assert server.wait(timeout=30) == 0
    finally:
        server.kill()
