#!/usr/bin/env python3
# Runs README.md's shell commands in order, and expects them to print just what its `#>` comments
# show. Only the build and the port are the test runner's.
import contextlib
import os
import re
import signal
import subprocess
from pathlib import Path

README = Path(__file__).parent.parent / "README.md"


def run_the_commands():
    commands = "".join(re.findall(r"^```sh\n(.*?)^```", README.read_text(), re.M | re.S))
    shown = re.findall(r"#> (.*)", commands)
    assert "target 2 7" in shown

    os.makedirs("tmp", exist_ok=True)
    os.symlink(os.environ["PROGRAM"], "tmp/main")
    script = commands.replace("stet build\n", "").replace("7400", os.environ["PORT"])
    with subprocess.Popen(
        ["bash", "-eu", "-c", script],
        env=os.environ | {"TMPDIR": os.getcwd()},
        stdout=subprocess.PIPE,
        text=True,
        start_new_session=True,  # so that the follower can be stopped along with the shell
    ) as shell:
        try:
            printed, _ = shell.communicate(timeout=120)
        finally:
            with contextlib.suppress(ProcessLookupError):
                os.killpg(shell.pid, signal.SIGKILL)

    assert printed.splitlines() == shown, printed
    assert shell.returncode == 0


if __name__ == "__main__":
    run_the_commands()
