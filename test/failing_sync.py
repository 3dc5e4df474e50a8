#!/usr/bin/env python3
# Has strace fail each sync of the draft, or of the folder, and expects just one line about it.
# The runtime can add lines of its own, which a simulated machine doesn't show.
import os, pty, shutil, subprocess, termios

if not shutil.which("strace") or subprocess.run(["strace", "-o", "trace", "true"]).returncode:
    with open(os.environ["SKIP_FILE"], "w") as reason:
        reason.write("strace can't run here")
    raise SystemExit

for number, (failing, damaged) in enumerate([("/.save.draft", False), ("", False), ("", True)]):
    state = os.path.realpath(f"state-{number}")
    folder = f"{state}/kaleidoscope"
    os.makedirs(folder)
    if damaged:
        with open(f"{folder}/save", "w") as save:
            save.write("junk")

    keyboard, terminal = pty.openpty()
    termios.tcsetwinsize(terminal, (24, 80))
    game = subprocess.Popen(
        ["strace", "-f", "-o", "trace", "-P", folder + failing, "-e", "inject=fsync:error=EIO",
         os.environ["PROGRAM"]],
        stdin=terminal, stdout=terminal, stderr=subprocess.PIPE, start_new_session=True,
        env={**os.environ, "XDG_STATE_HOME": state},
    )
    os.close(terminal)

    shown = b""
    while b"quit" not in shown:
        shown += os.read(keyboard, 65536)
    os.write(keyboard, b"dq")
    try:
        while os.read(keyboard, 65536):
            pass
    except OSError:
        pass  # The game has ended.

    lines = game.communicate(timeout=20)[1].decode().splitlines()
    assert game.returncode == 0 and len(lines) == 1 and "wasn't saved" in lines[0], lines
