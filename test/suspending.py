#!/usr/bin/env python3
# Kills a game that Ctrl-Z has suspended, and expects it to have saved its last steps first.
# Ctrl-Z needs a terminal with job control, so this script plays the part of a shell.
import fcntl, os, pty, re, select, signal, subprocess, termios, time


def start(keyboard, terminal):
    def take_foreground():
        os.setpgid(0, 0)
        os.tcsetpgrp(terminal, os.getpid())

    game = subprocess.Popen(
        [os.environ["PROGRAM"]],
        stdin=terminal, stdout=terminal, preexec_fn=take_foreground,
        env={**os.environ, "XDG_STATE_HOME": os.path.realpath("state")},
    )

    shown = b""
    while b"quit" not in shown:
        assert select.select([keyboard], [], [], 20)[0], shown
        shown += os.read(keyboard, 65536)
    return game, shown


def wait_until_suspended(game, keyboard):
    deadline = time.monotonic() + 20
    while not os.waitid(os.P_PID, game.pid, os.WSTOPPED | os.WNOHANG):
        assert time.monotonic() < deadline, "it wasn't suspended"
        if select.select([keyboard], [], [], 0.01)[0]:
            os.read(keyboard, 65536)


def play_as_shell():
    keyboard, terminal = pty.openpty()
    termios.tcsetwinsize(terminal, (24, 80))
    os.setsid()
    fcntl.ioctl(terminal, termios.TIOCSCTTY, 0)
    signal.signal(signal.SIGTTOU, signal.SIG_IGN)

    # The second keys come while the game is pausing after its first write.
    game, _ = start(keyboard, terminal)
    os.write(keyboard, b"d")
    time.sleep(0.05)
    os.write(keyboard, b"www\x1a")
    wait_until_suspended(game, keyboard)
    game.kill()
    game.wait()

    termios.tcflush(keyboard, termios.TCIFLUSH)
    game, shown = start(keyboard, terminal)
    game.kill()
    game.wait()
    assert re.findall(rb"(\d+) \(par 17\)", shown) == [b"4"], shown


# Only a process that doesn't lead a group can start a session.
if shell := os.fork():
    raise SystemExit(os.waitstatus_to_exitcode(os.waitpid(shell, 0)[1]))
play_as_shell()
