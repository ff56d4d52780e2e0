#!/usr/bin/env python3
# Sends SIGTERM to the built program once its terminal has stopped taking output, which no fake
# terminal does. It's in Python for tcflow.
import os, pty, select, signal, subprocess, termios, time


def wait_for(terminal, text):
    shown = b""
    while text not in shown:
        assert select.select([terminal], [], [], 10)[0], f"it didn't show {text}"
        shown += os.read(terminal, 65536)


# Gives an order, stops the output, calls `meanwhile` and sends the signal. Returns standard error.
def stop_frozen(game, meanwhile):
    terminal, its_end = pty.openpty()
    termios.tcsetwinsize(terminal, (24, 80))
    command = [os.environ["PROGRAM"], "--game", game]
    child = subprocess.Popen(
        command, stdin=its_end, stdout=its_end, stderr=subprocess.PIPE, start_new_session=True
    )
    try:
        wait_for(terminal, b"THREE TUGS")
        os.write(terminal, b"\r p")
        wait_for(terminal, b"deepest first")
        termios.tcflow(its_end, termios.TCOOFF)
        meanwhile(terminal)
        time.sleep(0.3)
        child.terminate()
        _, errors = child.communicate(timeout=20)
        assert child.returncode == -signal.SIGTERM, child.returncode
        return errors.decode()
    finally:
        child.kill()


def write_notes(_terminal):
    with open("notes", "w") as notes:
        notes.write("my notes")


assert stop_frozen("idle", lambda _: None) == "" and os.path.exists("idle")
assert stop_frozen("drawing", lambda keys: os.write(keys, b"t")) == "" and os.path.exists("drawing")
refusal = "tugs: notes: can't save: something else has changed the file\n"
assert stop_frozen("notes", write_notes) == refusal
