# Runs the built program, PROGRAM, on a terminal of its own, for the scripts in this folder.
import atexit, fcntl, os, pty, re, select, struct, subprocess, termios, time

DOWN, RIGHT = "\x1b[B", "\x1b[C"
LEAVE_SCREEN = "\x1b[?1049l"

# The fields of each form, in their order. A lamp's only has the pin while the rig is held.
FORMS = {
    "stage": ["name", "width", "depth", "face_height", "dimmers"],
    "lamp": ["kind", "watts", "angle", "filter", "offset", "aim_x", "aim_y", "pin"],
    "level": ["level"],
}


# The keys that replace one field of a form that's just been opened. Enter then keeps it.
def fill(form, field, text):
    return "\t" * FORMS[form].index(field) + f"\x15{text}"


class Terminal:
    # Waits for the first screen. The program is killed when the script ends, if it's still running.
    def __init__(self, *arguments, columns=80, rows=24, patience=30):
        self.columns, self.rows, self.patience, self.output = columns, rows, patience, b""
        self.side, self.program_side = pty.openpty()
        fcntl.ioctl(self.side, termios.TIOCSWINSZ, struct.pack("HHHH", rows, columns, 0, 0))
        self.first_modes = termios.tcgetattr(self.program_side)

        # In a process group of its own, Ctrl-Z doesn't suspend the script too.
        self.child = subprocess.Popen(
            [os.environ["PROGRAM"], *arguments],
            stdin=self.program_side, stdout=self.program_side, env={"TERM": "xterm-256color"}, preexec_fn=os.setpgrp,
        )
        atexit.register(self.child.kill)
        self.press("", "quit")

    def type(self, keys):
        os.write(self.side, keys.encode())

    # Reads the program's output for so long, or until `is_done`, and returns whether it is.
    def wait(self, seconds, is_done=lambda: False):
        deadline = time.monotonic() + seconds
        while not is_done() and (left := deadline - time.monotonic()) > 0:
            if select.select([self.side], [], [], min(left, 0.02))[0]:
                self.output += os.read(self.side, 1 << 16)
        return is_done()

    # Types the keys, and waits for the program to send this text.
    def press(self, keys, expected):
        start = len(self.output)
        self.type(keys)
        assert self.wait(self.patience, lambda: expected.encode() in self.output[start:]), f"it didn't show {expected!r}"

    # Plays the output back, since only the cells that change are sent.
    def screen(self):
        rows, row, column = [[" "] * self.columns for _ in range(self.rows)], 0, 0
        for values, command, char in re.findall(r"\x1b\[([^A-Za-z]*)([A-Za-z])|(.)", self.output.decode(errors="ignore")):
            if command == "H":
                row, column = (int(value) - 1 for value in values.split(";"))
            elif command == "K":
                rows[row] = [" "] * self.columns
            elif char and column < self.columns:
                rows[row][column], column = char, column + 1
        return "\n".join(map("".join, rows))

    def wait_for_exit(self):
        return self.child.wait(self.patience)

    def quit_after(self, keys):
        self.press(keys + "q", LEAVE_SCREEN)
        assert self.wait_for_exit() == 0
        assert termios.tcgetattr(self.program_side) == self.first_modes, "the terminal wasn't put back"

    def close(self):
        os.close(self.side)
