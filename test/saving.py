#!/usr/bin/env python3
# Tries the built program's saving against what a real system can do to it while a show is open.
import contextlib, fcntl, json, os, pty, select, shutil, struct, subprocess, termios

LEAVE_SCREEN = "\x1b[?1049l"


class Show:
    def __init__(self, folder):
        self.terminal, side = pty.openpty()
        fcntl.ioctl(side, termios.TIOCSWINSZ, struct.pack("HHHH", 24, 80, 0, 0))
        self.child = subprocess.Popen(
            [os.environ["PROGRAM"], folder, "--sample"],
            stdin=side, stdout=side, env={"TERM": "xterm-256color"}, preexec_fn=os.setpgrp,
        )
        cleanup.callback(self.child.kill)
        self.press("", "quit")

    def press(self, keys, expected):
        output = b""
        os.write(self.terminal, keys.encode())
        while expected.encode() not in output:
            assert select.select([self.terminal], [], [], 30)[0], f"it didn't show {expected!r}"
            output += os.read(self.terminal, 1 << 16)

    def quit_after(self, keys):
        self.press(keys + "q", LEAVE_SCREEN)
        assert self.child.wait(30) == 0


def lamp_count(folder):
    with open(f"{folder}/plot.json") as file:
        return len(json.load(file)["lamps"])


def a_renamed_show_is_saved_in_its_own_folder():
    first = Show("hamlet")
    os.rename("hamlet", "draft")
    Show("hamlet").quit_after("xxx")
    first.quit_after("xp")
    assert lamp_count("hamlet") == 4, "the show that took over the name was overwritten"
    assert os.listdir("hamlet") == ["plot.json"]
    assert lamp_count("draft") == 6 and os.path.exists("draft/paperwork.html")


def a_change_is_saved_before_the_program_is_suspended():
    Show("lear").quit_after("")
    show = Show("lear")
    show.press("x\x1a", LEAVE_SCREEN)
    assert lamp_count("lear") == 6, "the change wasn't saved"


def a_show_whose_folder_is_deleted_is_printed():
    Show("medea").quit_after("x")
    show = Show("medea")
    shutil.rmtree("medea")
    show.press("q", '"title": "The Late Guest"')
    assert show.child.wait(30) == 1


with contextlib.ExitStack() as cleanup:
    a_renamed_show_is_saved_in_its_own_folder()
    a_change_is_saved_before_the_program_is_suspended()
    a_show_whose_folder_is_deleted_is_printed()
