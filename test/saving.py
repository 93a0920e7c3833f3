#!/usr/bin/env python3
# Tries the built program's saving against what a real system can do to it while a show is open.
import json, os, pathlib, shutil, subprocess
from terminal import LEAVE_SCREEN, Terminal


def open_show(folder):
    return Terminal(folder, "--sample")


def lamp_count(folder):
    with open(f"{folder}/plot.json") as file:
        return len(json.load(file)["lamps"])


def a_renamed_show_is_saved_in_its_own_folder():
    first = open_show("hamlet")
    os.rename("hamlet", "draft")
    open_show("hamlet").quit_after("xxx")
    first.quit_after("xp")
    assert lamp_count("hamlet") == 4, "the show that took over the name was overwritten"
    assert os.listdir("hamlet") == ["plot.json"]
    assert lamp_count("draft") == 6 and os.path.exists("draft/paperwork.html")


def a_change_is_saved_before_the_program_is_suspended():
    open_show("lear").quit_after("")
    show = open_show("lear")
    show.press("x\x1a", LEAVE_SCREEN)
    assert lamp_count("lear") == 6, "the change wasn't saved"


def a_show_whose_folder_is_deleted_is_printed():
    open_show("medea").quit_after("x")
    show = open_show("medea")
    shutil.rmtree("medea")
    show.press("q", '"title": "The Late Guest"')
    assert show.wait_for_exit() == 1


def check_refusal(folder, message):
    outcome = subprocess.run([os.environ["PROGRAM"], folder], capture_output=True, text=True, timeout=30)
    assert outcome.returncode == 1 and message in outcome.stderr, outcome


def a_plain_file_is_not_taken_for_a_folder():
    notes = pathlib.Path("notes")
    notes.write_text("gaffer tape")
    check_refusal("notes", "can't use the folder")
    assert notes.read_text() == "gaffer tape"


def a_plot_that_is_a_link_is_refused():
    open_show("tosca").quit_after("")
    link, target = pathlib.Path("tosca/plot.json"), pathlib.Path("tosca/sound.json")
    sound = link.read_bytes()
    link.rename(target)
    link.symlink_to("sound.json")
    check_refusal("tosca", "can't read the plot")
    assert os.readlink(link) == "sound.json" and target.read_bytes() == sound


a_renamed_show_is_saved_in_its_own_folder()
a_change_is_saved_before_the_program_is_suspended()
a_show_whose_folder_is_deleted_is_printed()
a_plain_file_is_not_taken_for_a_folder()
a_plot_that_is_a_link_is_refused()
