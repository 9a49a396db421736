#!/usr/bin/env python3
# Runs the built program, $PROGRAM, with each kind of --out that a simulated disk can't show.
import os, signal, subprocess
from helpers.files import read, save_silent_clink, write
from helpers.program import clink, start_clink

save_silent_clink("rest.clink", 100)
play = ["play", "rest.clink"]
played = clink(*play).stdout


def test_pipes_and_devices_need_no_replace():
    assert clink(*play, "--out", "/dev/stdout").stdout == played
    clink(*play, "--out", "/dev/null")
    os.mkfifo("pipe")
    with subprocess.Popen(["cat", "pipe"], stdout=subprocess.PIPE) as reader:
        clink(*play, "--out", "pipe")
        assert reader.stdout.read() == played


def test_standard_output_goes_where_the_shell_sent_it():
    with open("log", "ab") as log:
        for out in ([], ["--out", "/dev/stdout"], ["--out", "/dev/fd/1"], ["--out", "/proc/self/fd/1"]):
            clink(*play, *out, stdout=log)
        clink(*play, "--out", "log", stdout=log, code=1)
    assert read("log") == 4 * played


def test_a_recording_that_arrives_during_a_long_write_is_spared():
    save_silent_clink("long.clink", 200_000_000)
    os.mkdir("takes")
    with start_clink("play", "long.clink", "--out", "takes/glass.wav", stderr=subprocess.PIPE) as player:
        while not os.listdir("takes"):  # It writes its 600 MB under a hidden name at first.
            assert player.poll() is None
        player.send_signal(signal.SIGSTOP)
        write("takes/glass.wav", b"a recording")
        player.send_signal(signal.SIGCONT)
        assert b"--replace" in player.stderr.read() and player.wait() == 1
    assert os.listdir("takes") == ["glass.wav"] and read("takes/glass.wav") == b"a recording"


test_pipes_and_devices_need_no_replace()
test_standard_output_goes_where_the_shell_sent_it()
test_a_recording_that_arrives_during_a_long_write_is_spared()
