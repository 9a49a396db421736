#!/usr/bin/env python3
# Runs the built program, $PROGRAM, with each kind of --out that a simulated disk can't show.
import os, signal, struct, subprocess, zlib


def save_silence(name, length):
    body = b"CLK1" + struct.pack("<4IH", 48000, length, 0, 0, 1)
    with open(name, "wb") as file:
        file.write(body + struct.pack("<I", zlib.crc32(body)))


def read(name):
    with open(name, "rb") as file:
        return file.read()


save_silence("rest.clink", 100)
play = [os.environ["PROGRAM"], "play", "rest.clink"]
played = subprocess.check_output(play)


def test_pipes_and_devices_need_no_replace():
    assert subprocess.check_output([*play, "--out", "/dev/stdout"]) == played
    subprocess.check_call([*play, "--out", "/dev/null"])
    os.mkfifo("pipe")
    with subprocess.Popen(["cat", "pipe"], stdout=subprocess.PIPE) as reader:
        subprocess.check_call([*play, "--out", "pipe"])
        assert reader.stdout.read() == played


def test_standard_output_goes_where_the_shell_sent_it():
    with open("log", "ab") as log:
        for out in ([], ["--out", "/dev/stdout"], ["--out", "/dev/fd/1"], ["--out", "/proc/self/fd/1"]):
            subprocess.check_call([*play, *out], stdout=log)
        assert subprocess.run([*play, "--out", "log"], stdout=log, stderr=subprocess.DEVNULL).returncode == 1
    assert read("log") == 4 * played


def test_a_recording_that_arrives_during_a_long_write_is_spared():
    save_silence("long.clink", 200_000_000)
    os.mkdir("takes")
    command = [os.environ["PROGRAM"], "play", "long.clink", "--out", "takes/glass.wav"]
    with subprocess.Popen(command, stderr=subprocess.PIPE) as player:
        while not os.listdir("takes"):  # It writes its 600 MB under a hidden name at first.
            assert player.poll() is None
        player.send_signal(signal.SIGSTOP)
        with open("takes/glass.wav", "wb") as file:
            file.write(b"a recording")
        player.send_signal(signal.SIGCONT)
        assert b"--replace" in player.stderr.read() and player.wait() == 1
    assert os.listdir("takes") == ["glass.wav"] and read("takes/glass.wav") == b"a recording"


test_pipes_and_devices_need_no_replace()
test_standard_output_goes_where_the_shell_sent_it()
test_a_recording_that_arrives_during_a_long_write_is_spared()
