#!/usr/bin/env python3
"""Drives the built server with nntplib, a client that shares none of our reading of RFC 3977."""
import datetime
import os
import shutil
import stat
import subprocess
import sys
import warnings

warnings.simplefilter("ignore", DeprecationWarning)
try:
    import nntplib
except ImportError:
    with open(os.environ["SKIP_FILE"], "w") as reason:
        reason.write("nntplib isn't in Python 3.13 or later")
    sys.exit()

PROGRAM, PORT = os.environ["PROGRAM"], int(os.environ["PORT"])


def start_server(*flags, port=PORT):
    command = [PROGRAM, "serve", "--listen", f"127.0.0.1:{port}", *flags]
    started = subprocess.Popen(command, stdout=subprocess.PIPE, umask=0)
    assert started.stdout.readline().startswith(b"listening on")
    return started


def stop(running):
    running.terminate()
    assert running.wait() == 0


def teach(*arguments):
    subprocess.run([PROGRAM, *arguments], check=True, stdout=subprocess.DEVNULL)


def post(news, subject, *body):
    head = [b"From: ann@example.org", b"Newsgroups: evening.french", b"Subject: " + subject]
    news.post([*head, b"", *body])


server = start_server()
try:
    teach("group", "evening.french", "French for beginners")
    assert stat.S_IMODE(os.stat("teacher.sock").st_mode) & 0o077 == 0
    assert stat.S_IMODE(os.stat("data").st_mode) & 0o077 == 0

    with nntplib.NNTP("127.0.0.1", PORT, readermode=True, timeout=30) as news:
        since = news.date()[1] - datetime.timedelta(minutes=1)
        assert [info.group for info in news.newgroups(since)[1]] == ["evening.french"]
        assert news.description("evening.*") == "French for beginners"

        body = [b".", b"..", "déjà vu".encode(), b"caf\xe9"]
        for subject in [b"One", b"Two", b"Three"]:
            post(news, subject, *body)
        teach("remove", "evening.french:2")

        assert news.group("evening.french")[1:4] == (2, 1, 3)
        assert news.next()[1] == 3
        assert news.body()[1].lines == body

        overviews = dict(news.over((1, None))[1])
        assert [fields["subject"] for fields in overviews.values()] == ["One", "Three"]
        assert int(overviews[3][":bytes"]) == sum(len(line) + 2 for line in news.article()[1].lines)
        assert overviews[3]["xref"] == "classnews.invalid evening.french:3"
        assert news.xhdr("Subject", "1-3")[1] == [("1", "One"), ("3", "Three")]
        ids = sorted(fields["message-id"] for fields in overviews.values())
        assert sorted(news.newnews("*", since)[1]) == ids  # NEWNEWS promises no order.

    for message_id in ids:
        teach("remove", message_id)
    server.kill()
    server.wait()
    server = start_server()

    with nntplib.NNTP("127.0.0.1", PORT, timeout=30) as news:
        assert news.group("evening.french")[1:4] == (0, 4, 3)
        post(news, b"Four", b"Hello again")
        assert news.group("evening.french")[1:4] == (1, 4, 4)

    # A backup is taken, students read 5 and 6, and it's restored as README.md says.
    stop(server)
    shutil.copytree("data", "backup")
    server = start_server()
    with nntplib.NNTP("127.0.0.1", PORT, timeout=30) as news:
        for subject in [b"Five", b"Six"]:
            post(news, subject, b"This will be lost")
        assert news.group("evening.french")[1:4] == (3, 4, 6)

    stop(server)
    shutil.rmtree("data")
    shutil.copytree("backup", "data")
    server = start_server("--no-expiry", port=0)
    teach("skip", "1000")
    stop(server)
    server = start_server()

    with nntplib.NNTP("127.0.0.1", PORT, timeout=30) as news:
        post(news, b"Seven", b"After the restore")
        assert news.group("evening.french")[1:4] == (2, 4, 1005)
finally:
    server.kill()
    server.wait()
