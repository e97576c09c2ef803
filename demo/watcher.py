#!/usr/bin/env python3
"""An upload watcher with a bug: watcher.py INBOX UPLOADS [--fixed]

It copies each finished file from INBOX to UPLOADS. But it only watches a new student's folder after
it has looked the student up, and so it misses a form that comes sooner.
"""
import ctypes
import os
import shutil
import struct
import sys
import time

IN_CLOSE_WRITE, IN_MOVED_TO, IN_CREATE, IN_ISDIR = 0x8, 0x80, 0x100, 0x40000000
inbox, uploads = sys.argv[1:3]
libc = ctypes.CDLL(None)
inotify = libc.inotify_init()
folders = {}


def watch(folder):
    events = IN_CLOSE_WRITE | IN_MOVED_TO | IN_CREATE
    folders[libc.inotify_add_watch(inotify, os.fsencode(os.path.join(inbox, folder)), events)] = folder


def upload(path):
    shutil.copyfile(os.path.join(inbox, path), os.path.join(uploads, path))


def welcome(student):
    time.sleep(0.02)  # This stands for the lookup.
    os.makedirs(os.path.join(uploads, student), exist_ok=True)
    watch(student)
    if "--fixed" in sys.argv:
        for name in os.listdir(os.path.join(inbox, student)):
            upload(os.path.join(student, name))


watch("")
print("watching", flush=True)
while True:
    events = os.read(inotify, 65536)
    while events:
        number, mask, _, size = struct.unpack_from("iIII", events)
        path = os.path.join(folders[number], os.fsdecode(events[16:16 + size].rstrip(b"\0")))
        events = events[16 + size:]
        if mask & IN_ISDIR:
            welcome(path)
        elif mask & (IN_CLOSE_WRITE | IN_MOVED_TO):
            upload(path)
