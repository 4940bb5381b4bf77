#!/bin/sh
# Writes that aren't a last stage's output never give it a verdict, wherever they go.
set -eu
. "$(dirname "$0")/helpers.sh"

# This prints the lines that have $2 in them at once. It also writes to the place $1, and does that
# just as a buffer would: after every 30 lines, and at its close.
cat > stage <<'PYTHON'
#!/usr/bin/python3 -S
import os, socket, sys

def to_child():
    reader, writer = os.pipe()
    if os.fork() == 0:
        os.close(writer)
        while os.read(reader, 4096): pass
        os._exit(0)
    os.close(reader)
    return writer

sockets = []
def to_socket():
    sockets.extend(socket.socketpair())
    return sockets[0].fileno()

place = {
    "eventfd": lambda: os.eventfd(0),
    "own_pipe": lambda: os.pipe()[1],
    "child": to_child,
    "socket": to_socket,
    "null": lambda: os.open("/dev/null", os.O_WRONLY),
    "side_log": lambda: os.open("side.log", os.O_WRONLY | os.O_CREAT),
    "errors": lambda: 2,
}[sys.argv[1]]()

for count, line in enumerate(sys.stdin.buffer, 1):
    if sys.argv[2].encode() in line: os.write(1, line)
    if count % 30 == 0: os.write(place, b"\1" * 8)
if count % 30 > 2: os.write(place, b"\1" * 8)
if sys.argv[1] == "child":
    os.close(place)
    os.wait()
PYTHON
chmod +x stage

try() { examine --lines 200 --patience 200ms "$1"; }

for place in eventfd own_pipe child socket null side_log; do
  try "./stage $place ERROR"
  row 1 'prompt +200 +20'

  try "./stage $place ERROR > out.log"
  has_unclear_writes 1

  try "./stage $place NOSUCH > out.log"
  has_unclear_writes 1
done

# These have nowhere else that output could go, and their counts are still exact.
for place in eventfd own_pipe child socket null; do
  try "./stage $place NOSUCH"
  has_unclear_writes 1
  if [ $place = child ]; then bytes_read=10,056; else bytes_read=10,000; fi
  row 1 "unjudged +200 +unknown +$bytes_read +56"
done

for stage in './stage errors NOSUCH 2> errors.log' '{ grep INFO | grep NOSUCH; }' \
  '{ cat | grep NOSUCH; } > out.log' 'while read -r line; do x=$(echo "$line"); done > out.log'; do
  try "$stage"
  has_unclear_writes 1
done
