#!/usr/bin/env python3
"""Has a full troupe say the longest lines at once on the built server, far more than they may."""
import asyncio
import os
import subprocess

PORT = int(os.environ["PORT"])
NAMES = [f"a-very-long-one{i}" for i in range(8)]

# Each has 100 characters, and makes a line of 256 bytes.
SAYS = [f"{number:024}{'龍' * 76}" for number in range(5000)]
ALLOWED = 20
TOO_FAST = "! You can say at most 20 lines a minute.\n"


async def join(name):
    reader, writer = await asyncio.open_connection("127.0.0.1", PORT)
    writer.write(f"join red {name}\n".encode())
    await reader.readuntil(f"* {name} joined".encode())
    return reader, writer


async def say_all(reader, writer):
    writer.write("".join(f"say {words}\r\n" for words in SAYS).encode())
    refused = len(SAYS) - ALLOWED
    lines = [(await reader.readline()).decode() for _ in range(len(NAMES) * ALLOWED + refused)]
    assert lines.count(TOO_FAST) == refused
    return [line for line in lines if line != TOO_FAST]


async def say_all_at_once():
    friends = [await join(name) for name in NAMES]
    for reader, _ in friends:
        await reader.readuntil(f"{NAMES[-1]}. Type start when everyone is here.\n".encode())

    heard = await asyncio.gather(*(say_all(*friend) for friend in friends))
    assert all(lines == heard[0] for lines in heard)
    for name in NAMES:
        said = [line for line in heard[0] if line.startswith(f"* {name} ")]
        assert said == [f"* {name} says: {words}\n" for words in SAYS[:ALLOWED]], said
    for _, writer in friends:
        writer.close()


if __name__ == "__main__":
    command = [os.environ["PROGRAM"], "--listen", f"127.0.0.1:{PORT}"]
    with subprocess.Popen(command, stdout=subprocess.PIPE) as server:
        try:
            assert server.stdout.readline().startswith(b"listening on")
            asyncio.run(asyncio.wait_for(say_all_at_once(), 60))
        finally:
            server.terminate()
    assert server.returncode == 0
