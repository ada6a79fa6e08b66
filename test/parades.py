#!/usr/bin/env python3
"""Plays many whole parades at once on the built server, with bots that only read their screens."""
import asyncio
import os
import re
import subprocess

TROUPES = 90  # 15 of each size, which is 495 connections
PORT = int(os.environ["PORT"])
STEPS = {"n": (0, 1), "e": (1, 0), "w": (-1, 0), "s": (0, -1)}


class Bot:
    async def join(self, troupe, name):
        self.reader, self.writer = await asyncio.open_connection("127.0.0.1", PORT)
        self.last_step = None
        self.type_line(f"join {troupe} {name}")
        await self.read_until(f"* {name} joined")
        return self

    def type_line(self, line):
        self.writer.write(f"{line}\r\n".encode())

    async def read_until(self, *starts):
        text = ""
        while True:
            line = (await self.reader.readline()).decode()
            assert line and not line.startswith("!"), text + line
            text += line
            if line.startswith(starts):
                return text

    def follow(self, screen):
        x, y = neighbor(screen, "A ahead")
        closer = [key for key, (dx, dy) in STEPS.items() if dx * x + dy * y > 0]
        was_stopped = "You stepped" not in screen
        self.last_step = closer[-1] if was_stopped and self.last_step == closer[0] else closer[0]
        return self.last_step


def neighbor(screen, label):
    words = re.search(f"{label}: [^,]*, (.*)", screen)[1]
    parts = [(int(n), STEPS[way]) for n, way in re.findall(r"(\d+) (\w)", words)]
    return sum(n * x for n, (x, _) in parts), sum(n * y for n, (_, y) in parts)


def lead(screen):
    """Returns the first step of a shortest way to the farthest row in sight."""
    rows = [row.split() for row in re.findall(r"^  [|+] (.{13}) [|+]", screen, re.M)[7::-1]]
    start = (rows[0].index("@"), 0)
    queue, seen = [(start, None)], {start}
    for (x, y), first in queue:
        if y == 7:
            return first
        for key, (dx, dy) in STEPS.items():
            to = (x + dx, y + dy)
            if 0 <= to[0] < 7 and to[1] >= 0 and to not in seen and rows[to[1]][to[0]] in ".~*":
                seen.add(to)
                queue.append((to, first or key))
    return "x"


def check(screens, turn):
    for place, screen in enumerate(screens):
        assert f"== Turn {turn} of" in screen, screen
        block = int(re.search(r"block (\d) of", screen)[1])
        assert f"dancer {place + 1} of {len(screens) + block - 1}," in screen, screen
        assert ("|" in screen) == (place == 0), screen
        if place > 0:
            x, y = neighbor(screen, "A ahead")
            assert 1 <= abs(x) + abs(y) <= 2, screen
            assert neighbor(screens[place - 1], "B behind") == (-x, -y), screens

            # The head sends each turn's number down the body.
            expected = [str(turn - place)] if turn > place else []
            assert re.findall("Cue from ahead: (.*)", screen) == expected, screen


async def parade(bots, command):
    size = len(bots)
    bots[-1].type_line(command)
    for bot in bots:
        bot.last_step = None
    for turn in range(1, 102):
        screens = [await bot.read_until("> ", "* Type start for another") for bot in bots]
        if "The parade is over" in screens[0]:
            assert len({screen[screen.index("==") :] for screen in screens}) == 1, screens
            return screens[0]

        check(screens, turn)
        bots[0].type_line(f"{lead(screens[0])} back {turn}")
        for place in range(1, size):
            cue = f" back {turn - place}" if turn > place and place < size - 1 else ""
            bots[place].type_line(bots[place].follow(screens[place]) + cue)
    raise AssertionError("the parade didn't end")


async def look_back(bot, finale):
    """Returns the recap and every replay, without the friends' names."""
    turns = int(re.search(r"after (\d+) turns", finale)[1])
    applause = re.search(r"Applause: (\d+)", finale)[1]
    for _ in range(turns):
        bot.type_line("replay")
    bot.type_line("recap")
    text = await bot.read_until("Turns with a canceled step: ")
    assert text.count("== Replay of") == turns, text
    assert f"== Replay of turn {turns} of {turns}, applause {applause} ==" in text, text
    assert f"== Recap of {turns} turns, applause {applause} ==" in text, text
    assert text.count("into a puddle") == text.count("Splash!"), text
    assert text.count("onto a lettuce") == text.count("lucky lettuce"), text
    return re.sub(r" p\d:", ":", text)


async def try_street_twice(troupe, size):
    bots = [await Bot().join(troupe, f"p{place}") for place in range(size)]
    finale = await parade(bots, "start")
    story = await look_back(bots[0], finale)

    # The bots' moves depend only on their screens, so they make the same ones again.
    second_finale = await parade(bots[1:] + bots[:1], "again")
    assert "* Try 2 on this street." in second_finale, second_finale
    assert await look_back(bots[0], second_finale) == story
    for bot in bots:
        bot.writer.close()
    return finale


async def play_all():
    parades = [try_street_twice(f"troupe-{i}", 3 + i % 6) for i in range(TROUPES)]
    finales = await asyncio.wait_for(asyncio.gather(*parades), 120)
    stuck = [finale for finale in finales if "Firecrackers!" not in finale]
    assert not stuck, stuck
    return finales


if __name__ == "__main__":
    command = [os.environ["PROGRAM"], "--listen", f"127.0.0.1:{PORT}"]
    with subprocess.Popen(command, stdout=subprocess.PIPE) as server:
        try:
            assert server.stdout.readline().startswith(b"listening on")
            asyncio.run(play_all())
        finally:
            server.terminate()
    assert server.returncode == 0
