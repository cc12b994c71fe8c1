#!/bin/sh
# Runs the built program, $PROGRAM, on far more than a series, and on scripts of awkward shapes.
set -e

python3 - <<'PYTHON'
scene = "INT. BUKA - DAY\n\n" + "O\u0323LA\u0301\nNo.\n\n" * 4
days = "".join(f"Day {day},4/8,{2 * day - 1} {2 * day}\n" for day in range(1, 10_001))
files = {
    "series": scene * 20_000,
    "days": "day,allowance,scenes\n" + days,
    "acts": "INT. A\n===\nRain.\n\n===\n\nWind.\n\n" * 20_000,
    "page_breaks": "INT. A\n\nRain.\n\n" + "===\n\n!\n\n" * 100_000 + "Wind.\n",
    "numbers": "".join(f"{n}A. INT. A\n\n#tag\n\nEXT/INT B\n\n" for n in range(10_000)),
    "digits": "9" * 1_000_000 + " INT. A\n\n" + "9" * 60 * 20_000,
    "word": "INT. A\n\n" + "x" * 60 * 20_000,
    "accents": "INT. A\n\na" + "\u0301" * 1_000_000,
    "comments": "INT. A " + "[[a\nb]] " * 300_000 + "#7#\n\n" + "x/*\n*/" * 60 * 5_000,
    "brackets": "INT. A\n\nADE " + "(" * 600_000 + ") in\nRain.",
    "unseen": "\ufe0f\u3164INT\u00a0\u2764\ufe0f\r\vRain.\r\u034f\v" * 20_000,
    "name": "INT. A\n\nADE" + " " * 1_000_000 + "B\n" + "No.\n" * 100_000,
}
for name, text in files.items():
    with open(name, "w", encoding="utf-8") as file:
        file.write(text)
PYTHON

# Each scene is 13 or 14 lines, which is two eighths.
timeout 60 "$PROGRAM" series days > out
grep -q '^Total  *[0-9]*  *2500  *5000  *+2500$' out
grep -qx 'Days over their allowance: 0 of 10000.' out

# Each scene here has two pages, and page breaks with nothing printed between them are one.
timeout 60 "$PROGRAM" acts --pages > out
test "$(grep -c -e '- page [0-9]* -' out)" = 40000
timeout 60 "$PROGRAM" page_breaks --pages > out
test "$(grep -c -e '- page [0-9]* -' out)" = 2

timeout 60 "$PROGRAM" numbers > out
grep -q '^10000 .* EXT/INT B$' out
timeout 60 "$PROGRAM" digits > out
grep -q '^Total  *20002 ' out

timeout 60 "$PROGRAM" word > out
grep -q '^Total  *20002 ' out
timeout 60 "$PROGRAM" accents > out
grep -q '^Total  *3 ' out

timeout 60 "$PROGRAM" comments > out
grep -q '^7  *5002 .* INT. A$' out
timeout 60 "$PROGRAM" brackets > out
grep -q '^Total  *10005 ' out
timeout 60 "$PROGRAM" unseen > out
grep -q '^20000  *[34] ' out

# This name heads nearly 2,000 pages, and has to be wrapped only once.
timeout 60 "$PROGRAM" name --pages > out
test "$(grep -c 'No\.$' out)" = 100000

# A block can have 10,000 episodes. Each day here finishes one of them, and starts another.
mkdir block
python3 - <<'PYTHON'
for number in range(10_000):
    with open(f"block/{number}", "w") as file:
        file.write(f"Episode: {number}\n\nINT. A\n\nRain.\n\nINT. B\n\nWind.\n")
with open("block/days.csv", "w") as file:
    file.write("day,allowance,scenes\n")
    file.writelines(f"Day {day},2/8,{day}:2 {(day + 1) % 10_000}:1\n" for day in range(10_000))
PYTHON

timeout 60 "$PROGRAM" --block block/* > out
grep -q '^Total  *70000  *2500  *2500  *0$' out
grep -q '^0 .* wraps Day 9999$' out
grep -q '^5000 .* wraps Day 5000$' out
grep -qx 'Days over their allowance: 0 of 10000.' out

timeout 60 "$PROGRAM" --block block/*[0-9] --pages > out
test "$(grep -c -e '- episode [0-9]*, page 1 -' out)" = 10000
