#!/bin/sh
# Runs the built program, $PROGRAM, with the Python that ships beside it.
set -e
printf 'INT. BUKA - DAY\n\nRain.\n' > script
"$PROGRAM" script | grep -q '1/8  *0  INT. BUKA - DAY'
