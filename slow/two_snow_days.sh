#!/bin/sh
# Two long writes in a row, so that the second waits over 30 s for its turn. It takes a minute.
# It needs PROGRAM, PORT and an empty database in DATABASE_URL, and writes server.log here.
set -e
COURSES=80 SNOW_DAYS=2 exec "$(dirname "$0")/../test/snow_day.py"
