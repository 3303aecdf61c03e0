#!/bin/sh
# The largest course, with all 19,900 prerequisites that its modules can have. It takes seven
# to twelve minutes, since the database looks for a circle after each one, in up to 30 ms.
# It needs PROGRAM, PORT and an empty database in DATABASE_URL, and writes server.log here.
set -e
REACH=200 exec "$(dirname "$0")/../test/largest_course.py"
