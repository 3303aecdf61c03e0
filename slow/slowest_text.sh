#!/bin/sh
# The largest course, full of escapes that almost spell ids, which are the slowest text to search.
# It needs PROGRAM, PORT and an empty database in DATABASE_URL, and writes server.log here.
set -e
FILLER=%61%61%61%61%61%61%61%61%2d%61%61%61%61%2d%61%61%61%61%2d%61%61%61%61%2d \
  exec "$(dirname "$0")/../test/largest_course.py"
