#!/bin/sh
# Checks that each method that edits a Scheduler claims keeps_histories_and_kept_time, unless it's
# one of those that issue or confirm instructions, or keep time for a poll.

awk '
  /fn Scheduler\.[a-z_]+\(/ { method = $0 }
  /edit self/ && method && method !~ /\.(poll|issue|keep_time|confirm|reissue)\(/ { lacking = 1 }
  /^  claim keeps_histories_and_kept_time\(old self, self\)$/ { lacking = 0 }
  /^[^ \/].*}$|^}$/ {
    if (lacking) { print FILENAME ": no claim of keeps_histories_and_kept_time in: " method; failed = 1 }
    method = ""
    lacking = 0
  }
  END { exit failed }
' *.stet
