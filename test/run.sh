#!/bin/sh
# Runs the built program, $PROGRAM, in an empty folder.
set -e

echo '{"id":"1","time":"2024-03-04T09:00:00Z","author":"ann","text":"good morning"}' > in
"$PROGRAM" in > out
grep -qF '"text": "good morning"' out
