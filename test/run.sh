#!/bin/sh
# Runs the built program, $PROGRAM, in an empty folder, with real files and pipes.
set -e

cat > in <<'END'
{"id":"1","time":"2024-03-04T09:00:00Z","author":"ann","text":"VPN won't connect"}
{"id":"2","time":"2024-03-04T09:01:00Z","author":"raj","text":"try a restart","reply_to":"1"}
{"id":"3","time":"2024-03-04T09:09:00Z","author":"ann","text":"works now"}
END

"$PROGRAM" in --out saved
grep -qF '"outcome": "solved"' saved
cat in | "$PROGRAM" | cmp - saved

# A link is another name for the input, so it's refused as the output too.
ln -s in link
code=0
"$PROGRAM" in --out link || code=$?
test "$code" = 2
grep -qF '"id":"3"' in

# So is the file that standard input comes from, but any other may be replaced.
code=0
"$PROGRAM" --out in < in || code=$?
test "$code" = 2
grep -qF '"id":"3"' in
echo old > other
"$PROGRAM" --out other < in
cmp other saved

# Nor may the output replace the decisions, by any name.
echo '{"message":"3","do":"neither"}' > decisions
ln -s decisions alias
code=0
"$PROGRAM" in --decisions decisions --out alias || code=$?
test "$code" = 2
"$PROGRAM" in --decisions decisions | grep -F '"outcome": "answered"'
