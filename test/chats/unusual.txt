chat.1 5 gus | hey hey
slack.2 20 nina | Slack notifications aren't coming through on my iPhone since the update
desk.3 22 hugo | the standing desk controller at my seat just blinks E08
slack.4 24 ivy | Do you have Focus mode on by any chance?
desk.5 25 sam | @hugo hold the down button for ten seconds, it recalibrates
slack.6 26 nina | oh. yes I do
slack.7 27 nina | that was it, sorry for the noise
slack.8 28 ivy | np
desk.9 31 hugo | it's moving again, thanks sam
git.10 100 wen | Getting 403 pushing to the payments repo
tv.11 101 gus | TV in the boardroom shows no signal, exec meeting in 10 mins!!
tv.12 101 sam | running over
git.13 103 ivy | wen, were you moved to the new team last week? That resets your groups
git.14 104 wen | yeah on Thursday
tv.15 107 sam | HDMI was in the wrong input. Sorted
git.16 107 ivy | I've put you back in payments-dev, give it a go
tv.17 108 gus | lifesaver
git.18 110 wen | pushed ok, thanks
chat.19 180 nina | who left a blue umbrella in the lobby?
chat.20 182 hugo | mine! coming
kb.21 210 olga | A few keys on MB-3302 have stopped responding, I may have spilled tea on it
mfa.22 211 pete | New phone, so my authenticator codes are gone. How do I get back in?
kb.23 213 sam | power it off right now and bring it down
mfa.24 213 ivy | I can reset that. Call me so I can verify it's you
kb.25 214 olga | on my way
mfa.26 225 ivy | MFA reset done
mfa.27 229 pete | thank you!!
kb.28 255 sam | 3302 is going out for repair, Olga has a loaner
chat.29 360 gus | Fire drill at 3, don't take the lifts
cal.30 440 hugo | Is there a way to share my calendar with a contractor?
cal.31 455 ivy | Only free/busy for external people. Settings > Sharing > Publish
cal.32 470 hugo | good enough, cheers
git.33 1502 wen | 403 is back on payments this morning
tv.34 1503 gus | boardroom TV has no signal again
git.35 1510 ivy | argh, the nightly sync overwrote it. I'll fix it at the source
tv.36 1512 sam | someone keeps switching the input. I'll tape a note on it
chat.37 1515 pete | anyone got a spare phone charger I can borrow for an hour
chat.38 1516 nina | yep come grab it
git.39 1565 ivy | @wen should stick this time
git.40 1580 wen | looks good now
scan.41 1740 olga | Scan to email never arrives
scan.42 1744 sam | check your junk folder?
scan.43 1746 olga | not there either
chat.44 1920 ivy | I'm off tomorrow, Sam is covering
