chat.1 52 priya | Morning all, happy Monday
vpn.2 58 ann | VPN won't connect from home, it just spins and then gives error 809
prn.3 60 bob | PRN-12 on the second floor is jammed again
vpn.4 61 raj | @ann did you get the client update on Friday?
prn.5 62 mei | I'll walk over to the printer now
vpn.6 62 ann | no idea, how do I check?
chat.7 63 carlos | there's leftover birthday cake in the kitchen
vpn.8 63 raj | Help > About, it should say 5.2
chat.9 64 priya >chat.7 | on my way!
prn.10 65 dana | same here, my job to PRN-12 is stuck in the queue
vpn.11 65 ann | says 4.9
vpn.12 67 raj | that's it. Install 5.2 from the software portal and reboot
prn.13 74 mei | Pulled a crumpled page out of tray 2, PRN-12 is fixed
prn.14 75 bob | thanks Mei!
vpn.15 81 ann | I'm in, thanks raj
lt.16 150 carlos +eyes:mei | My laptop LT-4471 shuts down whenever I unplug it
lic.17 151 dana | Could I get an Acrobat license? I have contracts to edit this week
lt.18 153 mei | sounds like the battery. How old is it?
lic.19 154 raj | @dana who's your manager? I need their approval
lt.20 154 carlos | about three years
lic.21 156 dana | Priya
lic.22 157 priya | approved for @dana
lt.23 160 mei | I'll order a battery for 4471, should be here tomorrow
lt.24 161 carlos | ok thanks
lic.25 172 raj | Acrobat license granted
lic.26 175 dana | thank you!
chat.27 242 bob | anyone want to get lunch?
chat.28 243 ann >chat.27 | yes please
chat.29 243 carlos | can't today, sorry
mail.30 370 erik | Outlook keeps asking for my password
zoom.31 371 priya | Nobody can hear me on Zoom and I have a client call at 3
mail.32 372 raj | erik: try removing the saved credentials and signing in again
zoom.33 373 mei | is the headset picked under audio settings?
zoom.34 376 priya | it was on the wrong mic. Works now
mail.35 379 erik | that did the trick
chat.36 525 raj | Heads up: the wifi will be down tonight from 22:00 for maintenance
line.37 560 dana | my monitor has a green line down the middle
mail.38 1480 erik | spoke too soon, the password prompt is back
chat.39 1495 carlos | morning everyone
line.40 1505 mei | @dana can you try another cable?
mail.41 1506 raj | hmm, I'll look at your mailbox on the server side
lt.42 1650 mei | The battery for LT-4471 has arrived, bring it by any time
new.43 1652 farid | Hi, I started today and I can't open the Finance folder on the shared drive
chat.44 1653 priya | Welcome to the team Farid!
new.45 1655 raj >new.43 +white_check_mark:farid | added you to the finance group, sign out and back in
lt.46 1755 carlos | new battery is in and it's working fine, cheers
badge.47 1860 bob | My badge stopped working on the side door
