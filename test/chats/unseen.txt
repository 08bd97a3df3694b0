chat.1 10 rita | Good morning folks
teams.2 14 uma | Teams is stuck on the loading screen, tried quitting it twice
pc.3 16 vic | PC-2207 at reception is making a clicking sound and won't start up
teams.4 17 leo | Clear the cache folder and relaunch, steps are on the wiki
pc.5 18 noor | @vic that could be the disk, don't power it on again. I'm coming down
pc.6 19 vic | ok, leaving it off
teams.7 26 uma | Cache cleared and it opened. Thanks Leo
chat.8 65 walt | parking lot B is closed today btw
chat.9 66 rita | ugh, thanks for the warning
exp.10 90 xena | The expenses site says my session is invalid every time I hit submit
guest.11 91 walt | What's the guest wifi password this week? I have visitors at 10
guest.12 92 noor | DM'd you
exp.13 93 leo | which browser?
guest.14 93 walt | got it, ta
exp.15 94 xena | Safari
exp.16 96 leo | known bug with Safari, use Chrome for now
exp.17 105 xena | yep that worked
pc.18 190 noor | Disk in 2207 was dead. Replaced it and restored from backup
pc.19 205 vic | everything's there, thanks so much
chat.20 300 uma | does anyone have a stapler
chat.21 301 xena | on my desk, help yourself
lab.22 380 rita | Label printer in the mailroom prints blank labels
dl.23 382 yuri | Please add me to the sales-emea mailing list
lab.24 385 leo | is the roll in upside down? it's thermal so only one side prints
dl.25 386 noor | @yuri added
lab.26 389 rita | haha yes it was. All good
dl.27 390 yuri | thanks
rdp.28 520 walt | Remote desktop to the build server disconnects every few minutes
rdp.29 535 noor | are you on VPN or in the office?
rdp.30 1470 walt | sorry, just saw this. On VPN
teams.31 1472 uma | Teams is stuck loading again :(
rdp.32 1480 noor | try the Frankfurt gateway instead
teams.33 1481 leo | let's reinstall it then, I'll stop by
chat.34 1515 yuri | Congrats to Xena on five years!
chat.35 1516 rita | congrats!!
chat.36 1517 xena | thanks everyone
rdp.37 1590 walt | no drops for two hours, I think we're good
cam.38 1620 vic | webcam shows a black picture in every app
cam.39 1624 leo | there's a little privacy slider above the lens
cam.40 1625 vic | well that's embarrassing. fixed
