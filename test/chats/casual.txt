wifi.1 31 tom | is the wifi down for anyone else? can't get on in the east wing
wifi.2 32 lena | yep same
pw.3 33 omar | locked myself out of okta :(
wifi.4 34 kai | @tom rebooting the access point there, give it 5
pw.5 35 jo | omar, DMing you a temp password
chat.6 36 sue | did everyone see the game last night
chat.7 36 tom | don't remind me
pw.8 39 omar | got it, logged in. ty
wifi.9 41 tom | back online
wifi.10 41 lena | mine too
xl.11 110 sue | Excel takes forever to open the budget file and then goes white
odd.12 112 pat | the thing in meeting room B is making a weird buzzing noise
xl.13 113 jo | how big is the file?
odd.14 113 kai | @pat the projector or the speakerphone?
xl.15 114 sue | 80mb or so
odd.16 115 pat | the one on the ceiling
xl.17 116 jo | ok that's big. Turn off auto calculate under Formulas
odd.18 117 kai | probably the fan, I'll take a look after my 10:00
xl.19 130 sue | much better, thanks Jo
ship.20 195 lena | We have a new hire starting on the 18th, could you set up a laptop for her?
ship.21 200 kai | sure, what's her name and team?
ship.22 201 lena | Nadia Rahman, design
ph.23 202 omar | got an email saying my mailbox is full and to click a link, is that legit?
ph.24 202 jo | no!! that's phishing, please don't click it
ship.25 203 kai | ok, NB-2210 is set aside for her
ph.26 204 omar | phew, deleted
chat.27 270 pat | taco truck is outside
chat.28 271 sue | omw
odd.29 305 kai | Cleaned the projector filter in room B, it's quiet now
odd.30 320 pat | lovely, thank you
dock.31 460 tom | second screen isn't detected when I dock PC-0931
prn.32 461 sue | the printer by reception says replace toner
dock.33 464 jo | try updating the dock firmware
prn.34 465 kai | spare cartridges are in the cabinet underneath
prn.35 478 sue | swapped it, printing fine now
dock.36 485 tom | updated, all good
chat.37 570 jo | heading out, see you tomorrow
dock.38 1485 tom | ugh, screen's gone again this morning
chat.39 1487 lena | good morning!
dock.40 1490 jo | ok let's just swap the dock, I'll bring one up
xl.41 1492 sue | the budget file is back to being super slow
xl.42 1495 jo | @sue did auto calculate get switched back on?
dock.43 1530 tom | new dock works perfectly
chat.44 1560 kai | Reminder: please restart your laptops this week so the updates install
chat.45 1562 omar | will do
sf.46 1800 pat | Salesforce is throwing a 500 when I save a contact
sf.47 1803 lena | seeing that too
sf.48 1810 jo | it's on their end, see the status page
sf.49 1890 jo | Salesforce says it's resolved
sf.50 1894 pat | confirmed, saving works again
