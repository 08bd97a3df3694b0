# Notes

## Rules that must always hold
Where a rule speaks of good news, a complaint, trouble or silence, it means a message that the program takes for that. README.md's limits give wordings that it misses.

1. Every message is in exactly one ticket or in the leftovers, with its author and text untouched, and each of those reads in the order that things were said.
2. An explicit reply is always in the same place as its parent.
3. A decision moves only its message's thread, or the ticket whose request is in that thread. Rules 1 and 2 hold whatever the decisions.
4. A ticket is solved only by a check mark, or by a comment that comes after its request. So neither the request's own words nor silence solves one, however many messages or check marks the help desk closes it with, and even once the requester is back. Only the reviewer's `solves` gets past silence.
5. Good news in a quoted line never solves a ticket.
6. A resolution no longer counts once the requester complains after it, even if it's the reviewer's word, or once the person whose word it is takes it back. Only a reading of the later message, or of the word that was taken back, changes that.
7. A ticket that's solved on the reviewer's word says so.
8. A close call is never passed off as certain. It's listed for review until the reviewer has seen it, a move names its thread, or it has no alternative left.
9. Two kinds of trouble are always listed for review, until the reviewer has seen them or given them a reading:
   - A colleague's that lies in someone else's solved ticket, after its last resolution.
   - A requester's complaint about their solved ticket that lies in someone else's, within seven days of their own ticket's last comment. That covers their last twelve tickets, and not the staff's own.
10. A bot is never a requester, a helper or one of the staff. Nothing that it writes or marks solves or reopens a ticket, unless the reviewer says that it does.
11. A mention counts the same, whatever the person is called.
12. While a conversation has no silence of over four hours, a check mark on its request places messages just as any other reaction would. There are two exceptions:
    - Without `--staff`, a first pass with no staff guesses who they are. A message may join another ticket in that pass, and only become a request once the staff are known. A mark on it then counts at once, as on any later message, and can sway the guess.
    - Silence is measured as each message is placed, so a leftover that's taken into the ticket later doesn't break it.

## Other rules that a user would notice
### Files and names
- One bad line, or an id that's used twice, stops the run before anything is written. `--out` is replaced whole or not at all, and is refused if it's the decisions or the input, whether that's named or given as `< file`. A pipe doesn't show which file it comes from.
- In a mention, the longest name wins, and no part of it is read as one of the message's words. Any run of spaces matches any other, but a line break doesn't. Only someone who wrote or reacted is in the channel. If an @ is followed by anyone else's name, all of it but the first word is read as words of the message.
- A ticket's title is its request, on one line and cut to 80 columns.

### Places
- Follow-ups join for seven days. A later complaint leaves the old ticket solved, unless it's an explicit reply. It opens a new one, or is left over if it only says something like "spoke too soon". A follow-up is always weighed against its author's last twelve tickets, and may miss an older one.
- A thread is placed as a whole. So a request that replies to chatter takes that chatter into its ticket, and a new request inside a ticket's thread stays in that ticket.
- Reply links may point forward or form a loop. People's replies to the same missing parent are one thread, for a move too, and are listed for review. A bot's link to a missing parent ties it to nothing.
- Someone else's trouble joins an open ticket if they say "same here" or name the same device. Their complaint never cancels the requester's resolution.
- Someone else's trouble doesn't join a ticket that looks solved, unless it's an explicit reply or it's from the staff. A ticket looks solved from a check mark, good news or a helper's "done" until the requester next complains. Those of a colleague count only while none of the staff has answered. A check mark on the request itself, whoever left it, counts only for a message that comes over four hours after the ticket's latest one. A bare "same here" may still join after a check mark or a colleague's word, or from someone who's already in the ticket.
- If someone with a ticket from the last seven days reports trouble, it's placed as if its words of chatter ("heads up", "FYI", "lunch", a greeting) weren't there. A word that may be the subject stays, unless the message names a device or an IT topic. That's "coffee machine", and a word like "cake" if nothing is said to be broken and no phrase like "happened again" comes before it, as in "is there still cake?". So "the coffee machine is broken again" doesn't reopen its author's VPN ticket.
- Once a ticket looks solved, its requester's trouble with another kind of thing usually opens a new one, unless it has a word like "again". The tags PRN, LT, PC and MON say what kind a device is.
- A number after a word like "laptop" is a device's, unless it counts times, minutes, days or the like.
- A leftover that could be a request becomes a ticket if the help desk replies to it, or names its author within four hours and before they've written in a ticket. That's listed for review. Chatter, good news and the staff's own messages don't.
- A close call is a message whose second-best place scores within five points of its best. A leftover is no longer in doubt once a later message takes it into a ticket.

### The staff and the helper
- Without `--staff`, the staff are those who answered in two or more of other people's tickets, more than twice as often as they asked, and about a twentieth as often as the busiest helper or more.
- The helper is the member of staff who wrote most in the ticket, or else the colleague who did, or else one of the staff who left a check mark. It's never the requester, and a colleague's chatter or own trouble doesn't count. In a tie it's whoever came first, where a check mark from the staff counts too.

### Reading a message
- A line that starts with ">", after any spaces, is a quotation. Good news, thanks or a "done" in it counts for nothing, whoever quotes it. All else in it counts as usual, since people paste errors that way. Quoted good news excuses no trouble, so the requester's "> it was broken, but it's fixed" is a complaint. An exception to it is one too, as in "> fixed" and then "but not from home". The "again" in "> it works again" is part of the good news, and isn't.
- "I'm in" and "I'm back in" are good news only if nothing follows them in their clause but "now", "again" or thanks.
- A person working isn't good news: "I'm", "I am", "we're" or "we are" before "working", even with one word between, as in "I'm still working". Apostrophes are ignored, so "they were working fine" isn't either. "It's working now" is. "Working on", "with" or "from" is good news only after "it", "everything" or the like, an IT topic or a device.
- "Ok now" isn't good news if it leads into something, as in "ok now restart".
- That it used to work is a complaint, and not good news: "it was working fine", "it worked before", "it worked until noon".
- Good news doesn't count if it hangs on a condition, as in "if that works, you're all set", or if it's a hope or a question, as "should be fixed", "fixed?" and "it's fixed, right?" are. A condition that doesn't open its sentence may be missed.
- Good news about chatter ("lunch is sorted") solves nothing, and nor does a helper's own case ("my VPN works fine", "works fine here"). Good news that names a device or a kind of thing other than the requester's does solve the ticket, since it may be the cause.
- What follows "need", "needs" or "I'd like" (but not "I'd like to") in the same clause is a wish, and isn't good news. So "I need this error fixed" is a complaint, and "No need, it works now" is good news. A fix right after "be" or "get" isn't good news either, as in "it must be fixed".
- Thanks aren't plain if the message also wishes for the fix, even in a quotation: "I need this fixed", "it must be fixed", "I need it to work" or "please fix it". Any other need, such as "no need to call", leaves them plain.
- A message of the requester's that has both good news and a complaint is a complaint. So is good news with an exception, as in "it all works except the VPN". But beside good news, "nope" and "I tried again" are no complaint, as in "nope, all good".
- "Spoke too soon", "still broken", "jammed again", "it's back" and "not fixed" say that the trouble is back or still there. An account of the fault, a forecast, a question, a condition and a "still" with no trouble don't, and nor does a bare "the roller is broken".

### Outcomes
- "No reply, marking resolved" cites silence, and so do other words of silence, such as "went quiet", and a negation shortly before a word of contact, as in "hasn't replied". From the requester, whose ticket it is, such a message still solves it.
- Once the helper or the staff cite silence in a ticket, their good news doesn't solve it until the requester has written there again, and what they said meanwhile stays set aside. Their check marks count only on the requester's next message and those after it, so those on all earlier ones, the request included, stay set aside. Each new citing of silence does this again. Earlier good news and the requester's own check mark still count. If the ticket ends up unsolved, the last message whose good news or mark was set aside is listed once, as `possibly_solved`. That may be the one that cites the silence.
- If the last resolution is a helper's word, the first later comment in which that same person says that the trouble is back or still there cancels it, unless the requester complained sooner. That's listed as `unclear_reopening`, and new evidence solves the ticket again. Another person's word, thanks for a fix and a check mark can't be taken back. Good news that has a check mark on it counts as a word.
- A reaction has no time, so for the outcome it counts as coming right after its message, and a complaint further down cancels a check mark.

### Items about outcomes
- In a solved ticket, the requester's first comment from the resolution on that isn't good news, plain thanks or chatter is listed as `unclear_resolution`. The request itself never is.
- Good news about another device or kind of thing is listed as `other_subject` only if that thing is what's said to work, as in "the printer is fixed". "I fixed the printer" in a VPN ticket isn't listed.
- A helper's word that solves a ticket is also listed as `other_subject`, once, if it mentions anyone in the channel but the requester, the helper and the staff. Calling on them without an @, as in "Bob: you're next" or "thanks Bob", counts too. Thanks for a fix and check marks aren't a helper's word.
- An unsolved ticket's last comment is listed as `possibly_solved` if it hints at success.
- The requester's complaint that reopens a ticket is listed as `unclear_reopening` if it's as vague as "nope", comes with good news or cancels a check mark. But if the ticket's last comment hints at success, only that comment is listed.
- If someone else's trouble does come after the resolution of a solved ticket, as an explicit reply may, the ticket stays solved and that message is listed as `trouble_after_fix`. The staff's is only listed if it says that the trouble is back or still there, since the rest reads like their account of the fault.
- A solved ticket stays solved whatever its requester says outside it, but some of that is listed as `complaint_elsewhere`, unless they're staff. It covers their messages after the resolution, until seven days after the ticket's last comment, inclusive. Those about another device or kind of thing than the ticket's are skipped, and one that names neither is about the ticket that it's in, if any. Of the rest, each complaint in someone else's ticket is listed. So is the first message that isn't chatter, plain thanks or good news, if it's left over and replies to nothing. For this listing alone, a reply to a bot's message counts as replying to nothing.
- A message has at most one `complaint_elsewhere` item, after its others. Its one alternative is the solved ticket, and the one with the highest number if several qualify. Any before its author's last twelve may be missed. Those that the reviewer opened are counted apart, by the times of their requests, so that their high numbers crowd nothing out.

### Decisions
- The rules above about outcomes and their items apply to the final tickets, and to the messages that have no reading.
- A move doesn't settle the items of its `with`. The items about places that remain show where their message now is, and lose any alternative that's gone or is that very place. An alternative that was joined to another ticket is gone, and isn't replaced by that ticket.
- A joined message from before its ticket's request is a comment, but doesn't bear on the helper or the outcome.
- A message with a reading still counts toward who the helper is, and so do its check marks. It still cites silence, or ends it if it's the requester's. So if "the server didn't respond" was taken for silence, the reviewer has to put `solves` on the good news that was set aside.
- Thanks don't solve a ticket if the "done" before them has a reading. They may then be listed as `possibly_solved`.
- A `solves` doesn't outlast a helper's later "fixed" that's then taken back. The ticket is reopened, and that's listed. `neither` on the "fixed" brings the reviewer's word back.
- Where only the first or the last of some messages is listed for review, those with a reading are passed over, so they hide no other's item. The search for a hint in the last comment looks past any that are read as `neither`, but not past a `reopens`. An item that's only `seen` makes way for no other.
- Of several bad lines in the decisions, one is named: the first that's malformed, or else the first with an unknown id, a leftover `with` or an `open` on a bot's message, or else the first whose reading can't stand.

### Bots
- A thread is placed by its people's messages alone, starting from the first of them. Mentioning a bot is like mentioning someone who isn't in the channel, so a bot's whole name isn't a mention.
- A person's reply to a bot isn't listed as `missing_parent`.
- Reactions on a bot's message are ignored along with it. So one of the staff who did nothing else gets the warning that they never appear. A bot appears if it wrote or reacted anywhere.
- A bot's comment adds no device or topic to its ticket, doesn't come between a "done" and its thanks, and isn't the ticket's last comment, so the seven days for a `complaint_elsewhere` don't run from it. If it's read as `solves` or `reopens`, it takes its place among the comments, but its words and check marks still count for nothing. `neither` changes nothing about it.
