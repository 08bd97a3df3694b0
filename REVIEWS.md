# Reviews

## 2027-01-09, at 71da6d6

**Tried,** on the built program:
- About 170 hand-written chats on complaints, silence, conditions, bots and the limits that README.md names.
- 2,500 random channels with bots, and 15,000 runs with decisions. 1,921 of the channels were compared with the same ones without their bots.
- 300,000 messages of random phrases and odd characters.
- Odd times and JSON, a file cut short or doubled, pipes, a full disk, and `--out` through a link to the input.
- A thread of 200,000 messages, messages of 300,000 words, and a million messages (5 s, 1.1 GB).

Nothing panicked, was lost or was slow. There are three bugs, and each leaves a ticket wrongly `solved` with nothing listed for review.

### 1. A requester's "that didn't last" is never listed if it replies to a bot

Run with `--staff raj --bot helpbot`:

    {"id":"1","time":"2024-03-04T09:00:00Z","author":"ann","text":"VPN won't connect"}
    {"id":"2","time":"2024-03-04T09:03:00Z","author":"raj","text":"@ann fixed"}
    {"id":"3","time":"2024-03-04T09:05:00Z","author":"helpbot","text":"@ann your request was marked resolved. Reply here if it is not"}
    {"id":"4","time":"2024-03-05T09:00:00Z","author":"ann","text":"that didn't last","reply_to":"3"}

**Right:** [4] is listed for review. README.md says that the requester's next remark, "such as 'that didn't last'", is listed as `complaint_elsewhere` if it's left over. NOTES.md lets off a reply, but the ticket asks for all to be as if the bot had never written. Without [3], [4] is listed either way: as `complaint_elsewhere` if its link goes too, and as `missing_parent` if it stays. Without `--bot` it's listed as `unclear_resolution`.

**Got:** #1 is solved, [4] is left over, and the list for review is empty. The same happens with "no it isn't", "please don't close this" and "I thought it was fixed but it isn't".

### 2. "Ann isn't replying, marking resolved" solves the ticket

Run with `--staff raj`:

    {"id":"1","time":"2024-03-04T09:00:00Z","author":"ann","text":"VPN won't connect"}
    {"id":"2","time":"2024-03-04T09:03:00Z","author":"raj","text":"try the new client","reply_to":"1"}
    {"id":"3","time":"2024-03-06T11:00:00Z","author":"raj","text":"Ann isn't replying, marking resolved","reply_to":"1"}

**Right:** `answered`, with [3] listed as `possibly_solved`, as it is for "Ann hasn't replied, marking resolved". SPEC.md and rule 9 say that silence alone never solves a ticket, and NOTES.md covers "a negation shortly before a word of contact".

**Got:** solved, `helper_confirmed` at [3], and nothing listed. The same happens with "Ann is not answering", "Ann stopped replying", "no contact from Ann", "No follow-up from Ann", "Ann has gone silent", "inactive for a week" and "No-response" before the comma. After "Ann isn't replying", a separate "marking resolved" or Raj's check mark on [1] solves it too.

### 3. Good news that hangs on a condition solves the ticket

Use the input of bug 2, with [3] at `2024-03-04T09:10:00Z`, and one of these as its text:

    so if that works, you're all set
    and if that works, you're all set
    ok if that works, you're all set
    you're all set, if that works
    it's fixed, assuming the new client installs

**Right:** `answered`, as it is for "if that works, you're all set" and "you're all set if that works". NOTES.md says that good news doesn't count if it hangs on a condition, and nobody has said that it did work.

**Got:** solved by Raj's word at [3], and nothing listed.

### For the owner to decide

Each of these was seen. They follow the written rules, or fall in a gap that README.md or NOTES.md names, but they could hurt a user.

**Bots**
- **Replies to one bot's post become one ticket.** Ann's "VPN won't connect" and Bob's "PRN-12 is jammed" both reply to a bot's "Post your requests below", and so does Raj's "@bob fixed". Ann's ticket is solved, Bob has none, and nothing is listed.
- **A reply to an alert can solve a stranger's ticket.** A bot posts "Backup job on SRV-3 failed", Ann writes "VPN won't connect", and Raj replies "fixed" to the alert. Ann's ticket gets the alert and is solved, and nothing is listed. Without `--bot`, hers is `unanswered`.
- **A bot's "No reply, closing" sets nothing aside,** so the staff's check mark on that request solves it, unlisted.
- **The requester's check mark on a bot's "is it solved?" is ignored,** and isn't listed.
- **`drop` on a bot's acknowledgment drops the whole ticket,** if it replies to the request. A reviewer who only meant to tidy it away gets no warning.

**Tickets that are solved by mistake, and aren't listed**
- Ann's VPN ticket is solved, and she replies "thanks, also the VPN is broken again" in her own printer ticket. Rule 11 only covers other people's tickets.
- The requester writes "so is it fixed", "it's fixed, right Raj?", "I'd like it fixed" or "I have a fixed IP at home". Her "it worked fine this morning" even solves it again right after her "still broken".
- These limits in README.md still hold: the five wordings that it gives, a "no reply" with no link or mention, a check mark on "spoke too soon", "morning all, that didn't last", and a colleague's "same here" and "works now".

**Files**
- If `--decisions` is given twice, the first file is ignored without a warning, though `--staff` and `--bot` add up.
- Half of an emoji in a message's text (`"\ud83d"`) comes out as U+FFFD, without a warning.

## 2027-01-09, a second review, at 621fe6e

The code is the same as above, so those three bugs are still open. This review looked elsewhere.

**Tried,** on the built program:
- About 350 hand-written chats on the forms of names, messages to two people, quotes and pasted logs, numbers that look like devices, next-day follow-ups, the guess at the helper and the staff, and what a reviewer would do about an item.
- A byte order mark, CRLF, bad UTF-8, null and repeated fields, odd decisions, `--out` on links and devices, and the output fed back in.
- One message that names 20,000 devices or people, 100,000 messages at one time or in one backward chain, 200,000 decisions, and 2,000 staff.

The files were all handled rightly, and no run panicked or took over 2 s. There are seven bugs. Each leaves a ticket wrongly `solved`, or a doubt unlisted, and **in every case the list for review is empty**. Run them all with `--staff raj`, unless it says otherwise.

### 4. A requester who quotes "fixed" to deny it is taken to confirm it

    {"id":"1","time":"2024-03-04T09:00:00Z","author":"ann","text":"VPN won't connect"}
    {"id":"2","time":"2024-03-04T09:03:00Z","author":"raj","text":"@ann fixed"}
    {"id":"3","time":"2024-03-04T09:30:00Z","author":"ann","text":"> fixed\nnope"}

**Right:** `reopened` by [3], as it is for a bare "nope". SPEC.md says that the requester's later complaint cancels a resolution, and the good news in [3] is only Raj's, quoted.

**Got:** solved, `requester_confirmed` at [3]. It even solves the ticket again after her "still broken". The same happens with "> fixed\nno it isn't", "you marked this resolved, I disagree" and "it's marked resolved but I can't get through".

### 5. After a mention by full name, a question or a condition solves the ticket

Run with `--staff "Raj Patel"`:

    {"id":"1","time":"2024-03-04T09:00:00Z","author":"Ann Lee","text":"VPN won't connect"}
    {"id":"2","time":"2024-03-04T09:03:00Z","author":"Raj Patel","text":"@Ann Lee try the new client"}
    {"id":"3","time":"2024-03-04T09:20:00Z","author":"Raj Patel","text":"@Ann Lee if that works, you're all set"}

**Right:** `answered`, as it is if she's called "ann". README.md says that `@Ann Lee` is a mention, and that "if that works, you're all set" isn't good news.

**Got:** solved, `helper_confirmed` at [3]. So it is with "ok now restart", "once you restart, it's fixed" and "is it working now" after "@Ann Lee", and with the requester's "@Raj Patel is this resolved yet". None of them solves it after a one-word name. It goes the other way too: "@Ann May fixed" leaves Ann May's ticket `answered`.

### 6. Good news for one person solves the ticket of another who's told to wait

    {"id":"1","time":"2024-03-04T09:00:00Z","author":"ann","text":"VPN won't connect"}
    {"id":"2","time":"2024-03-04T09:08:00Z","author":"bob","text":"PRN-12 is jammed"}
    {"id":"3","time":"2024-03-04T09:20:00Z","author":"raj","text":"@ann VPN is fixed. @bob I'll get to PRN-12 next"}

**Right:** Bob's ticket isn't solved, since Raj says that he hasn't begun on it. At the least [3] is listed, as SPEC.md asks of an uncertain assignment.

**Got:** Bob's is solved, `helper_confirmed` at [3], and Ann's is `unanswered`. The same happens with "@ann fixed, @bob hang on" and "@ann fixed, cc @bob".

### 7. A room, an address, a date or an error code is taken for a device

It can bury someone's request:

    {"id":"1","time":"2024-03-04T09:00:00Z","author":"ann","text":"the projector in room 204 is dead"}
    {"id":"2","time":"2024-03-04T09:02:00Z","author":"bob","text":"PRN-204 is jammed"}
    {"id":"3","time":"2024-03-04T09:05:00Z","author":"raj","text":"@ann fixed"}

**Right:** two tickets, with Bob's `unanswered`, as there are for room 205. NOTES.md lets someone else's trouble join only if they say "same here" or name the same device.

**Got:** one solved ticket, Ann's, and Bob has none. The same happens with "printer 10.0.0.5 is jammed" and "printer 10.0.7.9 is offline", where `devices` is `PRN-10`. So it does with "VPN broken since Mon 4 March" and "Outlook crashing since Mon 4 March", where it's `MON-4`.

It can also keep a complaint from canceling a resolution:

    {"id":"1","time":"2024-03-04T09:00:00Z","author":"ann","text":"LT-44 won't boot"}
    {"id":"2","time":"2024-03-04T09:03:00Z","author":"raj","text":"@ann fixed"}
    {"id":"3","time":"2024-03-04T09:05:00Z","author":"ann","text":"thanks"}
    {"id":"4","time":"2024-03-05T09:00:00Z","author":"ann","text":"spoke too soon, error CAA20002"}

**Right:** one ticket, `reopened` by [4], as it is for a bare "spoke too soon". SPEC.md joins next-day follow-ups, and has the complaint cancel the resolution.

**Got:** #1 stays solved, and [4] opens #2, about the device `CAA-20002`. The same happens with "not fixed, please reopen INC0012345".

### 8. The check mark that closed a ticket for silence solves it once the requester is back

    {"id":"1","time":"2024-03-04T09:00:00Z","author":"ann","text":"VPN won't connect"}
    {"id":"2","time":"2024-03-04T09:03:00Z","author":"raj","text":"try the new client","reply_to":"1"}
    {"id":"3","time":"2024-03-06T11:00:00Z","author":"raj","text":"no reply, closing","reply_to":"1","reactions":[{"emoji":"white_check_mark","by":["raj"]}]}
    {"id":"4","time":"2024-03-08T13:00:00Z","author":"ann","text":"sorry, was on holiday, haven't tried it yet","reply_to":"1"}

**Right:** `answered`, with [3] listed as `possibly_solved`, as it is without [4]. Nobody has said that it works, and rule 9 says that silence never solves a ticket, whatever check marks it's closed with. NOTES.md's longer rule only sets marks aside if the requester never writes again, so it disagrees with rule 9 here.

**Got:** solved by the check mark at [3]. It's the same if the mark is on [1]. Without "was on holiday" it's solved too, but then [4] is listed.

### 9. An `@name` isn't a mention if the name has an initial, brackets or a comma

    {"id":"1","time":"2024-03-04T09:00:00Z","author":"Ann J. Lee","text":"VPN won't connect"}
    {"id":"2","time":"2024-03-04T09:08:00Z","author":"bob","text":"PRN-12 is jammed"}
    {"id":"3","time":"2024-03-04T09:20:00Z","author":"raj","text":"@Ann J. Lee fixed"}

**Right:** [3] solves Ann's ticket, as it does if her name is in `mentions`. README.md says that an `@name` in the text counts too, and this one is spelled just as its author is.

**Got:** Bob's is solved, and Ann's is `unanswered`. The same happens with the names "Ann L.", "Ann Lee (Sales)", "Lee, Ann", "ann_" and "राजू".

### 10. Good news about another thing is only listed in some wordings

    {"id":"1","time":"2024-03-04T09:00:00Z","author":"ann","text":"VPN won't connect"}
    {"id":"2","time":"2024-03-04T09:20:00Z","author":"raj","text":"I fixed the printer","reply_to":"1"}

**Right:** [2] is listed as `other_subject`, as it is for "the printer is fixed". NOTES.md says that good news that names another device or kind of thing solves the ticket, "but it's listed for review".

**Got:** solved, and not listed. The same happens with "fixed PRN-12", "PRN-12: fixed", "the printer jam is fixed" and even "the printer is fixed, VPN is next".

### For the owner to decide

Each of these was seen, and nothing was listed unless it says so. They follow the written rules, or fall in a gap that README.md or NOTES.md names, but they could hurt a user.

**Requests that get no ticket**
- **"Good morning" can hide a whole conversation.** "Good morning, Workday shows a white page", Raj's reply "try a private window" and her reply "works now, thanks" are all left over. Without the greeting it's a solved ticket. Raj's "Good morning @ann, try a restart", 15 hours after her request, is left over too, so she's `unanswered`.
- **Later good news hides a colleague's trouble.** After Raj's "fixed", Bob's reply "mine is still broken" is listed. If Ann then adds "works now, thanks", it no longer is. Rule 7 and its claim only look past the last resolution.
- **A second problem joins its requester's open ticket.** After "VPN won't connect", Ann's "also PRN-12 is jammed" and Raj's "@ann fixed PRN-12" make one solved ticket, whose title is the VPN.

**Outcomes and helpers**
- **A colleague's "+1" makes them the helper,** and the ticket `answered`, so the desk can't see that nobody helped. So do "same", "any update?" and an empty message. Without `--staff`, three "+1"s made Eve one of the staff, and the helper ahead of Raj.
- Talk of the fault can solve a ticket: Raj's "the hostname resolved to the wrong IP" and "that's fixed in the next release", and a pasted log with the line "resolved vpn.corp.com".
- A solved ticket hides "it kicked me out all weekend", which reads as chatter. "It kicked me out" is listed.
- The day after "PRN-12 is jammed" is fixed and she's said thanks, Ann's "the printer is jammed" opens a new ticket, and the old one stays solved. With "again" it reopens.

**Decisions**
- **`open` on a `trouble_after_fix` reply takes the ticket from its requester.** Bob replies "PRN-12 is jammed" in Ann's solved thread, and the reviewer opens it. There's then one ticket, Bob's, and Ann's request and resolution are no longer recorded as such.
- **`reopens` on a `complaint_elsewhere` message doesn't reopen its author's ticket.** It applies to the ticket that the message is in. The item goes, and hers stays solved, without a warning.
- `seen` on an `unclear_resolution` item for Ann's "hm" empties the list, though her later "it kicked me out" was never shown.
