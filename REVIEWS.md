# Reviews

## 2027-01-09, at 71da6d6

**Tried,** on the built program:
- About 170 hand-written chats on complaints, silence, conditions, bots and the limits that README.md names.
- 2,500 random channels with bots, and 15,000 runs with decisions. 1,921 of the channels were compared with the same ones without their bots.
- 300,000 messages of random phrases and odd characters.
- Odd times and JSON, a file cut short or doubled, pipes, a full disk, and `--out` through a link to the input.
- A thread of 200,000 messages, messages of 300,000 words, and a million messages (5 s, 1.1 GB).

Nothing panicked, was lost or was slow. There are three bugs, and each leaves a ticket wrongly `solved` with nothing listed for review.

### 1. A requester's "that didn't last" is never listed if it replies to a bot

Run with `--staff raj --bot helpbot`:

    {"id":"1","time":"2024-03-04T09:00:00Z","author":"ann","text":"VPN won't connect"}
    {"id":"2","time":"2024-03-04T09:03:00Z","author":"raj","text":"@ann fixed"}
    {"id":"3","time":"2024-03-04T09:05:00Z","author":"helpbot","text":"@ann your request was marked resolved. Reply here if it is not"}
    {"id":"4","time":"2024-03-05T09:00:00Z","author":"ann","text":"that didn't last","reply_to":"3"}

**Right:** [4] is listed for review. README.md says that the requester's next remark, "such as 'that didn't last'", is listed as `complaint_elsewhere` if it's left over. NOTES.md lets off a reply, but the ticket asks for all to be as if the bot had never written. Without [3], [4] is listed either way: as `complaint_elsewhere` if its link goes too, and as `missing_parent` if it stays. Without `--bot` it's listed as `unclear_resolution`.

**Got:** #1 is solved, [4] is left over, and the list for review is empty. The same happens with "no it isn't", "please don't close this" and "I thought it was fixed but it isn't".

### 2. "Ann isn't replying, marking resolved" solves the ticket

Run with `--staff raj`:

    {"id":"1","time":"2024-03-04T09:00:00Z","author":"ann","text":"VPN won't connect"}
    {"id":"2","time":"2024-03-04T09:03:00Z","author":"raj","text":"try the new client","reply_to":"1"}
    {"id":"3","time":"2024-03-06T11:00:00Z","author":"raj","text":"Ann isn't replying, marking resolved","reply_to":"1"}

**Right:** `answered`, with [3] listed as `possibly_solved`, as it is for "Ann hasn't replied, marking resolved". SPEC.md and rule 9 say that silence alone never solves a ticket, and NOTES.md covers "a negation shortly before a word of contact".

**Got:** solved, `helper_confirmed` at [3], and nothing listed. The same happens with "Ann is not answering", "Ann stopped replying", "no contact from Ann", "No follow-up from Ann", "Ann has gone silent", "inactive for a week" and "No-response" before the comma. After "Ann isn't replying", a separate "marking resolved" or Raj's check mark on [1] solves it too.

### 3. Good news that hangs on a condition solves the ticket

Use the input of bug 2, with [3] at `2024-03-04T09:10:00Z`, and one of these as its text:

    so if that works, you're all set
    and if that works, you're all set
    ok if that works, you're all set
    you're all set, if that works
    it's fixed, assuming the new client installs

**Right:** `answered`, as it is for "if that works, you're all set" and "you're all set if that works". NOTES.md says that good news doesn't count if it hangs on a condition, and nobody has said that it did work.

**Got:** solved by Raj's word at [3], and nothing listed.

### For the owner to decide

Each of these was seen. They follow the written rules, or fall in a gap that README.md or NOTES.md names, but they could hurt a user.

**Bots**
- **Replies to one bot's post become one ticket.** Ann's "VPN won't connect" and Bob's "PRN-12 is jammed" both reply to a bot's "Post your requests below", and so does Raj's "@bob fixed". Ann's ticket is solved, Bob has none, and nothing is listed.
- **A reply to an alert can solve a stranger's ticket.** A bot posts "Backup job on SRV-3 failed", Ann writes "VPN won't connect", and Raj replies "fixed" to the alert. Ann's ticket gets the alert and is solved, and nothing is listed. Without `--bot`, hers is `unanswered`.
- **A bot's "No reply, closing" sets nothing aside,** so the staff's check mark on that request solves it, unlisted.
- **The requester's check mark on a bot's "is it solved?" is ignored,** and isn't listed.
- **`drop` on a bot's acknowledgment drops the whole ticket,** if it replies to the request. A reviewer who only meant to tidy it away gets no warning.

**Tickets that are solved by mistake, and aren't listed**
- Ann's VPN ticket is solved, and she replies "thanks, also the VPN is broken again" in her own printer ticket. Rule 11 only covers other people's tickets.
- The requester writes "so is it fixed", "it's fixed, right Raj?", "I'd like it fixed" or "I have a fixed IP at home". Her "it worked fine this morning" even solves it again right after her "still broken".
- These limits in README.md still hold: the five wordings that it gives, a "no reply" with no link or mention, a check mark on "spoke too soon", "morning all, that didn't last", and a colleague's "same here" and "works now".

**Files**
- If `--decisions` is given twice, the first file is ignored without a warning, though `--staff` and `--bot` add up.
- Half of an emoji in a message's text (`"\ud83d"`) comes out as U+FFFD, without a warning.
