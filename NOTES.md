# Notes

## Open questions about the spec
- **Which formats?** The spec names no chat product and no ticket system. The input is JSON Lines and the output is JSON, both described in README.md, so a small converter is needed at each end.
- **Is a helper's word enough to solve a ticket?** We say yes, and the ticket says whose word it was. A bare "thanks" isn't enough.
- **How late can a follow-up be?** The spec says "next-day". We allow seven days, for weekends and holidays. A later complaint opens a new ticket and leaves the old one solved, unless it's an explicit reply.

## Rules that must always hold
1. No message is lost or doubled. Each is in exactly one ticket or in the leftovers, with its author and text untouched.
2. Every ticket, and the leftovers, reads in the order that things were said.
3. An explicit reply is always in the same place as its parent.
4. Silence never solves a ticket. Someone has to have shown that it was solved.
5. If the requester complains after a resolution, that resolution no longer counts.
6. A close call is never passed off as certain. It's listed for review.
