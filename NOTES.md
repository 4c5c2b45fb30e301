# Notes

## Open questions about the spec

- **What does a notice look like?** If any line could be a notice, no reply could ever be delivered. So the catalog declares notices too. A line may be a notice if it has a notice's shape, or no declared shape at all. A notice that isn't declared and has a reply's shape is caught only if it leaves no matching. If it stands in for a skipped reply, nothing can tell.
- **Can a late reply come after a later marker?** The spec says that the host answers in order, so we take "late" to mean that all behind it is late too. A host that lets a marker overtake a reply is caught only if that leaves no matching.
- **What do the host and the clerks speak?** The spec gives no protocol. We take one line of text for each request, reply and notice, and the operator declares their shapes.
- **Who may connect?** The spec has no sign-in, and an old host couldn't do one. Whoever reaches the clerks' port may ask, and whoever reaches the lines' port may play the host, so both belong on a private network.
- **Is a change that a clerk types again "sent twice"?** We take it as a new question, since two equal bookings may both be meant.

## Rules that must always hold

1. I never get somebody else's reply. A reply is delivered only when every matching that fits the markers and shapes gives it to the same question, and at least one does fit.
2. My booking is never sent to the host twice.
3. Each of my questions ends in one reply or one stated failure.
4. If I'm told that my booking failed, it never reached the host. If it may have, I'm told that it's uncertain.
5. A harmless question whose reply is missing or in doubt is asked again for me.
6. A skipped or late reply doesn't spoil the line for the questions that come after it.
