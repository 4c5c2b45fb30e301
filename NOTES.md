# Notes

## Rules that must always hold

1. I never get somebody else's reply. A reply is delivered only when every matching that fits the markers and shapes gives it to the same question, and at least one does fit.
2. My booking is never sent to the host twice.
3. Each of my questions ends in one reply or one stated failure.
4. If I'm told that my booking failed, it never reached the host. If it may have, I'm told that it's uncertain. If I'm told `FAILED not_sent`, nothing under my reference has reached the host.
5. A harmless question whose reply is missing or in doubt is asked again for me, and not on a line that missed it while a sound line hasn't had it.
6. A skipped or late reply doesn't spoil the line for the questions that come after it.
7. While a sound line is dialed in, my booking is never put on a silent one.
8. However often I repeat my reference, from any connection and across any restart, the host gets one change for it at most. While it's taken, a repeat with the same words gets that change's own answer.
9. A reply that's recorded under my reference is mine, and never changes.
10. What a command has told me survives a shutdown, a kill or a power cut. But an outcome that couldn't be saved may become uncertain.
11. Once I'm told `OK CANCELED`, neither that change nor any repeat of that reference and those words reaches the host. A cancel touches no other question.
12. However full the ledger gets, my other questions are still answered.

## Other rules that a user would notice

Times for questions and lines are for the default `--timeout` of 10 s, and scale with it. It can't be under 10 ms.

### Questions

- A clerk's next question starts only when the last has been answered. An uncertain change may still take effect after that.
- A harmless question is sent three times at most. A retry goes behind other retries, and otherwise ahead of the questions that were asked after it. One that's still waiting at 7 s goes behind the other retries again, and fails at 10 s.
- After 3 s, a line's open harmless questions are offered to the other lines. The first certain reply is delivered. A reply that comes after its question has ended is dropped, unless that's a change with a reference.
- A question that fits several catalog entries is a change if any of them is. A clerk can't send an echo request.
- In a shutdown, queued questions fail, including those that are queued for another try. The rest have been sent, and get 2 s more if their timeout allows. Nothing is sent again after a restart.

### Lines

- A line takes one batch at a time, of up to 8 questions. A change or a retry has a marker on each side. If the host needs over 3 s for a batch, a long queue makes its questions time out.
- A new line gets no questions until it has echoed a marker, and whatever it says before that is dropped. An idle line is sent one every 10 s, and takes no questions until it echoes. While a line owes an echo, it's sent another marker after 1, 3, 7 and 15 s, and is hung up after 30 s.
- A line isn't sound before its first echo, or once it has owed one for 3 s. With no sound line, any ready line takes any question. A retry waits for a sound line that hasn't had it, even a busy one, and if there's none, any sound line will do. A question that waits for a sound line doesn't hold up others that a ready line may take.
- A question counts toward a silence if an echo closes it with nothing but echoes, notices and text of no declared shape heard. Anything that may be a reply to an open question ends a silence, while a reply that fits none only starts the count again. The log says `line 1 is silent` and `line 1 is answering again`, each once.
- When a line closes, the replies that the relay has read are delivered if they're certain. If no matching fits the replies before a marker, none is delivered, and the line carries on from that marker.
- A line is hung up if it echoes a marker twice or out of order. At most 256 lines may be dialed in.
- Notices go to the log, and not to clerks. Text with no declared shape may be a notice too, but it isn't logged, and nor is text that may be a reply.

### Connections

- A line of text that's blank or has a control character other than a tab fits no shape. The host's may have bytes over 127. The relay ends its lines with LF, and accepts LF or CR LF. If text has no line ending before a close, the host's is dropped, and a clerk's gets `FAILED cut_short` even if it's blank.
- An unknown or blank line closes the connection only if it's the first, and is an HTTP request or has a control character other than a tab. A well-formed HTTP request gets no answer. Questions behind such a line, or behind one that's too long, are neither sent nor answered.
- A clerk who's silent for an hour, or takes over a minute to send one line, is disconnected.
- A question with no reference is withdrawn if its clerk's connection is reset before it's sent, though a reset can take 100 ms to notice. An answer to a clerk who has gone causes a reset, which drops their later questions.
- The relay takes about 23 clerks for each MiB of its memory limit, or 14 with a ledger.

### References

- The request in `RELAY ONCE` is the rest of the line from its first word, unchanged. Case and spacing don't count when words are compared. The limit of 1,024 bytes is for the whole line. If the catalog doesn't allow the words and they aren't a repeat under a taken reference, they get `FAILED unknown_question`, even if they were once canceled.
- The number in `RELAY DOUBT` is a word of digits, of any length, that isn't zero. A command with a control character other than a tab is malformed, and a malformed command counts as an unknown line.
- A change is under way from the moment that it's asked until it ends, though its timeout only starts once its reference is saved. Meanwhile other words get `FAILED reference_in_use`, and whoever waits for it gets its own answer, such as `FAILED no_line`, `FAILED ledger` or `FAILED canceled`.
- `RELAY CHECKED` doesn't wait for a change that's under way, and gives `FAILED not_uncertain`. It gives that too for a checked change that has since had a late reply.
- A reference that's freed and taken again has its place in the doubt list from when it was last taken.
- A late reply has to come on the line that had the change, before that line is hung up. It's logged as `reference A1 got a late reply`.
- A cancel works until the change is given to a line, even while its reference is being saved, and takes effect at some moment before its answer. It's too late for any uncertain change, even one that a restart caught before it was sent. Only the first of several cancels calls the change off. The rest get `FAILED not_sent`, as they all do if it has just failed for another reason.
- If a canceled change's reference then fails to be saved, its clerks still get `FAILED canceled`, and the cancel gets `OK CANCELED` just if the next save works. Either way its repeats are stopped, unless the relay crashes before the disk works again.

### The disk and memory

- A command's answer waits until all that happened before it has been saved, or has failed to be. That doesn't count against `--timeout`. A write is overdue after 30 s, and counts as not saved. Until the disk confirms it, nothing else is saved or waited for, so a new reference gets `FAILED ledger` at once. The log says `the ledger can't be saved` and `the ledger is being saved again`, each once.
- An outcome that couldn't be saved, such as a cancel, is tried again every second. A reference or a check that got `FAILED ledger` may have reached the disk all the same, so it's undone there too. After a crash before that, the reference is `UNCERTAIN restarted`, or the check stands.
- From the start of a shutdown, a new reference gets `FAILED stopping`, and isn't recorded. From 3 s into it, so does a new check, and a write is overdue after 0.15 s. So a reference that was taken earlier gets `FAILED ledger` if the disk is slow.
- Room is kept for the longest reply to each change under way, so when the ledger is nearly full, a refused reference may be taken a moment later.
- The relay exits with 1 if the ledger fills more than 74% of the memory, less 1 MiB. One that's over half, as after the limit has been lowered, may leave too little for a crowd of clerks.
