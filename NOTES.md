# Notes

## Rules that must always hold

1. I never get somebody else's reply. A reply is delivered only when every matching that fits the markers and shapes gives it to the same question, and at least one does fit.
2. My booking is never sent to the host twice.
3. Each of my questions ends in one reply or one stated failure.
4. If I'm told that my booking failed, it never reached the host. If it may have, I'm told that it's uncertain.
5. A harmless question whose reply is missing or in doubt is asked again for me.
6. A skipped or late reply doesn't spoil the line for the questions that come after it.
7. While a sound line is dialed in, my booking is never put on a silent one.
8. My question isn't asked again on a line that missed it while a sound line hasn't had it.
9. However often I repeat my reference, from any connection and across any restart, the host gets one change for it at most.
10. If I'm told `FAILED not_sent`, nothing under my reference has reached the host.
11. A reply that's recorded under my reference is mine, and never changes.
12. What a command has told me survives a shutdown, a kill or a power cut. But an outcome that couldn't be saved may become uncertain.
13. Once I'm told `OK CANCELED`, neither that change nor any repeat of that reference and those words reaches the host.
14. A cancel touches no question but the change under its reference.
15. However full the ledger gets, my other questions are still answered.
16. While my reference is taken, a repeat with the same words gets that change's own answer.

## Other rules that a user would notice

Times are for the default `--timeout` of 10 s, and scale with it. It can't be under 10 ms.

- A clerk's next question starts only when the last has been answered. An uncertain change may still take effect after that.
- A change with no reference that a clerk types again is a new question, and is sent too.
- Waiting for a line counts against the timeout. If the host needs over 3 s for a batch, a long queue makes its questions time out.
- A question that no line has taken in 7 s fails, so a first try has at least 3 s for its reply. A retry that's waiting at 7 s goes behind the other retries, and fails at 10 s.
- A line takes one batch at a time, of up to 8 questions. A change or a retry has a marker on each side.
- A harmless question is sent three times at most. A retry goes behind other retries, and otherwise ahead of the questions that were asked after it.
- A new line gets no questions until it has echoed a marker, and whatever it says before that is dropped.
- While a line owes an echo, it's sent another marker after 1, 3, 7 and 15 s, and is hung up after 30 s. An idle line is sent one every 10 s, and takes no questions until it echoes.
- After 3 s, a line's open harmless questions are offered to the other lines. The first certain reply is delivered. A reply that comes after its question has ended is dropped, unless that's a change with a reference.
- A line becomes *silent* when its echoes have closed three questions in a row with nothing but echoes and notices heard. It stops being silent when it gives anything that may be a reply to an open question. The log says each once, as `line 1 is silent` and `line 1 is answering again`. Text with no declared shape counts as a notice here. A reply that fits no open question starts the count again, but doesn't end a silence.
- A line is *sound* if it has echoed a marker, and is neither overdue (owing an echo for 3 s) nor silent. While any line is sound, changes and retries go only to sound lines, and a silent one takes only first tries of harmless questions. With no sound line, any ready line takes any question.
- If a sound line hasn't had a question, its retry goes to such a line, and waits if they're all busy. Otherwise any sound line will do. A question that waits for a sound line doesn't hold up others that a ready line may take.
- When a line closes, the replies that the relay has read are delivered if they're certain.
- If no matching fits the replies before a marker, none of them is delivered, and the line carries on from that marker. If a marker is echoed twice or out of order, or the host sends a line of over 16 KiB, the line is hung up. At most 256 lines may be dialed in.
- A line of text from the host may be a notice if it has a notice's shape, or no declared shape at all. A reply with a notice's shape is never delivered, so with the demo catalog the status of a diverted flight always fails.
- Notices go to the log, and not to clerks. The text of a line that may be a reply, or has no declared shape, isn't logged.
- A question that fits several catalog entries is a change if any of them is. A clerk can't send an echo request.
- A question with a byte over 127 is unknown, since a 7-bit host could read another request in it. Replies and notices may have such bytes.
- A line of text that's blank or has a control character other than a tab fits no shape. The relay ends its lines with LF, and accepts LF or CR LF. Text with no line ending before a close may have been cut short. The host's is dropped, and a clerk's gets `FAILED cut_short`, even if it's blank.
- An unknown or blank line closes the connection only if it's the first, and is an HTTP request or has a control character other than a tab. A well-formed HTTP request gets no answer. Questions behind such a line, or behind one that's too long, are neither sent nor answered. A clerk who's silent for an hour, or takes over a minute to send one line, is disconnected.
- A question with no reference is withdrawn if its clerk's connection is reset before it's sent, though a reset can take 100 ms to notice. An ordinary close doesn't withdraw it, since the clerk may still be reading. But an answer to a clerk who has gone causes a reset, which drops their later questions.
- In a shutdown, queued questions fail, including those that are queued for another try. The rest have been sent, and get 2 s more if their timeout allows. Nothing is sent again after a restart.

With `--ledger`:

- A change's timeout starts once its reference is saved. It's under way from the moment that it's asked, so other words get `FAILED reference_in_use` even then.
- Whoever waits for a change that's under way gets that change's own answer, such as `FAILED no_line` or `FAILED ledger`. `RELAY CHECKED` doesn't wait for it, and gives `FAILED not_uncertain`. It gives that too for a checked change that has since had a late reply.
- A change can be canceled until it's given to a line, even while its reference is being saved. After that it's too late, though the line may never have passed it on. It's too late for any uncertain change, even one that a restart caught before it was sent.
- A cancel takes effect at some moment before its answer. Until then the change is under way, so a repeat of it gets `FAILED canceled`, and other words get `FAILED reference_in_use`.
- Of several cancels of one change, the first gets `OK CANCELED`, and the rest `FAILED not_sent`. That's also the answer if the change has just failed for another reason.
- If a change is canceled while its reference is being saved, and that save fails, its clerks get `FAILED canceled`, and not `FAILED ledger`. The cancel gets `OK CANCELED` if the next save works.
- A cancel gets `FAILED ledger` if the disk has saved neither it nor its change's reference, since a crash could then forget both. The change is still stopped, and so are its repeats unless the relay crashes before the disk works again.
- Canceled words that the catalog no longer allows get `FAILED unknown_question`.
- A command's answer waits until all that happened before it has been saved, or has failed to be. That doesn't count against `--timeout`, and a write that the disk hasn't confirmed in 30 s counts as not saved. From 3 s into a shutdown, a write only gets 0.15 s, and a new check gets `FAILED stopping`. A question that isn't a command never waits for the disk.
- Until the disk confirms a write that's overdue, nothing more counts as saved, and commands don't wait for it. So a new reference gets `FAILED ledger` at once.
- An outcome that couldn't be saved, such as a cancel, is tried again every second. A reference or a check that got `FAILED ledger` may have reached the disk all the same, so it's undone there too. After a crash before that, the reference is `UNCERTAIN restarted`, or the check stands.
- From the start of a shutdown, a new reference gets `FAILED stopping`, and isn't recorded. One that was taken earlier gets `FAILED ledger` if the disk is too slow to save it in the time that's left.
- When the disk fails or is too slow, the log says once that `the ledger can't be saved`, and once that `the ledger is being saved again`.
- The request in `RELAY ONCE` is the rest of the line from its first word, unchanged. Spacing doesn't count when words are compared. The limit of 1,024 bytes is for the whole line.
- The number in `RELAY DOUBT` is a word of digits, of any length, that isn't zero. A command with a control character other than a tab is malformed, and a malformed command counts as an unknown line.
- A reference that's freed and taken again has its place in the doubt list from when it was last taken.
- A late reply is logged as `reference A1 got a late reply`. It has to come on the line that had the change, before that line is hung up.
- The whole ledger is kept in memory too. Once it fills a quarter of what the process may use, a new reference gets `FAILED ledger`, since its next step of growth could double it. Room is also kept for the longest reply to each change under way, so near that point a refused reference may be taken a moment later.
- The relay takes about 14 clerks for each MiB of its memory limit, and the next gets `FAILED busy`. Without a ledger it takes about 23.
- The relay exits with 1 if the ledger fills more than 74% of the memory, less 1 MiB. One that's over half, as after the limit has been lowered, may leave too little for a crowd of clerks.
