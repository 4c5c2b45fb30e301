# Reviews

## 2027-01-09, at 1b5f4b3

**No bug found.** Everything was tried on the built relay, over real sockets.

### What was tried

- Odd input: the limits on lines and references, tabs, Unicode spaces, shape words as names, banners and noise from a line, bad catalogs, extreme timeouts, and the two ports wired to each other.
- 40 clerks who book, share references, cancel and check, against three lines that skip, interrupt, stall and hang up. Over some 380,000 requests and 260 kills and shutdowns, with a full disk in one run of three, nobody got another's reply, nothing was booked twice, and nothing that had failed or was canceled reached the host.
- Ledgers that were cut short, damaged, missing a file, swapped while in use or opened twice through a link, and slow syncs.
- Size: 14,680 clerks at once (all that the file limit allowed) on up to 256 lines, 6,000 bookings down one connection, 1.2 million references (a restart took 0.9 s), and restarts with a ledger that had filled the memory.

Power cuts weren't tried.

### For the owner to decide

README.md or NOTES.md allows each of these, but they could hurt a user. The worst is first. All use the demo catalog, and 1, 2 and 5 start with no line dialed in.

1. **A canceled booking is made after all, if it was typed twice.** A clerk sends `RELAY ONCE A1 BOOK BA117 ANN`, hears nothing, and sends it again on the same connection. Then `RELAY CANCEL A1`, from another, gets `OK CANCELED`. A line dials in, and the host gets the booking, even if the first clerk has hung up. This goes further than the open question in NOTES.md, since nobody sends anything after the cancel. Should a cancel also stop a repeat that was sent before it?
2. **`FAILED not_sent` doesn't mean that it won't be sent.** A clerk sends `STATUS BA117` and `RELAY ONCE A1 BOOK BA117 ANN` together, and hangs up. `RELAY OUTCOME A1` and `RELAY CANCEL A1` both get `FAILED not_sent`. A line dials in, and Ann is booked. A clerk who rebooked under a new reference would have booked twice. Should a cancel of a free reference hold it?
3. **A ledger that lost its end after a crash books twice, with no warning.** Book A1, note where its records end, book A2, kill the relay, and cut ledger.0 at that point. The relay starts and logs nothing about it. `RELAY OUTCOME A2` gets `FAILED not_sent`, and a repeat is sent again. An older copy of the folder forgets references too. After a clean shutdown, a file that's cut in half is refused.
4. **A late reply can go to the wrong passenger, with the demo catalog.** If the host echoes the marker after Ann's booking, and only says `BOOKED ANN` once it has read Bob's, which it skips, Bob gets `OK BOOKED ANN`. That host breaks the spec's order, but the demo is what operators will copy. Should it say `BOOKED {name}`, as README.md advises?
5. **A repeated cancel stops the corrected booking.** After A1 is canceled and taken again for Anne, a second `RELAY CANCEL A1`, as from a clerk who lost the first answer, gets `OK CANCELED`. Anne's clerk does get `FAILED canceled`.
6. **A line that answers wrongly keeps getting bookings.** Beside a good line, one that says `0 SEATS` to everything made 44 of 100 bookings uncertain. It never counts as silent.
7. **A slow host's replies are thrown away.** Eight clerks ask for a status, in one batch, of a host that takes 1.3 s over each. All eight get `FAILED timeout`, though seven replies came in time, as the batch's only marker comes back too late.
8. **A repeat can get `FAILED` for a booking that was made.** Book A1, and restart with a catalog whose `BOOK` takes one more word. The same `RELAY ONCE` gets `FAILED unknown_question`, while `RELAY OUTCOME A1` gets `OK BOOKED ANN`.

## 2027-01-09, at e351bd2

**Three bugs found,** by looking where the review above didn't. Everything was tried on the built relay, over real sockets.

### Bugs

1. **A ledger that fills the memory can stop all questions, and a restart doesn't help.**
   - Input: start with `STET_MEMORY=48M`, the demo catalog, an empty ledger and one line that answers at once. One clerk sends `RELAY ONCE R0-1 BOOK BA117 SMITH`, then `R0-2` and so on, each after the last answer, until one gets `FAILED ledger`. Then a new clerk sends `STATUS BA117`.
   - Right: each booking gets `OK BOOKED SMITH` or `FAILED ledger`, and the status gets its reply. NOTES.md says that new references are refused "so that other questions go on", and rule 3 that each question gets an answer.
   - Seen: 209,952 bookings are made. The next gets `UNCERTAIN stopping` and joins the doubt list, though it was never sent and the relay isn't stopping. From then on, every status closes its connection with no answer (60 of 60 in a minute), and a line that dials in is hung up. The log has the panic `the shared state can't grow, because the process is near its memory limit`. Statuses fail in the same way after a clean shutdown and a restart.
   - It depends on the limit. With 50 clerks it happened at 40M, 48M and 56M, and plain bookings went unanswered too. It didn't at 32M, or at 25 limits from 64M to 512M. But at 64M, with a ledger of uncertain changes, the first status went unanswered in three runs of three.
2. **A disk that stalls for over 30 s freezes the whole relay.**
   - Input: start on an existing ledger under `strace -f -e trace=fdatasync -e inject=fdatasync:delay_enter=120s:when=1`, which holds up one sync, with a line that answers at once. Send `RELAY ONCE A1 BOOK BA117 ANN`. After 31 s, two other clerks send `STATUS BA117` and `BOOK BA117 BOB`.
   - Right: Ann's clerk gets `FAILED ledger` at 30 s, and the others get their replies at once. NOTES.md says that a write that isn't confirmed in 30 s counts as not saved, and that "a question that isn't a command never waits for the disk".
   - Seen: a status at 25 s is answered at once, but nobody is answered from 30 s until the disk responds at 120 s. So the two clerks wait 89 s with a timeout of 10 s, and Bob's booking is then made. The log says `wal: a sync has taken 30 s, so this core is blocked until the disk responds`.
3. **With many declared replies, a full batch hangs up every line that tries to take it.**
   - Input: add 2,000 replies to `STATUS` in the demo catalog, from `ERR 0 UNABLE TO PROCESS ENTRY` to `ERR 1999 …`. Three lines take 20 ms over each request, and redial after 1 s. For 15 s, 20 clerks repeat `STATUS BA1`, and one repeats `BOOK BA1 ANN`.
   - Right: all get replies, as 1,759 did with the demo catalog, or else the catalog is refused at the start. README.md says to declare every reply, and gives no limit.
   - Seen: the relay hung up on sound lines 60 times, and 63 of 69 questions got `FAILED no_line`, including every booking. The log has `task stopped: Memory`. One clerk alone is answered, so it only shows under load. Eight clerks at once were answered with 1,600 such replies, and not with 1,650. With 5,000, even one clerk's connection is closed with no answer.

### What else was tried

- Failing writes and syncs (`EIO`, `ENOSPC`, `EROFS` and `EDQUOT`), in some 370 runs that ended in a kill or a shutdown, with clerks booking, canceling and checking. Nothing was booked twice, nothing that had failed reached the host, and no check was lost.
- Each byte of a small ledger damaged in turn, after nine histories of kills and shutdowns. No reference was forgotten. Also a ledger from before `RELAY CANCEL`, the files' modes, 500,000 doubts, and 200 MB of failed changes.
- 60 random catalogs whose replies, notices and echoes overlap, against lines that skip, stall and hang up. Nobody got another's reply in 170,000 questions.
- Real minutes of waiting: idle clerks, `--timeout 10m`, a reply that's 250 s late, and a line that sends two bytes at a time.
- Requests that begin as HTTP's do, a reset behind 1 MB of input, a paused process, a log that nobody reads, 8,000 retries at once, and 100,000 connections that reset.

Power cuts weren't tried, and README.md's account of what's proved wasn't checked again.

### For the owner to decide

As before, the docs allow each of these, and all use the demo catalog.

9. **A supervisor can check off a booking that's still on its way.** The host takes 25 s over `RELAY ONCE A1 BOOK BA117 ANN`. At 15 s, `RELAY DOUBT 1` lists it, and the host has no such booking. The supervisor gets `OK CHECKED`, and books Ann as A2 on another line. She ends up booked twice, the list is empty, and only the log says that A1 got a late reply. Should the list hold back a change until its line has settled it?
10. **A clerk who gives up and closes the connection is still booked.** With no line dialed in, send `BOOK BA117 ANN`, close after 2 s, and book `BA118` from a new connection. A line dials in, and the host gets both. Only NOTES.md says so. Should README.md warn clerks?
11. **A line that hangs up on every question keeps getting bookings.** It echoes its first marker each time that it redials, and so is sound again. Beside a good line, it made 50 of 100 bookings uncertain.
12. **One long reply makes other clerks' bookings uncertain.** A status whose reply is 17,000 bytes was tried on all three lines, and hung up each. The seven bookings in its first batch got `UNCERTAIN line_lost`, though the host answered them.
13. **Nobody hears of a diversion.** `FLT BA117 DIVERTED TO LGW` fits a reply and a notice. So the status gets `FAILED unmatched`, and the log only says `dropped a line (reply_or_notice)`. Is that what the demo catalog should teach?
