# Reviews

## 2027-01-09, at 1b5f4b3

**No bug found.** Everything was tried on the built relay, over real sockets.

### What was tried

- Odd input: the limits on lines and references, tabs, Unicode spaces, shape words as names, banners and noise from a line, bad catalogs, extreme timeouts, and the two ports wired to each other.
- 40 clerks who book, share references, cancel and check, against three lines that skip, interrupt, stall and hang up. Over some 380,000 requests and 260 kills and shutdowns, with a full disk in one run of three, nobody got another's reply, nothing was booked twice, and nothing that had failed or was canceled reached the host.
- Ledgers that were cut short, damaged, missing a file, swapped while in use or opened twice through a link, and slow syncs.
- Size: 14,680 clerks at once (all that the file limit allowed) on up to 256 lines, 6,000 bookings down one connection, 1.2 million references (a restart took 0.9 s), and restarts with a ledger that had filled the memory.

Power cuts weren't tried.

### For the owner to decide

README.md or NOTES.md allows each of these, but they could hurt a user. The worst is first. All use the demo catalog, and 1, 2 and 5 start with no line dialed in.

1. **A canceled booking is made after all, if it was typed twice.** A clerk sends `RELAY ONCE A1 BOOK BA117 ANN`, hears nothing, and sends it again on the same connection. Then `RELAY CANCEL A1`, from another, gets `OK CANCELED`. A line dials in, and the host gets the booking, even if the first clerk has hung up. This goes further than the open question in NOTES.md, since nobody sends anything after the cancel. Should a cancel also stop a repeat that was sent before it?
2. **`FAILED not_sent` doesn't mean that it won't be sent.** A clerk sends `STATUS BA117` and `RELAY ONCE A1 BOOK BA117 ANN` together, and hangs up. `RELAY OUTCOME A1` and `RELAY CANCEL A1` both get `FAILED not_sent`. A line dials in, and Ann is booked. A clerk who rebooked under a new reference would have booked twice. Should a cancel of a free reference hold it?
3. **A ledger that lost its end after a crash books twice, with no warning.** Book A1, note where its records end, book A2, kill the relay, and cut ledger.0 at that point. The relay starts and logs nothing about it. `RELAY OUTCOME A2` gets `FAILED not_sent`, and a repeat is sent again. An older copy of the folder forgets references too. After a clean shutdown, a file that's cut in half is refused.
4. **A late reply can go to the wrong passenger, with the demo catalog.** If the host echoes the marker after Ann's booking, and only says `BOOKED ANN` once it has read Bob's, which it skips, Bob gets `OK BOOKED ANN`. That host breaks the spec's order, but the demo is what operators will copy. Should it say `BOOKED {name}`, as README.md advises?
5. **A repeated cancel stops the corrected booking.** After A1 is canceled and taken again for Anne, a second `RELAY CANCEL A1`, as from a clerk who lost the first answer, gets `OK CANCELED`. Anne's clerk does get `FAILED canceled`.
6. **A line that answers wrongly keeps getting bookings.** Beside a good line, one that says `0 SEATS` to everything made 44 of 100 bookings uncertain. It never counts as silent.
7. **A slow host's replies are thrown away.** Eight clerks ask for a status, in one batch, of a host that takes 1.3 s over each. All eight get `FAILED timeout`, though seven replies came in time, as the batch's only marker comes back too late.
8. **A repeat can get `FAILED` for a booking that was made.** Book A1, and restart with a catalog whose `BOOK` takes one more word. The same `RELAY ONCE` gets `FAILED unknown_question`, while `RELAY OUTCOME A1` gets `OK BOOKED ANN`.
