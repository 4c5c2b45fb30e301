# Whose Reply Is This

This relay lets an airline's clerks share a few lines to an old flight information host. The host answers in order and never labels its replies, and it sometimes skips one or inserts a notice. The relay works out whose reply is whose, and says so when it can't be sure.

A question is either *harmless*, like asking for a flight's status, or a *change*, like a booking. If a reply goes missing, the relay asks a harmless question again. It never sends a change twice, and tells the clerk that the change is uncertain. With a *ledger* on the disk, a clerk can also repeat a change safely, look up how it ended, or cancel it.

## Try it

Run these in bash, from this folder. They build the relay and a demo host, and start both.

    stet build -o tmp/relay
    stet build demo/host.stet -o tmp/host

    tmp/relay --catalog demo/catalog.json --clerks 127.0.0.1:7000 --lines 127.0.0.1:7001 --ledger data &
    relay=$!
    tmp/host --relay 127.0.0.1:7001 --trouble 0 &
    host=$!
    sleep 1

Then connect as a clerk, and ask three questions:

    exec 3<>/dev/tcp/127.0.0.1/7000
    printf 'STATUS BA117\nSEATS BA42\nBOOK BA117 SMITH\n' >&3
    head -3 <&3

That prints:

    OK FLT BA117 ON TIME
    OK 42 SEATS
    OK BOOKED SMITH

Now book Ann under the reference A1, repeat that, and ask about a reference that nobody has used:

    printf 'RELAY ONCE A1 BOOK BA117 ANN\nRELAY ONCE A1 BOOK BA117 ANN\nRELAY OUTCOME A2\n' >&3
    head -3 <&3

Ann is booked only once, and that prints:

    OK BOOKED ANN
    OK BOOKED ANN
    FAILED not_sent

When you've finished, hang up and stop both programs:

    exec 3>&-
    kill $relay $host

With `--trouble 30`, the demo host skips, interrupts, delays or hangs up on 30 requests in 100. The relay's `--timeout` is how long a clerk waits, which is 10 s by default. You can leave out `--ledger` if clerks don't need references. Read the [limits](#limits) before you use a real host.

## What a clerk gets

A clerk sends one question on each line of text, and gets one line back for each, in order.

| Answer | Meaning |
|-|-|
| `OK REPLY` | The host's reply, unchanged. |
| `FAILED REASON` | There's no reply, and nothing was changed. It's safe to ask again. |
| `UNCERTAIN REASON` | A change was sent once, and may or may not take effect. Check before you repeat it. |

| Reason | Meaning |
|-|-|
| `unmatched` | The reply was skipped, or couldn't be told from another reply or a notice. |
| `timeout` | It was sent, but its time ran out. |
| `no_line` | No line could take it in the first 70% of its time. The rest is kept for the reply. |
| `line_lost` | Its line closed first. |
| `stopping` | The relay is shutting down. |
| `unknown_question` | The catalog doesn't allow it, or it has a byte over 127. |
| `cut_short` | It had no line ending when the clerk closed their sending side. It wasn't sent. |
| `too_long` | It's over 1,024 bytes. The connection is closed. |
| `busy` | The relay has no room for this connection, and closes it. |
| `not_sent` | The reference is free, so nothing under it has reached the host. |
| `reference_in_use` | The reference was taken for other words. |
| `not_uncertain` | The reference has no uncertain change to check. |
| `ledger` | The new reference, the check or the cancel couldn't be saved, or there's no room for the reference. |
| `restarted` | It was under way when the relay stopped. |
| `canceled` | A clerk called the change off before it was sent, or has called off the same words under this reference. |
| `too_late` | The change can't be canceled, as it has or may have reached the host. |

If the connection breaks before the answer to a change arrives, take that as uncertain. If the change had a reference, just ask again.

## The ledger

A change that a clerk types twice is normally sent twice. With `--ledger DIR`, a clerk can give a change a *reference*, and then repeat it safely, from any connection and across restarts.

A reference is 1 to 32 ASCII letters, digits or hyphens. All clerks share them, and case is ignored. A line whose first word is `RELAY` is one of these commands, or gets `FAILED unknown_question`:

| Command | What it does |
|-|-|
| `RELAY ONCE ref request` | Takes the reference and sends the change, even if the clerk then leaves. If it fails, the reference is free again. A repeat with the same words is answered like `RELAY OUTCOME`, whatever the catalog now says. |
| `RELAY OUTCOME ref` | Gives the recorded answer, or waits for it if the change is under way. It sends nothing. |
| `RELAY DOUBT n` | Gives `OK total ref request` for the nth uncertain change that nobody has checked, oldest first, or `OK total` if there are fewer. |
| `RELAY CHECKED ref` | Takes an uncertain change off that list for good. Its outcome stays, and its reference stays taken. |
| `RELAY CANCEL ref` | Calls off the change if no line has been given it, and gives `OK CANCELED`. Otherwise it gives `FAILED too_late` and changes nothing, or `FAILED not_sent` if the reference is free. It sends nothing, and doesn't wait for the host. |

### Uncertain changes

If a reply becomes certain after its change has timed out, the record becomes `OK REPLY`, and the log gives the reference. A supervisor goes through the rest, and looks each one up on the host:

    RELAY DOUBT 1       OK 1 B7 BOOK BA117 BOB
    RELAY CHECKED B7    OK CHECKED
    RELAY DOUBT 1       OK 0

### Canceling a change

Any clerk can cancel a change that's still waiting for a line. Commands are answered in turn, so its own clerk needs a second connection:

    first     RELAY ONCE C3 BOOK BA117 ANN     (waits)
    second    RELAY CANCEL C3                  OK CANCELED
    first                                      FAILED canceled
    second    RELAY CANCEL C3                  FAILED not_sent
    first     RELAY ONCE C3 BOOK BA117 ANN     FAILED canceled
    first     RELAY ONCE C3 BOOK BA117 ANNE    OK BOOKED ANNE
    second    RELAY CANCEL C3                  FAILED too_late

Everyone who's waiting for the change gets `FAILED canceled`. The reference is then free for other words, such as a corrected name.

The canceled words stay canceled. Whenever their reference is free, they get `FAILED canceled` under it. To make that booking after all, use a new reference.

A cancel survives a restart. If the disk is failing, the cancel still stops the change, but its answer depends on what has been saved:

| What the disk has saved | The cancel gets | After a crash at that point |
|-|-|-|
| The cancel | `OK CANCELED` | The change stays canceled. |
| Only the change's reference | `OK CANCELED` | The change may be called uncertain, and a repeat isn't sent. |
| Neither | `FAILED ledger` | A repeat may be sent. |

### The ledger's folder

The relay makes the folder if it's missing. It refuses to start if the ledger is damaged, if another relay has it open, or if it leaves too little memory to answer questions.

If the disk stalls, commands wait until a write has taken 30 s, and a new reference then gets `FAILED ledger`. Other questions don't wait for the disk.

## The catalog

The catalog declares the host's echo request, its notices, and each question with its effect (`harmless` or `changes`) and the shapes of its replies. [demo/catalog.json](demo/catalog.json) is a whole one, and this is one of its questions:

    { "request": "STATUS {flight}", "effect": "harmless", "replies": ["FLT {flight} ...", "NO SUCH FLIGHT"] }

A shape is compared word by word, ignoring ASCII case.

| In a shape | Fits |
|-|-|
| `*` | any word |
| `#` | a word of digits |
| `...` at the end | any number of words |
| `{name}` | any word in a request, and that same word in its reply |
| `{marker}` | the relay's marker, in the echo and its reply |
| anything else | itself |

The relay can only be as right as the catalog, so declare every reply and notice. A line that fits both a reply and a notice is never delivered.

## How replies are matched

The relay sends questions down a line in batches, with echo requests among them as *markers*. When a marker comes back, the relay matches the replies before it to their questions, by their order and their declared shapes. It delivers a reply only if every matching agrees on it.

A line that echoes markers but leaves three questions in a row unanswered is logged as *silent*. A line is *sound* if it echoes in time and isn't silent. While any line is sound, changes and retries go only to sound lines, and a retry prefers one that hasn't had it. A silent line still gets first tries of harmless questions, and one reply restores it.

## Limits

### Access

- **Neither port has a sign-in,** so keep both on a private network. Anyone who can reach the clerks' port can read the uncertain requests. They can also read the reply or cancel the change under any reference that they know.
- **The ledger holds passengers' names.** It keeps each request and reply for good, unencrypted, even if the change failed. Only the relay's user can read its files.

### The host

The relay takes it that the host sends one line of text for each message, that all its notices are declared, and that it answers in order, so that a marker never overtakes a reply. If not, a clerk can get a wrong reply:

- **An undeclared notice with a reply's shape** is delivered as the reply, if the real one was skipped.
- **A host that answers out of order** can give a clerk another's reply. If the shape is `BOOKED *`, as in the demo catalog, Bob can get `OK BOOKED ANN`.

The relay catches these only when they leave no matching. To guard against them, repeat a word of the request in the reply's shape, as in `BOOKED {name}`, wherever the host's reply has one. A line with any other word there is then never taken for that question's reply.

Other faults of the host cost clerks their replies:

- **A line that answers wrongly, or hangs up on every question, keeps getting bookings.** Neither a reply of another question's shape nor a hang-up counts as silence, so it stays sound, and those bookings become uncertain.
- **A slow host's whole batch can time out.** Replies are held until the marker behind them comes back, so even those that came in time are lost.
- **A reply over 16 KiB can make its batch's bookings uncertain,** because the relay hangs up that line.

### The catalog

- **With 2,000 declared replies for one question, a full batch hangs up its line.** The catalog still loads, and a lone clerk is answered, so this only shows under load.
- **With the demo catalog, a diverted flight's status always fails.** `FLT BA117 DIVERTED TO LGW` fits both a reply and a notice, so it's neither delivered nor logged.
- **A request with a word outside ASCII loads, but can never be asked.** Any question with a byte over 127 is unknown, since a 7-bit host could read another request in it.

### Clerks and supervisors

- **A change with no reference goes ahead though its clerk has closed the connection,** since that clerk may still be reading.
- **A cancel doesn't stop a first `RELAY ONCE` that the relay hasn't read yet,** such as one behind another question. The cancel gets `FAILED not_sent`, and the change goes ahead.
- **A repeated cancel stops a corrected booking that's waiting under the same reference.** A cancel names only the reference, and not the words.
- **A supervisor can check off a change whose late reply is still to come.** If they then book it again under a new reference, the passenger may be booked twice.

### The ledger

- **A ledger that has lost its end would send its latest changes again.** After a crash, the relay can't tell such a file from a last write that was cut short. An old backup has forgotten its latest references too.
- **The whole ledger is kept in memory too.** Once it fills a quarter of the relay's limit, which `STET_MEMORY` sets, new references get `FAILED ledger`, and everything else goes on. Allow about 1 KB of that limit for each short booking.
- **The log doesn't say when the ledger is full.** The only sign is that new references get `FAILED ledger`.

## What's proved, and what's tested

The proofs cover one run of the relay, so all that happens across a restart is only tested. They trust the catalog, and assume Stet's own libraries, such as the listener, the shared state and the ledger's log file.

These rules about questions are proved:
- **Whose reply.** A question gets a reply only if some matching fits, and every one that fits gives it that reply. That's decided at an echo, from the questions before its marker and all the replies since the last echo. When a line closes, it's decided for all of its open questions. Text that may be a notice is left out first, and so are replies that come while no question is open.
- **Delivering and asking again.** At that point, a question that hasn't ended gets its reply if that's certain. If it isn't, and this was the question's latest try, a harmless one is queued again unless it has had three, and any other ends. In a shutdown, this is only tested.
- **Sent once.** A change that's been queued is written to the host once at most, as one line of text. Only a question that's waiting is given to a line, and the queue holds exactly those.
- **Which line.** While the relay counts any line as sound, it gives no change or retry to a line that isn't, such as a silent one. Nor does it give a question to a line that has had it, while a sound line hasn't.
- **Failed or uncertain.** A change that ends as failed was never given to a line, and never will be. Only a change that was given to one is uncertain, and only a question that was given to one has a reply.
- **One answer.** A question's outcome never changes. Each whole line that's read from a clerk is answered once before the next is read, unless the connection breaks. A question with no reference is queued once, and its answer is its own outcome, under the right one of `OK`, `FAILED` and `UNCERTAIN`, with any reply unchanged.
- **What's a change.** A question with no reference is a change just if it fits an entry that the catalog file calls one. It's unknown just if it fits no entry, has a byte over 127, or is an echo request. Its text is kept unchanged, has no CR or LF, and reads the same to a 7-bit host.
- **The catalog's shapes.** A question takes the reply shapes of the entries that it fits, and no others. No reply or notice in the catalog file is left out.
- **Recovery.** No reply is kept past an echo. Once a line's last open question is settled, it's ready for another batch, whatever the host did before.

The ledger's rules are proved in part:
- **A reference books once.** It's proved that the ledger lets one change go for a reference at most, besides those that it records as failed, and that a free reference has had no others. A change is let go only after the disk has confirmed a save. That the confirmation is for its own batch is only tested.
- **A reference's reply is its own, and stays.** It's proved that a recorded reply never changes, that only a reply replaces an uncertain outcome, and that either keeps the reference taken for the same request. A late reply has to be as certain as any other.
- **A canceled change is never sent.** It's proved that calling a change off succeeds just if no line has been given it. None ever will be then, and no other question is altered.
- **A canceled change's repeat is never sent either.** It's proved that the words of a change that ends as canceled are remembered, and no others, and that its reference is never taken for them again. Comparing words is only tested.
- **A repeat isn't refused by the catalog.** It's proved that a `RELAY ONCE` whose reference is taken for those words only asks for that reference's outcome, whatever the catalog says. Any other is refused as unknown if it isn't a change in the catalog.
- **Questions don't wait for the disk.** It's proved that the thread that serves clerks and lines makes no call on a file while it serves. That it stops waiting for the other thread in time is only tested.

The steps that join those parts to a clerk's command aren't all proved. So it's only tested that the host gets a reference's change just once, that the ledger records how it really ended, that a cancel stops only the change that it names, and that each clerk gets the right answer, such as `OK CANCELED` or `FAILED not_sent`.

These are only tested too:
- **What fits a shape.** Tests cover parsing shapes, comparing words, filling in a reply's `{name}`, and trying a reply against its question's shapes. The proofs use the same code to say what fits.
- **Markers and notices.** Tests cover writing a marker's text and recognizing its echo, and that setting notices aside loses no matching. A line is compared with a model that lists every matching, notices and markers included.
- **A line's connection.** It's tested that each line's output and input use its own connection, and that none of its input is dropped.
- **Silent and overdue lines.** Random runs check when a line is silent or overdue, and that a ready line is given all that it may take. They're compared with a model that works both out from the text on each line. The order of the queue is tested by examples.
- **A clerk's connection.** Tests cover which first lines close a connection, and that a last line with no ending is answered.
- **Answers arrive, and in time.** Tests cover waking clerks and lines, the timers, moving overdue questions, leaving time for a reply however long the queue, and that nothing ends a question early. Random runs of clerks, lines, skips and delays check that every question ends, and that the lines recover.
- **Shutdowns and crowds.** Tests cover a shutdown, including that it doesn't blame a healthy disk. They also cover a crash, clerks who leave, the limits on sizes, clerks and lines, and what's logged. Many clerks ask at once of an unreliable host, both in simulation and on real sockets.
- **Commands.** Tests cover parsing them, including that the request in `RELAY ONCE` is kept unchanged and counts as a change. They also cover the doubt list, and that a late reply does get recorded.
- **Cancels.** It's tested that a cancel is prompt, reaches everyone who's waiting, and leaves the queue in order. Cancels race with lines on real sockets, and with kills, power cuts and a failing disk in simulation.
- **Saving.** It's tested that a reference is on the disk before its change is sent, and that an answer waits for the disk and survives a restart. A simulation kills the relay, cuts the power and fails the disk while clerks repeat their references. Drawn histories do the same to cancels and their repeats. Examples cover a full, slow or stalled disk, damage, a second relay, a ledger from an earlier build, and a start with 100,000 references.
- **A full ledger.** It's tested that one stops nothing else. The built relay's is filled in five ways under several limits. It's then restarted, also under lower ones, and asked by all the clerks that it has room for.

Some rules are checked as the relay runs: an id that's read from the queue is really in it, only a question that has been sent takes a reply, and a batch is never empty and only goes to a line that's ready. So is the order of each reference's events, both as they happen and as they're read back.

Running short of memory isn't tested, other than through a ledger that grows.

## The code

| In src/ | |
|-|-|
| shape, catalog | what the operator has declared |
| matching | which replies all matchings agree on |
| question | when a question may be sent, and how it ends |
| line, watchdog, silence | one line's batches, markers and timers, and whether it answers |
| queue | which question is next |
| relay | the shared queue, questions and lines, and which line may take what |
| asking | how long a question is waited for |
| command, book, doubts | the ledger's commands, what's recorded under each reference, and the doubt list |
| desk | where a command goes, with a ledger or without |
| ledger, ending | each command's answer, and when a cancel is safe |
| keeper | the tasks that hand events to the scribe, and send or call off changes |
| scribe, tray | the thread that uses the disk, and how events are handed to it |
| room, shutdown | how the memory and a shutdown's time are shared |
| clerks, host_lines, main | the two listeners, and starting the relay |

A module's tests are beside it. Those that run the whole relay in simulation are in src/scenes/, with a file for each subject and their helpers in stage.tests. The tests of starting it are in src/main.tests.

`stet prove` proves the claims. `stet test --scripts` runs the tests, and the scripts in test/, which use the built relay. One more script takes over two minutes, and needs strace:

    stet build -o tmp/relay && stet build slow/stalled_disk.stet -o tmp/stalled_disk
    (cd "$(mktemp -d)" && PROGRAM=$OLDPWD/tmp/relay PORT=7000 $OLDPWD/tmp/stalled_disk)
