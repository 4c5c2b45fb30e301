# Whose Reply Is This

A relay that lets many clerks share a few lines to an old host. The host answers in order, never labels its replies, and sometimes skips one or inserts a notice.

The relay sends questions down a line in batches, with echo requests as markers. When a marker comes back, it matches the replies before it to their questions by order and by declared shape. It delivers a reply only if every matching agrees on it. Of the questions that are left, it asks the harmless ones again, and reports the changes as uncertain.

## Try it

    stet build -o tmp/relay
    stet build demo/host.stet -o tmp/host

    tmp/relay --catalog demo/catalog.json --clerks 127.0.0.1:7000 --lines 127.0.0.1:7001 &
    tmp/host --relay 127.0.0.1:7001 --trouble 0 &

Then be a clerk, in bash:

    exec 3<>/dev/tcp/127.0.0.1/7000
    printf 'STATUS BA117\nSEATS BA42\nBOOK BA117 SMITH\n' >&3
    head -3 <&3

which prints

    OK FLT BA117 ON TIME
    OK 42 SEATS
    OK BOOKED SMITH

With `--trouble 30`, the demo host skips, interrupts, delays or hangs up on 30 requests in 100. The relay's `--timeout` is how long a clerk waits, 10s by default. Neither port has a sign-in, so keep both on a private network.

## What a clerk gets

A clerk sends one question on each line of text, and gets one line back for each, in order.

| Answer | Meaning |
|-|-|
| `OK REPLY` | The host's reply, unchanged. |
| `FAILED REASON` | There's no reply, and nothing was changed. It's safe to ask again. |
| `UNCERTAIN REASON` | A change was sent once, and may or may not take effect. Check before you repeat it. |

| Reason | Meaning |
|-|-|
| `unmatched` | The reply was skipped, or couldn't be told from another reply or a notice. |
| `timeout` | It was sent, but its time ran out. |
| `no_line` | Its time ran out before any line could take it. |
| `line_lost` | Its line closed first. |
| `stopping` | The relay is shutting down. |
| `unknown_question` | The catalog doesn't allow it. |
| `too_long` | It's over 1,024 bytes. The connection is closed. |
| `busy` | The relay has no room for this connection, and closes it. |

If the connection breaks before the answer to a change arrives, take that as uncertain.

## The catalog

The catalog declares the host's echo request, its notices, and each question with its effect (`harmless` or `changes`) and the shapes of its replies. [demo/catalog.json](demo/catalog.json) is a whole one, and this is one of its questions:

    { "request": "STATUS {flight}", "effect": "harmless", "replies": ["FLT {flight} ...", "NO SUCH FLIGHT"] }

A shape is compared word by word, ignoring ASCII case.

| In a shape | Fits |
|-|-|
| `*` | any word |
| `#` | a word of digits |
| `...` at the end | any number of words |
| `{name}` | any word in a request, and that same word in its reply |
| `{marker}` | the relay's marker, in the echo and its reply |
| anything else | itself |

The relay can only be as right as the catalog, so declare every reply and notice. A line that fits both a reply and a notice is never delivered.

## What's proved, and what's tested

Proved:
- Given the questions before a marker and the replies that are held for them, a question is given a reply only if some matching fits, and every one that fits gives it that reply. The matcher holds a reply back only if two matchings disagree about it.
- A question's record allows one send for a change, and three for a harmless question. When the latest attempt gets no reply, a change becomes uncertain, and a harmless question waits for another try if it has one left.
- That record never shows a change as failed once it's been sent, and never changes once it has ended.
- For a question that the relay accepts, the code that answers the clerk sends once if it finishes, and can otherwise only fail as a broken connection.

Only tested:
- Comparing lines with shapes, dividing them at markers, and setting notices aside. A line is compared with a model that lists every matching, notices and markers included.
- That each recorded send is written to the host just once, and that each outcome reaches the right clerk in the right words. Many clerks ask at once of an unreliable host, both in simulation and on real sockets.
- The timers, lost lines and shutdown.

Checked at run time: only a question that's waiting is ever sent.

## The code

| In src/ | |
|-|-|
| shape, catalog | what the operator has declared |
| matching | which replies all matchings agree on |
| question | when a question may be sent, and how it ends |
| line, watchdog | one line's batches, markers and timers |
| relay | the shared queue, questions and lines |
| clerks, host_lines, main | the two listeners |
