# Type Through the Flood

`flood` keeps a chatty service's console usable, on Linux. It runs the service on a pseudo-terminal,
learns the templates of its repeated messages, and folds those into live counters above a steady
input line. Unfamiliar and rare lines are printed in full, and all the output goes to a log.

    02:13:16 INFO scan parcel=PK100456 depot=Glasgow status=DAMAGED
    02:13:17 WARN belt 1 has jammed at Bristol
    > :follow PK100042
    02:13:19 INFO scan parcel=PK100042 depot=Leeds status=ok

     #1      5,892    263/s  * INFO scan parcel=* depot=* status=ok
     #2      1,875     87/s  * INFO loaded * onto van *
     #3        549     31/s  * INFO delivered * after * signed for
     8,374 received = 58 shown + 8,316 folded | following PK100042 | :help
    > where PK1000

## Running it

    stet build -o tmp/flood
    tmp/flood demo/tracker.py                        # a pretend parcel service, in Python
    tmp/flood --log tracker.log demo/tracker.py

The command line is `flood [--log FILE] COMMAND [ARGUMENT...]`. Without `--log`, the log is a new
`flood-TIME.log` in the working folder. What you type goes to the service at Enter, apart from these:

| Type | To |
|-|-|
| `:open 2` or `:o 2` | read the last 200 lines that counter #2 folded. PgUp and PgDn page, and Esc closes it |
| `:follow PK100042` or `:f …` | see every line that names that parcel from now on |
| `:unfollow [PARCEL]` or `:u` | stop following one parcel, or all of them |
| `:counters` or `:c` | list every counter, including those that don't fit on the screen |
| `:quit` | stop the service, and leave |
| `:help` | list these |
| `::text` | send `:text` to the service |
| Ctrl-C, `Ctrl-\`, Ctrl-D | interrupt the service, make it quit, or end its input |

The relay ends when the service does, with its exit code, or 128 plus the signal that killed it. Its
own codes are 2 for a wrong command line, 126 or 127 if the service can't be run or found, and 125 for
any other failure, such as no terminal or an incomplete log.

## What's proved, and what's tested

Proved, of the code that decides what to fold (src/folding.stet):
- Each line is counted once, and lines shown plus the counters' totals always equal lines received.
- A line that fits no template is queued to be shown, and so is every line that starts a template.
- A line that has a followed parcel's number in it, ignoring ASCII case, is queued to be shown.

Also proved: output is only shown or folded after a write of those bytes to the log has succeeded.

Only tested:
- Cutting the output into lines, removing its escape sequences, and which lines fit which template.
- That routine lines do get folded, and rare ones don't.
- That queued lines reach the screen, that the input line stays put, and the commands above.
- That the log is complete after Ctrl-C, a signal, a hangup or a full disk.
- That Ctrl-C is prompt. On a real pseudo-terminal it took under 5 ms with a million lines a second,
  a stalled terminal or unread input, and 0.25 s just after opening a counter of 60 KB lines.
