# Type Through the Flood

`flood` is for a Linux service that prints hundreds of lines a second into the same console where you
type its commands. You start the service through `flood`, which relays between the two of you. It learns
which messages repeat, and folds those into live counters above a steady input line. New and rare lines
are still printed in full, and all the output goes to a log.

    02:13:16 INFO scan parcel=PK100456 depot=Glasgow status=DAMAGED
    02:13:17 WARN belt 1 has jammed at Bristol
    > :follow PK100042
    02:13:19 INFO scan parcel=PK100042 depot=Leeds status=ok

     #1      5,892    263/s  * INFO scan parcel=* depot=* status=ok
     #2      1,875     87/s  * INFO loaded * onto van *
     #3        549     31/s  * INFO delivered * after * signed for
     8,374 received = 58 shown + 8,316 folded | following PK100042 | :help
    > where PK1000

## Running it

Build it, and then run this in a terminal. The service here just prints 501 lines.

    stet build -o tmp/flood
    tmp/flood --log scans.log sh -c 'seq -f "scan PK%g status=ok" 100 599; echo "scan PK600 status=LOST"'

It shows the first nine scans while it learns them, counts the rest, and shows the odd one:

    flood: the complete output is in scans.log
    scan PK100 status=ok
    scan PK101 status=ok
    scan PK102 status=ok
    scan PK103 status=ok
    scan PK104 status=ok
    scan PK105 status=ok
    scan PK106 status=ok
    scan PK107 status=ok
    scan PK108 status=ok
    scan PK600 status=LOST
     #1        491           scan * status=ok
    flood: 501 received = 10 shown + 491 folded

For a live screen like the one at the top, run `tmp/flood demo/tracker.py`, which is a pretend parcel
service in Python. Type `where PK100042` to ask it something, and `:quit` to leave.

The command line is `flood [--log FILE] COMMAND [ARGUMENT...]`. Without `--log`, the log is a new
`flood-TIME.log` in the working folder. What you type goes to the service at Enter, apart from these:

| Type | To |
|-|-|
| `:open 2` or `:o 2` | read the last 200 lines that counter #2 folded. PgUp and PgDn page, and Esc closes it |
| `:search failed york` or `:s …` | find the lines so far that have all those words, whether shown or folded |
| `:follow PK100042` or `:f …` | search for that parcel, and see every line that names it from now on |
| `:unfollow [PARCEL]` or `:u` | stop following one parcel, or all of them |
| `:mute printer` or `:m …` | fold the lines that have that word into a counter of their own, from now on |
| `:unmute printer` | stop muting that word |
| `:counters` or `:c` | list every counter, including those that don't fit on the screen |
| `:quit` | stop the service, and leave |
| `:help` | list these |
| `::text` | send `:text` to the service |
| Ctrl-C, `Ctrl-\`, Ctrl-D | interrupt the service, make it quit, or end its input |

The service is COMMAND and the rest of its process group. When the command ends by itself, the other
processes, such as a `tee` of its output, get up to 5 s to end too. What they print is logged and counted,
and any that remain are hung up on. The relay then ends with the command's exit code, or 128 plus the
signal that killed it. Its own codes are 2 for a wrong command line, 126 or 127 if the service can't be
run or found, and 125 for any other failure, such as no terminal or an incomplete log.

## When a line is folded

A line is folded when it's like lines that have been coming lately, and has nothing unusual in it.

The relay splits each line into words. Lines that have as many words, and mostly the same ones, share a
*template*, and each position in a template is a *place*. A template, or a word in one of its places, is
*common* once it has been seen three times with no gap of over 10 s, and until there is such a gap. Unless
you mute it, a line is folded only if its template is common, and so is each of its words in its place. So
a line that repeats exactly is shown three times and then counted, while one that comes once a minute is
always shown.

Some places, such as a parcel's number, hardly ever repeat. A place keeps track of 8 *numbers*, which are
any words with a digit in them, and 16 other words. When more than that keep coming, the place *varies
freely*, and a new value of that kind no longer stands out. A number can still stand out by its *start*,
which is what comes before its first digit. So `E500` is shown among `PK100` and `PK101`.

The first line of a new template is always shown, in bold. So is a line that names a parcel that you
follow, in yellow. A line of over 64 KiB is shown in parts, and counts once. Nothing new becomes common for
1 s after you send a line or Ctrl-C, so that the service's reply is shown. NOTES.md has the finer rules.

## Reading a counter

     #1      5,892    263/s  * INFO scan parcel=* depot={York|Leeds} status=ok

The row gives the counter's number, how many lines it has folded, how many it's folding a second, and its
*label*, which describes those lines. A word by itself was the same in all of them. Braces list the two or
three values that they may have in a place, and `*` stands for any word. The row turns faint after 10 s
with no line of its template. The bar below the counters has the totals, where lines shown plus lines
folded equal lines received.

## Searching

     2,000 of 20,000 found: FAILED | PgUp older, PgDn newer, Esc closes
    19,995: scan PK100995 depot=Leeds status=FAILED
    20,000: scan PK100000 depot=York status=FAILED

`:search WORD...` covers the lines of this run that had ended when you pressed Enter. Each word may be
anywhere in a line, ignoring ASCII case. The results open where a counter does, oldest first, each after
its number in this run. Of over 1,000, the first 500 and the last 500 are listed. Of a line over 64 KiB,
only that much is listed.

The lines are read back from the log, even if it has been renamed. If some have gone, or can't be read,
the title says how many were `not searched`. Until the search is done, the title says `searching`, and
Esc, `:open` or another search abandons it. Searching 5,000,000 scans took 0.7 s, and folding them 2.6 s.

## Muting

     #4        327           muted: printer

`:mute WORD` makes a counter at once, and later lines that have the word go there, whether rare, common
or a reply. The word matches as in a search. A line with several muted words goes to the lowest-numbered
of their counters. Muted lines teach the relay nothing about what's common. They're still logged, and a
search finds them.

Three kinds of line are shown even with a muted word: the first line of a new template, a line that names
a followed parcel, and a line of over 64 KiB.

After `:unmute WORD`, the counter keeps its number, count and lines, as `unmuted: WORD`. Muting the word
again resumes it. Both commands ignore ASCII case.

## Stopping it

`:quit`, a signal or a closed terminal sends SIGTERM to every process in the command's process group,
and wakes any that's paused. So the service may be behind a start script. They get 5 s, and what they
print is logged and counted. The relay ends as soon as all have gone, and kills those that remain at 5 s.
A helper process, `flood-keeper`, holds the service's terminal, and ends with the relay.

The signals that end the relay cleanly are SIGTERM, SIGINT, SIGHUP, SIGQUIT, SIGUSR1, SIGUSR2 and
SIGALRM, and also SIGVTALRM, SIGPROF, SIGXCPU, SIGIO, SIGPWR and the real-time ones. It stops the service,
restores your terminal, and then ends by that signal. A second one doesn't cut the 5 s short.

## Limits

The ones that most users will meet come first.

**Lines that are folded when you might want them.**
- There's no list of words that are always shown. An odd value can be folded where values vary freely,
  such as `at UNKNOWN` among 17 depots, or a first `status=500` just after eight other rare codes.
  `:follow UNKNOWN` shows it.
- A reply that takes over 1 s, or has the flood's shape, can be folded. Read it with `:open`, or in the log.
- `:open` reaches back 200 lines. `:search` finds the rest.
- Where the rest of a number varies freely, only its start makes it stand out. So `scanned(PK7@FIRE)` is
  folded among ten cities, as is `3号传送带起火` among lines that begin with a number. Where the starts vary
  freely too, as in `RX123456789GB`, even a first `E500_TIMEOUT` is folded. `E12345678` passes for a hash,
  so its `E` doesn't count as a start.

**Lines that aren't folded.**
- A progress line that uses only carriage returns is one long line, and is never folded.
- A word that ends in `=` and has no digit is taken for a key, like `status=`, and lines with different keys
  never share a template. So a line with a base64 value like that is shown as new.

**Typing.**
- A password is shown as it's typed. What you type isn't logged, unless the service prints it, as a line
  editor or `ssh` may.
- Ctrl-C doesn't take back the lines that the service's terminal already holds, which can be 20 KB.
- The terminal's echo can't be locked off. A typed line is still logged and counted if the service turns
  echo on at the instant that it's sent. So is unread input beyond the first 4 KB, if the service turns
  echo on and starts to read within 0.1 s.
- If over 4 KB of input are waiting and the service throws its input away, as by `tcflush`, it may get just
  a line's end.

**Muting.**
- A muted word also hides other messages that have it and fit a known template, such as `printer 3 is low
  on ink` after `printer 1 is low on paper`.
- Muting hides nothing if each line is a new template, as with `heartbeat` and two random names.
- On a short screen, busy counters may leave a muted word's counter only in `:counters`.
- Each muted word is looked for in each line, so 100 of them made folding three or four times slower.

**The screen, the disk and the service.**
- Quick resizes, as in dragging a tmux window, can erase shown lines from the screen. The log has them.
- A full disk holds the service, under a red warning, until there's room or you stop it.
- The service doesn't inherit open files, so `flood cat <(echo config)` and `3<file` don't work.
- A process that has left the command's process group, as by `setsid` or a shell's job control, isn't
  asked to stop, or waited for.

**Memory.**
- Counters are never dropped, so memory grows with them. 100 counters of 32,000-word lines took 700 MB.
- Knowing where the log's lines are takes 8 MB, and about 2 MB more for each GB of the log. Each addition by
  another program takes about 70 bytes. Open results hold the lines that they list.

**Searching.**
- A search doesn't cover a line of over 64 KiB until it has ended, though the totals count it from its
  first part. Meanwhile the title gives one line fewer, and `:follow` shows only the rest of that line.
- Don't count on a search to notice an edit of the log that keeps its size. Checksums nearly always do,
  and then the line counts as not searched. So do lines that an edit has moved.
- If the log is cut or edited more than about a million lines back, up to 36 KiB around that place
  may count as not searched too.

## What's proved, and what's tested

A rule that's proved holds for every input, and one that's tested holds for the inputs that were tried. In
short, it's proved that what's read is logged before it's shown or folded, that the totals add up, and
that neither a new template's first line nor a followed parcel's line is folded. Which other lines are
rare enough to show, how soon Ctrl-C arrives and how the service is stopped are only tested. To check it
all, run `stet prove --thorough` and `stet test --thorough --scripts`.

The proofs follow the output from each read of the service's terminal to each write to yours. They're
about calls that return, so they don't rule out a panic or a hang, and they take Stet's libraries as
given. Some indexes and sums are checked at run time.

**Counting.** It's proved that:
- Every byte that's read is logged, and then cut into lines, once and in order, unless the relay has given
  up on the log. A failed write only makes it give up while it's quitting. Nothing is shown or folded
  until its write to the log has succeeded.
- Each line is counted once, and lines shown plus the counters' totals always equal lines received. The
  closing total is the number of lines in that output, even if the last has no line feed.
- A folded line adds one to just one counter, whose template it fits or whose muted word it has, and joins
  that counter's last 200 lines. A shown line adds to none.
- Each line that isn't folded is handed to the drawing library, in order, and a very long one in parts.
  Each frame that it draws is written, unless your terminal has been lost.

It's only tested that all of the service's output gets read, that a write to the log which is tried
again repeats nothing, that removing a line's escape sequences leaves the rest of it, that a working or
stalled terminal isn't taken for lost, and that a frame's bytes put those lines on the screen.

**New messages.** It's proved that:
- A line that fits no template is shown, even with a muted word. Fitting is the first rule on folding in
  NOTES.md. It doesn't compare two words that both have a digit, so quite different messages can fit.
- The line that starts a template is shown, even if a stale template is forgotten to make room for it.

Whether a line that fits a template is rare or common is only tested. So only tests keep a first
`status=FAILED` visible in a flood of `status=ok`, even if that word has never varied, or `FIRE(belt3)`
among `scanned(PK7@York)`. It's also only tested when a reply is folded, how a line is split into words,
keys and numbers, and which template wins when several fit. Random sessions of look-alike messages compare
folding with a plain model.

**Labels.** It's proved that a template records the words of each line that its counter folds, that nothing
it learns later drops one, and that a place which lists its values lists all that were recorded there.
Writing those places out as the label's text is only tested, in random sessions.

**Followed parcels.** It's proved that:
- `:follow` follows its parcel until an `:unfollow` of that parcel, or of all. Unfollowing one leaves the
  others.
- A line whose text has a followed parcel's number in it, ignoring ASCII case, is shown, even with a
  muted word.

Turning your keys into those commands is only tested.

**Muting.** It's proved that:
- `:mute` mutes its word until an `:unmute` of it, ignoring ASCII case. No word has two counters, and
  muting a muted word changes no counter.
- A line whose text has a muted word goes to the lowest-numbered counter that mutes it, unless it fits no
  template, names a followed parcel or is so long that it's shown in parts. A line that goes there changes
  nothing that a template has learned.
- `:mute` and `:unmute` change no total, and no counter's number, count or lines, and send the service
  nothing.

What's proved of logging and searching holds for muted lines too. It's only tested that your keys become
those commands, what the labels say, and that a muted message's template is remembered, so that its next
line isn't shown as new. The random sessions and their plain model include muting.

**Searching.** It's proved that:
- `:search` and `:follow` ask for a search of just the lines that have ended by then. `:follow` starts
  following in that same step.
- `:search` changes no total or counter, and sends the service nothing. A search writes no file. Its
  progress and results change only what's open, and nothing once the search is no longer wanted.
- Of the lines that a search looks at, it counts just those that have every word, ignoring ASCII case. It
  counts no line number twice, and none beyond the lines that it was asked to cover.

It's only tested that a search looks at every line of this run that's still in the log, whole and however
long, and at no other. So are the number `not searched`, and that the results list the right lines, with
their true numbers. Random sessions, in which others add to the log, cut it and replace it, compare
searches with a plain model. It's also only tested when a search is abandoned, and that Ctrl-C and `:quit`
don't wait for one.

**Ctrl-C.** It's proved that a later signal key never drops a Ctrl-C that's waiting to be sent. That it
arrives, and how soon, is only tested. On a real pseudo-terminal it took under 5 ms with 200,000 lines a
second, a stalled terminal or unread input. With 20,000 counters, or while paging a counter of 60 KB
lines, it took about 15 ms, and up to 100 ms if they're all zero-width characters. The delay grows with
the counters, and was 450 ms while listing 100 of 32,000 words each. A service that reads Ctrl-C as a key
only gets it once it has read the input before it.

**Typing.** It's proved that the service's output never changes what you've typed, and that once the
service has part of a line, the rest of it is next to be sent, even after Ctrl-C. It's only tested that
the other lines arrive whole or are counted as dropped, that typing stays out of the log, and that the
input line stays put. So are the other commands, and how the counters and totals are drawn.

**The log** is only tested to be complete after Ctrl-C, a signal, a hangup or a full disk, and under
simulated faults, whenever the relay ends with the service's own exit code. If another program adds to
it, empties it or removes it, it's tested that later output still goes at its end.

**Stopping** is only tested, with real processes: that the whole group gets its 5 s, even behind a script
or paused, that none of it is left running, and that each signal above leaves your terminal as it was. So
is the wait for a group that outlives its command.
