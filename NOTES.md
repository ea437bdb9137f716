# Notes

## Rules that must always hold

1. The lines that I was shown plus the lines in the counters equal the lines that the service printed.
2. The first line of a new template, and a line that names a parcel that I follow, are never folded, even if they have a muted word.
3. A counter's label is true of every line that it has folded.
4. The log has every byte that the service printed, in order, and no line is folded or muted until it's there.
5. Ctrl-C reaches the service promptly, however much it prints, however slow my terminal is and however long a search takes.
6. What I type stays in one place, and nothing that the service prints can disturb it.
7. The service gets each line that I send whole or not at all, and never joined to another. The one exception is a service that throws its input away while over 4 KB are waiting, which may then get just a line's end.
8. What I type is neither logged nor counted, unless the service prints it. There are two exceptions, both for a service that turns its terminal's echo on: a line that's sent at that very instant, and unread input beyond the first 4 KB if the service starts to read within 0.1 s.
9. When I stop the relay, the service gets its 5 s to finish, with or without a start script, and its last words are in the log. Afterward, nothing that the relay may signal in the command's process group is still running, and my terminal is as I left it.
10. A search counts every line that it covers and that has my words, whether shown, folded or muted, once, and no other line, or else it says how many it couldn't search.
11. Each line that names a parcel is either covered by the search that `:follow` starts, or shown after that command, and none is both.
12. Searching, muting and unmuting change nothing about the lines that came before, in the totals, the counters or the log, and send the service nothing. A search also changes nothing about what's folded later, and the relay never waits for one before it ends.

## Other rules

README.md explains the terms, such as a place, common, a number and its start.

Folding:
- A line fits a template if it has as many words, the same keys (words that end in `=`), and the same word in at least half of the places. A place that has ever varied counts as different, and one where both have a digit isn't compared. A word with a digit is never a key.
- Of the templates that a line fits, those with counters come first, then the one that agrees in most places, and then the earliest.
- A place has no room for a time of day beside another number. Its numbers, or its other words, vary freely for 10 s after one of them finds no room in its list.
- A full list forgets the values that haven't been seen for 10 s. But it forgets a number only if an earlier one, or a word without a digit, is still common there. A value's sightings count from when it's listed.
- A number's outline has to be common too, by the rules for numbers. That's the word without 0-9, a-f and A-F, so `lost(PK7)` stands out among `scanned(PK6)`.
- A number's start may be nothing, so `E500` stands out among `1042`. It ends before 8 hexadecimal digits in a row, if those begin before the first digit. It has to be common, however freely the rest of the number varies.
- A place lists up to 8 starts, and a full list forgets any that haven't been seen for 10 s. Starts vary freely for 10 s after one finds no room. They also do while 8 of the place's last 32 numbers had a new start, which is one that wasn't listed or hadn't been seen for 10 s.
- Where numbers vary freely, even the first `17,5,500` is folded among `17,4,200`, which is one word. So is a 500 in a flood of 200s, if 8 other numbers held that place first.
- A reply is only sure to be shown whole if it all comes within 1 s of the line or Ctrl-C, has no muted word, and isn't like lines that are being folded already. A later one is learned like any output: 30 numbered rows show as 9.
- A line names a parcel if it has that text anywhere outside an escape sequence, ignoring ASCII case. Several can be followed at once.
- A place in a label gives the listed values that have been common, and any others that the counter has folded there. It's `*` if that's over 3, or if its numbers or other words have ever varied freely.
- A counter keeps its number. Of the templates with no counter, the stalest are forgotten beyond 1,000, or 100,000 words.

Muting:
- A muted line keeps its template from going stale and being forgotten.
- A line that has a muted word and fits no template is shown, and starts one, even in a reply. That's one sighting. So the rest of that reply's lines of that shape are muted. No other reply starts a template, so one that came before `:mute` is new once more.
- A word has one counter for good, labeled as it was first typed. That counter is active for 10 s after it's made, and after each of its lines.

Lines and the screen:
- A line ends at a line feed, or at the end of the output. Until then it isn't counted, and its end is drawn below the printed lines, in up to a third of the screen.
- The service gets `TERM=dumb`. Its colors and control characters are kept in the log and left off the screen, where a carriage return is a space.
- The relay's notes aren't counted or logged.
- Up to 8 counters are drawn, in a quarter of the screen, with active and large ones first.
- If the terminal can't keep up with the lines to be shown, the service waits, unless it's being stopped or the command has ended. None is dropped, unless the terminal closes, fails a write, or stalls for 1 s after a signal.

Searching:
- A search's words are split at spaces and tabs. They may overlap in a line, and a repeated one needn't be there twice.
- The percentage is of the lines covered. A command that's refused, such as `:open` of a counter that isn't there, leaves a search or its results open.
- A line is still found if another program added to the log in the middle of it. It's not searched if any part of it has gone, even just its line feed.
- A read that fails costs that search the lines in up to 36 KiB of the log. The next search tries them again.
- A log that's removed or replaced is searched until the next output, and then let go, to free its space. Earlier lines are then only searched if the new file has them in the same places.

Input and ending:
- A typed line of over 4,095 bytes is refused, since the service's terminal would cut it short.
- If the service has turned its terminal's echo on, the relay turns it off before it sends anything, and leaves it off. Once over 4,095 bytes have been sent, it also does so every 100 ms. An `stty echo` that runs at just that instant may report a failure.
- Ctrl-C signals the service's foreground job, and drops the lines that the relay hasn't begun to send. A line that it has begun is finished, and isn't counted as dropped. A service that has turned that key off gets the key itself, behind that line and any input that its terminal already holds. Ctrl-Z does nothing.
- After a signal, the relay ends within about 20 s even if its terminal is never read again.
- A process of the group that outlives the command gets SIGURG every 20 ms, which does nothing by default. That's how the relay learns that the group has gone.
- A process that's hung up on 5 s after the command has ended may run on. Its later output isn't logged.
- Keys still go to the service's terminal during those 5 s. A stop during them gives the group a new 5 s.
- A command that SIGTSTP suspends is woken at once, with its group.
- A failed write to the log is tried again each second. Only a stop gives the log up, and later output is then neither shown nor counted.
- An existing log is added to, and one that another relay is writing is refused. The log is synced when the relay ends, so a power cut before then may lose its latest part, or leave zeros there.
- Output goes at the log's end, even if another program adds to it or empties it. A log that's renamed is still written. One that's removed or replaced is opened again by its name.
