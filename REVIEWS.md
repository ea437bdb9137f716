# Reviews

## 2027-01-08, at c692070

I ran the built program on real pseudo-terminals and in tmux, and found three bugs.

These showed none: the muting ticket's six cases; a muted word with a followed parcel, and at the 64 KiB
edge; 25 random sessions of searches against my own model, with muting, long lines and a log that others
cut and added to; 10 of random keys, bytes and resizes; odd arguments, log paths and links; terminals from
0x0 to 500x2000; wide, combining and invalid text; a paste of 20,000 lines; the relay inside itself; and a
search and Ctrl-C during `yes`.

### Bugs

**1. A new message is folded at its first line, though it has no word in common with the flood.**
- Input: the service prints `包裹PK{100000+i}已在{city}扫描` ("parcel … scanned at …") for i from 0 to 999,
  taking in turn the cities 北京 上海 广州 深圳 天津 重庆 成都 武汉 南京 杭州. Then it prints
  `错误：传送带3起火` ("error: belt 3 is on fire") once.
- Right: the error is shown. SPEC.md says that unfamiliar messages appear in full, and that a new
  template's first line is never folded. NOTES.md's rule on fitting permits this case, but it's another
  message altogether, and not the odd value in a known one that README.md gives as a limit.
- Seen: it never appears. The run ends `1,001 received = 9 shown + 992 folded`, with one counter, `*`.
- It happens in ASCII too, when each word has a digit. With ten depots, `FIRE(belt3)` is hidden after
  1,000 lines like `scanned(PK100000@Leeds)`, and so is `12:00:09 /dev/sda1: 100%` after 1,000 like
  `12:00:00 PK100000@Leeds 0%`.

**2. After a shell's password prompt, what I type is written to the log, and counted as the service's.**
- Input: `flood --log log sh -c 'stty -echo; read pw; stty echo; cat >/dev/null'`, which is a usual way
  for a start script to ask for a password. Type `x`, then `login ann hunter2`, and then Ctrl-D.
- Right: an empty log and `0 received`, since the service prints nothing. README.md says "What you type
  isn't logged", and NOTES.md that typed lines aren't counted or logged.
- Seen: the log, with mode 0644, holds `login ann hunter2`. The totals are `1 received = 1 shown + 0 folded`.

**3. A counter's label says `status=200` when half of its lines are `status=500`.**
- Input: lines `scan PK{100000+n} status=S`, with n from 1. First come 1,000 with 200, and 1,000 with 500.
  Then one 200 a second for 12 s. Then one each of 301, 302, 400, 401, 403 and 404, and a last 200.
- Right: a label that covers what the counter has folded, such as `status={200|500}`, which it had
  earlier in the run, or `status=*`.
- Seen: the closing list has `#1  2,001  scan * status=200`. Only 1,013 such lines were printed, and 997 of
  that count are 500s. Whoever reads the counter is told that the outage's lines were successes.

### For the owner to decide

README.md or NOTES.md allows each of these. I saw each, and it could hurt. The limits that you've already
accepted aren't repeated here.

- **A muted word can hide the first line of a graver message.** After `:m printer` and `WARN label printer 1
  is low on paper`, the first `FATAL label printer 3 is now on fire` is folded. The open question in
  NOTES.md may read as if it would be shown.
- **Muting can do nothing at all.** After `:m heartbeat`, 300 lines of `heartbeat` and two random names were
  all shown, each as a new template, and the counter stayed at 0. That's the cost of today's answer to the
  open question.
- **A base64 value with no digit counts as a label.** Of 10,000 lines like `scan PK7 sig=oVmkuknzKrw= ok`,
  with 8 random bytes each, about 1,500 were shown, with or without `:m scan`.
- **A first error can pass for a number.** `dead(PK7)` is folded among `added(PK100000)`, since a to f aren't
  in an outline. So is `scan E500_TIMEOUT at York` among parcel numbers with two random letters, like
  `RX123456789GB`. So is a first `status=500` just after eight other rare codes.
- **Ctrl-C cuts the service's cleanup short behind `service & wait`.** The script dies, and the service is
  hung up on. One that takes 1 s to save at SIGINT never saved, and its last line wasn't logged. Behind a
  script that runs it in the foreground, it finished.
- **`:mute` may draw no counter.** On 24 rows, six busy counters are enough to leave it only in `:counters`.
- **A progress line that uses only carriage returns is never folded.** 5,000 updates of `\rscanned N parcels`
  filled the screen as one long line.
