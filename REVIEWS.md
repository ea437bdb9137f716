# Reviews

## 2027-01-08, at c692070

I ran the built program on real pseudo-terminals and in tmux, and found three bugs.

These showed none: the muting ticket's six cases; a muted word with a followed parcel, and at the 64 KiB
edge; 25 random sessions of searches against my own model, with muting, long lines and a log that others
cut and added to; 10 of random keys, bytes and resizes; odd arguments, log paths and links; terminals from
0x0 to 500x2000; wide, combining and invalid text; a paste of 20,000 lines; the relay inside itself; and a
search and Ctrl-C during `yes`.

### Bugs

**1. A new message is folded at its first line, though it has no word in common with the flood.**
- Input: the service prints `包裹PK{100000+i}已在{city}扫描` ("parcel … scanned at …") for i from 0 to 999,
  taking in turn the cities 北京 上海 广州 深圳 天津 重庆 成都 武汉 南京 杭州. Then it prints
  `错误：传送带3起火` ("error: belt 3 is on fire") once.
- Right: the error is shown. SPEC.md says that unfamiliar messages appear in full, and that a new
  template's first line is never folded. NOTES.md's rule on fitting permits this case, but it's another
  message altogether, and not the odd value in a known one that README.md gives as a limit.
- Seen: it never appears. The run ends `1,001 received = 9 shown + 992 folded`, with one counter, `*`.
- It happens in ASCII too, when each word has a digit. With ten depots, `FIRE(belt3)` is hidden after
  1,000 lines like `scanned(PK100000@Leeds)`, and so is `12:00:09 /dev/sda1: 100%` after 1,000 like
  `12:00:00 PK100000@Leeds 0%`.

**2. After a shell's password prompt, what I type is written to the log, and counted as the service's.**
- Input: `flood --log log sh -c 'stty -echo; read pw; stty echo; cat >/dev/null'`, which is a usual way
  for a start script to ask for a password. Type `x`, then `login ann hunter2`, and then Ctrl-D.
- Right: an empty log and `0 received`, since the service prints nothing. README.md says "What you type
  isn't logged", and NOTES.md that typed lines aren't counted or logged.
- Seen: the log, with mode 0644, holds `login ann hunter2`. The totals are `1 received = 1 shown + 0 folded`.

**3. A counter's label says `status=200` when half of its lines are `status=500`.**
- Input: lines `scan PK{100000+n} status=S`, with n from 1. First come 1,000 with 200, and 1,000 with 500.
  Then one 200 a second for 12 s. Then one each of 301, 302, 400, 401, 403 and 404, and a last 200.
- Right: a label that covers what the counter has folded, such as `status={200|500}`, which it had
  earlier in the run, or `status=*`.
- Seen: the closing list has `#1  2,001  scan * status=200`. Only 1,013 such lines were printed, and 997 of
  that count are 500s. Whoever reads the counter is told that the outage's lines were successes.

### For the owner to decide

README.md or NOTES.md allows each of these. I saw each, and it could hurt. The limits that you've already
accepted aren't repeated here.

- **A muted word can hide the first line of a graver message.** After `:m printer` and `WARN label printer 1
  is low on paper`, the first `FATAL label printer 3 is now on fire` is folded. The open question in
  NOTES.md may read as if it would be shown.
- **Muting can do nothing at all.** After `:m heartbeat`, 300 lines of `heartbeat` and two random names were
  all shown, each as a new template, and the counter stayed at 0. That's the cost of today's answer to the
  open question.
- **A base64 value with no digit counts as a label.** Of 10,000 lines like `scan PK7 sig=oVmkuknzKrw= ok`,
  with 8 random bytes each, about 1,500 were shown, with or without `:m scan`.
- **A first error can pass for a number.** `dead(PK7)` is folded among `added(PK100000)`, since a to f aren't
  in an outline. So is `scan E500_TIMEOUT at York` among parcel numbers with two random letters, like
  `RX123456789GB`. So is a first `status=500` just after eight other rare codes.
- **Ctrl-C cuts the service's cleanup short behind `service & wait`.** The script dies, and the service is
  hung up on. One that takes 1 s to save at SIGINT never saved, and its last line wasn't logged. Behind a
  script that runs it in the foreground, it finished.
- **`:mute` may draw no counter.** On 24 rows, six busy counters are enough to leave it only in `:counters`.
- **A progress line that uses only carriage returns is never folded.** 5,000 updates of `\rscanned N parcels`
  filled the screen as one long line.

## 2027-01-08, at 05d832d

I looked where the review above didn't: input that's waiting for the service, what stays in the scrollback,
and how the service starts and ends. I ran the built program on real pseudo-terminals and in tmux 3.3a, and
found two more bugs. The code hasn't changed, so the three above still stand.

These showed none: single resizes, with a counter open or not; C1 controls, bidi marks, emoji and blank
lines; typing such text; 4,095-byte lines queued for a busy service; Ctrl-C behind a 1 MB paste; suspending
and resuming the relay; Ctrl-C, `:quit` and SIGTERM as it starts; the exit code and last line of 150 runs
that left orphans; killing the keeper or the relay; a log at its size limit that was then freed, emptied,
renamed or removed; Python and bash as the service; its signals, limits and non-UTF-8 arguments; and 200,000
lines of 1,500 templates, which took 37 s. I didn't try a slow disk or another user's service.

### Bugs

**1. After Ctrl-C, the service gets a command that nobody typed.**
- Input: the service is busy, and reads its input once it's interrupted:

      import sys, time
      try: time.sleep(60)
      except KeyboardInterrupt: pass
      open("got", "w").write(sys.stdin.read())

  Paste the 2,000 lines `cancel parcel PK100000` to `cancel parcel PK101999`, and wait until the last is
  echoed. Press Ctrl-C. Then type `status`, Enter and Ctrl-D.
- Right: the service gets each pasted line whole or not at all, and then `status` as a line of its own.
  README.md says that what you type goes to the service at Enter, and the screen shows `> status`.
- Seen: the last line of `got` is `cancel parcel PK100status`, and `status` never arrives. With a bare
  Enter in place of `status`, it's `cancel parcel PK100`, a well-formed command about another parcel. The
  only note is `dropped 30,640 bytes of unsent input`, and the input line is empty. It takes a paste of over
  about 15 KB, and where the line is cut varies with how the paste arrives.

**2. Resizing a tmux window erases lines that were counted as shown.**
- Input: in an 80x24 tmux window, run `flood bash s.sh 0.1`, where s.sh is:

      for i in $(seq 300); do echo "scan PK$((100000+i)) depot=York status=ok"; done
      for w in {a..e}{a..h}; do echo "alert$w=1"; sleep $1; done; sleep 100

  After 1 s, narrow it as a drag would, by `tmux resize-window -x N` for N from 79 down to 40, 30 ms apart.
  Once the alerts have ended, read `tmux capture-pane -p -J -S -`.
- Right: all 40 alerts are on the screen or in the scrollback, as they are without the relay, or without the
  resize. Each is a new template's first line, and NOTES.md says that no line to be shown is dropped.
- Seen: in each of five runs, two or three are gone, such as `alertch=1` and `alertda=1`. Stale counter rows
  are left among the rest. The totals still say `340 received = 49 shown + 291 folded`, and nothing warns
  of the loss. The log has them.
- Dragging it taller lost two in one run of five. A silent service loses lines too: with `s.sh 0`, the
  widths 120, 40 and 120, 0.1 s apart, erased the last two alerts in each of three runs. With 0.3 s between
  such resizes, nothing was lost.

### For the owner to decide

I saw each of these. NOTES.md allows the first two, and nothing mentions the third.

- **A start script that filters its output loses its last words.** The script is
  `exec > >(while read l; do echo "$(date +%T) $l"; done) 2>&1; echo starting; echo "FATAL bad config"; exit 1`.
  Under the relay, the error never appeared in five runs, and the log of the last was empty. Run from a
  shell, it appeared each time. So the hangup isn't quite "as at any terminal", as NOTES.md has it.
- **Ctrl-C doesn't take back commands that the service hasn't read.** After a mistaken paste of 1,000
  `cancel` lines into a busy service, Ctrl-C interrupted it, and it then read all 1,000. The relay gave no
  note. A plain terminal throws unread lines away at Ctrl-C.
- **The service doesn't inherit open files.** `flood cat <(echo config)` fails with `/dev/fd/63: No such
  file or directory`, so a service can't be given its settings that way, or by `3<file`.
