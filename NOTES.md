# Notes

## Rules that must always hold

1. The lines that I was shown plus the lines in the counters equal the lines that the service printed.
2. The first line of a new template is never folded.
3. A line that names a parcel that I follow is never folded.
4. Ctrl-C reaches the service promptly, however much it prints and however slow my terminal is.
5. The log has every byte that the service printed, in order, and nothing is folded until it's there.
6. What I type stays in one place, and nothing that the service prints can disturb it.
