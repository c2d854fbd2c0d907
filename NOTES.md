# Notes

## Rules that must always hold
They hold within the limits that README.md gives.

1. A reading goes only to the script that asked for it, and answers only the `READ` that it was taken for, even if it's late or printed twice. So after a timeout, the helper is resynchronized before it's used again.
2. A reading is taken under the mode and range that its script chose, whatever the others did, and whether or not any request was urgent.
3. After the meter has rested for `--trust`, no reading is taken until its script's mode and range have been confirmed again, even if the broker was suspended meanwhile.
4. No request is overtaken by later ones, urgent or not, more than the allowed number of times.
5. Only a script's own `URGENT` changes whether its requests are urgent.
6. Nobody else's command reaches the meter in the middle of a script's sequence.
7. A script whose sequence was freed, or whose `BEGIN` ran out, begins no reading until it has sent `END`, and that `END` gets an error.
8. A request that the broker turns away because the meter is busy never reaches the meter.
9. A reading is in the log, with its settings, before its script sees it, and is still there after disk errors and a power cut.
10. A broker that has lost its folder logs no later reading, and gives none to a script.
11. Looking changes nothing: `status` alters no script's turn, answers or time limits.
12. No script's answer waits for anyone to read the broker's reports.

## Other rules
### The queue
- A request joins the queue when the broker reads it, which is once its script's earlier lines have been answered. Those that come while the broker waits for the log or stops a helper are queued in the order that their scripts began to write. Those that come at the same instant are queued in no promised order.
- `URGENT` is also accepted during a sequence, and after one has been called off. It then matters from the script's next request that has to queue.
- The meter isn't free until its last reading has been logged. So a request whose `WAIT` runs out while the broker waits for the log is told that the meter is busy.

### Sequences
- A sequence has no limit on its length, so long as its script keeps talking. One that loops keeps all the others waiting, until it's freed.
- A script that doesn't read its answers holds up only itself, unless it's in a sequence, where that counts as being idle.
- A script that closes its pipes gives up its sequence. If it closes only NAME.out, that's noticed at its next answer, so a reading that it had already asked for may still be taken and logged.

### The meter and its helper
- `MODE` and `RANGE` are answered at once, and only reach the meter at the script's next `READ`. If the helper refuses one then, that `READ` gets the error.
- The meter's rest is counted from when its last reading came, so it includes any wait for the log, and for the helper to answer `SYNC`. The time that a `READ`'s own settings take doesn't count, so a slow change of range isn't a rest.
- An answer is dated from the last time that the broker saw it hadn't come. It looks 50 times in each `--trust`, or every 5 ms if that's less often, so a rest can count as one such interval longer than it was.
- A `READ` that fails is never repeated by the broker, and doesn't end its sequence.
- A request gets two tries at resynchronizing or starting the helper, and then an error. The `SYNC` between two readings counts as one. The next request tries again.
- A late reading is reported on standard error and not in the log, since its settings can't be vouched for. One that's under way when the broker is stopped isn't logged either.
- The settings stay trusted after a repeated reading. A spare reading with any other text makes no sense, and nor does a line that isn't UTF-8.

### Pipes and the folder
- A line may have 4,096 bytes with its ending, and a longer one gets an error. A last line with no ending is ignored in a pipe, but `connect` supplies the ending.
- The broker makes a missing folder private to its user. Pipes that nobody opens, and other files there, are left alone.
- A broker that may no longer look at its folder has lost it. A reading that it had already accepted is still logged and handed on.
- `connect` adds its process id to the script's name, and exits with 1 if the name has a slash. It also does if no broker takes it within 10 seconds, at once if both its pipes' names go before that, or if the broker or the script goes before the script has had all its answers.
- To `connect`, a script has gone once its input has ended and nobody has the pipe from its output. Input from a file, as by `< file`, counts as ended.

### `status` and `free`
- They reach the broker through pipes in its folder whose names end in .order and .reply. They use up no connection number. If both names go before a broker has the pipes, they say at once that the broker didn't answer.
- `status` also shows `?` for a line or paragraph separator, a mark that changes the direction of text, and a byte that isn't UTF-8. The log keeps such separators and marks.
- `free` takes any signed 64-bit integer as a number, so it exits with 1 for 0 or a negative one. A `free` that has already given up when the broker reads it frees nothing.
- A script that's freed during a `READ` is listed in `sequence` until that ends, and freeing it again meanwhile also exits with 0. A `READ` is under way from when the broker takes its line, even if its settings have yet to be sent.

### Reports and stopping
- Reports that are left out, because standard error is full or closed, aren't counted or written later. The helper's standard error is a pipe to the broker, so it's never a terminal, and what it writes after the broker is killed is lost.
- SIGINT, SIGTERM and SIGHUP each stop the broker, which then ends by that signal. The helper stops too, and has a second between SIGTERM and SIGKILL. The scripts see their pipes end, and their settings aren't kept.
- A broker that's stopping may take up to a second longer to exit, if it has yet to give the number of some dropped readings. Its helper, its pipes and its folder don't wait for that.
