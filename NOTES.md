# Notes

## Open questions
- **Is it enough that a short `--trust` only notices a suspension of 250 ms between a `READ`'s own settings?** Rule 7 asks for them to be confirmed after any rest of `--trust`. But there's always some pause between two commands, so with `--trust 0s` no `READ` would ever be sent. After a reading, the limit is exact.

## Rules that must always hold
1. A reading goes only to the script that asked for it.
2. A reading is taken under the mode and range that its script chose, whatever the others did.
3. No request is overtaken by later ones, urgent or not, more than the allowed number of times.
4. Nobody else's command reaches the meter in the middle of a script's sequence.
5. After a timeout, the helper is resynchronized before it's used again, so a late reading never answers another question.
6. A reading is in the log, with its settings, before its script sees it.
7. After the meter has rested for `--trust`, no reading is taken until its script's mode and range have been confirmed again, even if the broker was suspended meanwhile.
8. A reading answers only the `READ` that it was taken for, even if the helper prints it twice.
9. A reading that a script has seen is in the log, even after disk errors and a power cut. README.md gives the limit.
10. A request that's told the meter is busy never reaches the meter.
11. A script whose sequence was freed, or whose `BEGIN` ran out, begins no reading until it has sent `END`, and that `END` gets an error.
12. Looking changes nothing: `status` alters no script's turn, answers or time limits.
13. Only a script's own `URGENT` changes whether its requests are urgent.
14. An urgent reading is taken under its own script's settings, and so is the next ordinary one.
15. A broker that has lost its folder logs no later reading, and gives none to a script.
16. No script's answer waits for anyone to read the broker's reports.

## Other rules
- A request joins the queue when the broker reads it, which is once its script's earlier lines have been answered. Those that come while the broker waits for the log or stops a helper are queued in the order that their scripts began to write. Those that come at the same instant are queued in no promised order.
- Of the requests that may go next, the oldest urgent one goes first. If none is urgent, one that needs no switch goes first, then one that needs only a new range, and the oldest wins a tie.
- `URGENT` is also accepted during a sequence, and after one has been called off. It then matters from the script's next request that has to queue.
- `MODE` and `RANGE` are answered at once, and only reach the meter at the script's next `READ`. If the helper refuses one then, that `READ` gets the error.
- The meter's rest is counted from when its last reading came, so it includes any wait for the log, and for the helper to answer `SYNC`. The time that a `READ`'s own settings take doesn't count, so a slow change of range isn't a rest. Time that the computer spends asleep does.
- An answer is dated from the last time that the broker saw it hadn't come. It looks 50 times in each `--trust`, or every 5 ms if that's less often, so a rest can count as one such interval longer than it was.
- If the broker is suspended between a `READ`'s own settings, both are sent again. That takes a pause of `--trust`, and of at least 250 ms, or a `READ` with `--trust 0s` would never get past its settings.
- Turns are chosen by the settings last confirmed, even after a rest.
- A `READ` that fails is never repeated by the broker, and doesn't end its sequence.
- A request gets two tries at resynchronizing or starting the helper, and then an error. The `SYNC` between two readings counts as one. The next request tries again.
- A late reading is dropped. It's reported on standard error and not in the log, since its settings can't be vouched for. One that's under way when the broker is stopped isn't logged either.
- A repeated reading is dropped and reported in the same way, and the settings stay trusted. A spare reading with any other text makes no sense.
- A broker that's stopping may take up to a second longer to exit, if it has yet to give the number of some dropped readings. Its helper, its pipes and its folder don't wait for that.
- Reports that are left out, because standard error is full or closed, aren't counted or written later. The helper's standard error is a pipe to the broker, so it's never a terminal, and what it writes after the broker is killed is lost.
- A reading that can't be logged is withheld, and its script gets an error. The log may be moved away at any time, and a new one is then begun.
- If another program has locked the log, the whole broker waits for up to 5 seconds, and then withholds the reading. Stopping a helper holds it up for up to a second. `status`, `free`, `ERROR the meter is busy` and a killed script's leaving all wait for that too.
- The meter isn't free until its last reading has been logged. So a request whose `WAIT` runs out while the broker waits for the log is told that the meter is busy.
- A request that leaves the queue without its turn overtakes nobody, and the others keep their places and their counts of overtakes.
- After a sequence is called off, its script's `READ`s and `BEGIN`s get an error until it sends `END`, which gets one too.
- A sequence has no limit on its length, so long as its script keeps talking. One that loops keeps all the others waiting, until it's freed.
- A script that's freed during a `READ` is listed in `sequence` until that ends, and freeing it again meanwhile also exits with 0. A `READ` is under way from when the broker takes its line, even if its settings have yet to be sent.
- `status` and `free` reach the broker through pipes in its folder whose names end in .order and .reply. They use up no connection number. A `free` that has already given up when the broker reads it frees nothing.
- `status` also shows `?` for a line or paragraph separator, a mark that changes the direction of text, and a byte that isn't UTF-8.
- `free` takes any signed 64-bit integer as a number, so it exits with 1 for 0 or a negative one.
- A script that closes its pipes gives up its sequence. If it closes only NAME.out, that's noticed at its next answer. A reading that it had already asked for may still be taken and logged, unless it closed both pipes before its turn came.
- A script that doesn't read its answers holds up only itself, unless it's in a sequence, where that counts as being idle.
- A helper's line makes no sense if it isn't UTF-8, or has a tab or another control character inside it.
- There's no limit on the number of scripts. Each takes two open files, and if they use up the system's hard limit, readings can't be logged and are withheld until some leave.
- A line may have 4,096 bytes with its ending, and a longer one gets an error. A last line with no ending is ignored in a pipe, but `connect` supplies the ending.
- The broker makes a missing folder private to its user. Pipes that nobody opens, and other files there, are left alone. Only one broker may use a folder, and it exits with 1 if that's removed, moved or replaced, or it may no longer look at it. A reading that it had already accepted is still logged and handed on. If the folder is moved away and back while the broker is suspended or held up, it may accept one more before it exits.
- When the broker stops, so does the helper, which has a second between SIGTERM and SIGKILL. The scripts see their pipes end, and their settings aren't kept.
- `connect` adds its process id to the script's name. It exits with 1 if no broker takes it within 10 seconds, at once if both its pipes' names go before that, or if the broker or the script goes before the script has had all its answers.
- To `connect`, a script has gone once its input has ended and nobody has the pipe from its output. Input from a file, as by `< file`, counts as ended. If its output is a socket or a terminal, it can't tell that the script has gone until the next answer.
