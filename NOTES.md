# Notes

## Open questions
- **Does a sequence overtake a waiting request once, or once for each of its readings?** A limit on readings would have to break a long sequence, so a whole sequence counts as one request.
- **What if a script stalls in the middle of a sequence?** It can't keep the meter for good, or nobody else would get a reading. After `--max-idle` without a line from it, its sequence is called off, and it's told so.
- **What does the real helper speak?** The spec doesn't say, so README.md sets a protocol. The broker relies on the helper to answer in order, and at most once for each command.

## Rules that must always hold
1. A reading goes only to the script that asked for it.
2. A reading is taken under the mode and range that its script chose, whatever the others did.
3. No request is overtaken by later ones more than the allowed number of times.
4. Nobody else's command reaches the meter in the middle of a script's sequence.
5. After a timeout, the helper is resynchronized before it's used again, so a late reading never answers another question.
6. A reading is in the log, with its settings, before its script sees it.
