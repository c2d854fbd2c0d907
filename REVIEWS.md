# Reviews

## 2027-01-07, of 8ae2d83
I ran the built program on real pipes, and found three bugs. All else that I tried went as documented:
- The ticket's situations, urgency with `WAIT 0s` and lingering, and 3,744 random turns against a separate model of the queue, with `--max-overtakes` 0, 1 and 3.
- Odd lines and names, lines at the length limit, huge `WAIT`s, a million lines through `connect` (2.4 s), and 2,000 waiting scripts (all served in 10 s).
- A helper that's late, hangs, floods, dies in mid-line or ignores SIGTERM. A restart after SIGTERM or SIGKILL during a switch, and a broker as the helper of another, and of itself.
- A log that's moved, cut, replaced, linked, locked or at its size limit, and a linked or cluttered folder.

I didn't try a power cut, a failed sync or a second user.

### Bugs, worst first
**1. A waiting script that's killed is still read for, if it uses `connect`.**
- Input: while script a is in a sequence, run this with bash. Once `status` shows it waiting, `kill` the script by its process id. Wait 15 seconds, and then have a send `END`.

      coproc benchmeter connect --pipes bench pump
      echo READ >&${COPROC[1]}; read -r answer <&${COPROC[0]}

- Right answer: it leaves the queue within a second, and no reading is taken. README.md says that of a killed script, and says that a script can run `connect` wherever it would have run the helper. This one's pipes to and from `connect` both closed long before its turn, and by then its leads could be on other equipment.
- What happened: 15 seconds after the kill, `status` still showed `2 waiting 15 dcv auto pump-3378`. After a's `END`, a reading was taken and logged for `pump-3378`, with no warning from the broker. A Python script that runs `connect` by `subprocess.Popen` and sends `URGENT on` likewise stays `urgent` and is read for, after SIGTERM or SIGKILL. A script with its own named pipes does leave.

**2. If the broker is suspended during a reading, the rest that follows is missed, and the next reading can be in the wrong mode.**
- Input: serve with the default options and this helper, whose meter's mode is the file `knob`.

      while read -r c x; do case $c in
        SYNC) echo "SYNC $x";; MODE) echo $x > knob; echo OK;; RANGE) echo OK;;
        READ) sleep 0.5; echo "READING $(cat knob)";; esac; done

  Scripts a and b each send `MODE ohms`, and a sends `READ`. After 0.2 s, suspend the broker (SIGTSTP, as Ctrl-Z does), and have b send `READ`. Three seconds later, run `echo acv > knob`. Two seconds after that, resume the broker.
- Right answer: b gets `READING ohms`. The helper gave its last reading 4.7 s earlier and was idle since, so b's settings have to be confirmed again (rules 2 and 7 in NOTES.md). They are if the broker is suspended just after a's reading instead.
- What happened: b got `READING acv`, logged with `"mode":"ohms"`, and there was no warning.

**3. Some control characters in a helper's reading are passed on (minor).**
- Input: the helper answers `READ` with `READING 1`, then DEL (U+007F) or NEXT LINE (U+0085), then `2`.
- Right answer: `ERROR the meter's answer made no sense`, as for U+0001. NOTES.md says that a line with a control character inside it makes no sense.
- What happened: the line was logged and given to the script as a good reading.

### Known gaps, for the owner to decide
I saw each of these happen. README.md or NOTES.md allows all but the last.
- **Even a first urgent request can wait for the whole queue.** Five routine sequences in ohms were overtaken three times, only to save a switch. An urgent sequence that came next waited for all five. This bears on the open question in NOTES.md.
- **A knob that's turned while the meter is busy stays wrong for as long as it's kept busy.** With a reading every half second, the tenth after the turn was still taken in acv and logged as ohms.
- **Two scripts that open the same pipes share one set of settings.** The one that chose ohms got a reading in aca.
- **A helper that repeats a reading after answering a later command can answer another script.** Script b, in ohms, got a's dcv reading, which was logged as ohms.
- **A request isn't in the queue while the broker waits for a locked log,** even under a reader's shared lock. One sent then with `WAIT 1s` got its turn 5 s later. An urgent `connect` that started then went after an ordinary `READ` sent half a second later.
- **Scripts can use up the broker's open files, and then nobody gets a reading.** With a hard limit of 40, it took 13 scripts.
- **The broker stalls if its standard error is a pipe that nobody reads.** With a helper that repeats each reading, it stopped answering after 1,112.
