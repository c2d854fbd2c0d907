# Reviews

## 2027-01-07, of 8ae2d83
I ran the built program on real pipes, and found three bugs. All else that I tried went as documented:
- The ticket's situations, urgency with `WAIT 0s` and lingering, and 3,744 random turns against a separate model of the queue, with `--max-overtakes` 0, 1 and 3.
- Odd lines and names, lines at the length limit, huge `WAIT`s, a million lines through `connect` (2.4 s), and 2,000 waiting scripts (all served in 10 s).
- A helper that's late, hangs, floods, dies in mid-line or ignores SIGTERM. A restart after SIGTERM or SIGKILL during a switch, and a broker as the helper of another, and of itself.
- A log that's moved, cut, replaced, linked, locked or at its size limit, and a linked or cluttered folder.

I didn't try a power cut, a failed sync or a second user.

### Bugs, worst first
**1. A waiting script that's killed is still read for, if it uses `connect`.**
- Input: while script a is in a sequence, run this with bash. Once `status` shows it waiting, `kill` the script by its process id. Wait 15 seconds, and then have a send `END`.

      coproc benchmeter connect --pipes bench pump
      echo READ >&${COPROC[1]}; read -r answer <&${COPROC[0]}

- Right answer: it leaves the queue within a second, and no reading is taken. README.md says that of a killed script, and says that a script can run `connect` wherever it would have run the helper. This one's pipes to and from `connect` both closed long before its turn, and by then its leads could be on other equipment.
- What happened: 15 seconds after the kill, `status` still showed `2 waiting 15 dcv auto pump-3378`. After a's `END`, a reading was taken and logged for `pump-3378`, with no warning from the broker. A Python script that runs `connect` by `subprocess.Popen` and sends `URGENT on` likewise stays `urgent` and is read for, after SIGTERM or SIGKILL. A script with its own named pipes does leave.

**2. If the broker is suspended during a reading, the rest that follows is missed, and the next reading can be in the wrong mode.**
- Input: serve with the default options and this helper, whose meter's mode is the file `knob`.

      while read -r c x; do case $c in
        SYNC) echo "SYNC $x";; MODE) echo $x > knob; echo OK;; RANGE) echo OK;;
        READ) sleep 0.5; echo "READING $(cat knob)";; esac; done

  Scripts a and b each send `MODE ohms`, and a sends `READ`. After 0.2 s, suspend the broker (SIGTSTP, as Ctrl-Z does), and have b send `READ`. Three seconds later, run `echo acv > knob`. Two seconds after that, resume the broker.
- Right answer: b gets `READING ohms`. The helper gave its last reading 4.7 s earlier and was idle since, so b's settings have to be confirmed again (rules 2 and 7 in NOTES.md). They are if the broker is suspended just after a's reading instead.
- What happened: b got `READING acv`, logged with `"mode":"ohms"`, and there was no warning.

**3. Some control characters in a helper's reading are passed on (minor).**
- Input: the helper answers `READ` with `READING 1`, then DEL (U+007F) or NEXT LINE (U+0085), then `2`.
- Right answer: `ERROR the meter's answer made no sense`, as for U+0001. NOTES.md says that a line with a control character inside it makes no sense.
- What happened: the line was logged and given to the script as a good reading.

### Known gaps, for the owner to decide
I saw each of these happen. README.md or NOTES.md allows all but the last.
- **Even a first urgent request can wait for the whole queue.** Five routine sequences in ohms were overtaken three times, only to save a switch. An urgent sequence that came next waited for all five. This bears on the open question in NOTES.md.
- **A knob that's turned while the meter is busy stays wrong for as long as it's kept busy.** With a reading every half second, the tenth after the turn was still taken in acv and logged as ohms.
- **Two scripts that open the same pipes share one set of settings.** The one that chose ohms got a reading in aca.
- **A helper that repeats a reading after answering a later command can answer another script.** Script b, in ohms, got a's dcv reading, which was logged as ohms.
- **A request isn't in the queue while the broker waits for a locked log,** even under a reader's shared lock. One sent then with `WAIT 1s` got its turn 5 s later. An urgent `connect` that started then went after an ordinary `READ` sent half a second later.
- **Scripts can use up the broker's open files, and then nobody gets a reading.** With a hard limit of 40, it took 13 scripts.
- **The broker stalls if its standard error is a pipe that nobody reads.** With a helper that repeats each reading, it stopped answering after 1,112.

## 2027-01-07, of 604dd24
A second review of the same code, which looked where the first didn't. I found five more bugs in the built program, and didn't retry the three above. All else that I tried went as documented:
- Failed syncs, cuts, locks and opens of the log, injected with strace. A system call trace shows the log and its folder synced before the script is answered.
- A log that's renamed hundreds of times while busy, is standard output, or is in the broker's folder.
- A minute of eight scripts at once, with random sequences, `WAIT`, `URGENT`, `free`, idling and late readings. All 13,765 readings had their own script's settings and log line, and no sequence whose `END` got `OK` was broken.
- 6,000 runs of `status` and `connect`, and 2,000 restarts of the helper, with no leak. A `connect` that's idle or blocked for the default `--max-idle` of ten minutes, one on a terminal, and 1,500 random inputs to both `connect` and `simulate`.
- A stopped helper's children under `timeout` and `setsid`, `nohup`, subfolders that come and go, extreme options, and a killed script whose pipe was full.

I didn't try a power cut or a second user. A limit on file size stood in for a full disk.

### Bugs, worst first
**1. A broker goes on reading for a moment after its folder is removed, so beside a new broker it logs readings in the wrong mode.**
- Input: save this as `helper`. Its meter's mode is the file `knob`.

      #!/bin/bash
      while read -r c x; do case $c in
        SYNC) echo "SYNC $x";; MODE) sleep 0.05; echo $x > knob; echo OK;; RANGE) echo OK;;
        READ) sleep 0.02; echo "READING $(cat knob)";; esac; done

  Then start afresh in a new folder of the same name, while a script is still reading:

      serve() { benchmeter serve --pipes bench --log log --helper ./helper & }
      serve; sleep 1
      (echo MODE ohms; yes READ) | benchmeter connect --pipes bench a > seen &
      sleep 1.$RANDOM
      rm -rf bench; mkdir -m 700 bench; serve
      printf 'MODE aca\nREAD\n' | benchmeter connect --pipes bench b

- Right answer: script a gets readings in ohms until its pipes end, and none in aca (rule 2 in NOTES.md). NOTES.md says that only one broker may use a folder, and that it exits if that's removed or replaced.
- What happened: in 9 of 20 runs, a got from one to eight of `READING aca`, each logged with `"mode":"ohms"`. The old broker then exited with 1, and said only that the folder was missing. With a switch that takes 0.2 s, it was 2 of 20 runs. I didn't see it with `mv bench old` in place of `rm -rf bench`.

**2. With an append-only log, one write that's cut short stops all readings until the broker is restarted.**
- Input: take a reading, and run `chattr +a` on the log, as one might for a safety record. Readings still work. Use `prlimit` to limit the broker's file size to 40 bytes more than the log has, and send `READ`, which rightly gets an error. Lift the limit, and send `READ` again.
- Right answer: a reading, logged after the earlier ones. The ticket in a80810d says that the broker "must recover by itself once the disk works". README.md says that the log recovers, and doesn't rule out such a log.
- What happened: all 30 `READ`s in the next 30 seconds got `ERROR the reading couldn't be logged`, with `access is denied` on standard error. When it was stopped, the broker said to move the log away, which an append-only file doesn't allow. A new broker added to the same log at once.

**3. Moving the log to another file system can lose a reading that a script has seen (rare).**
- Input: serve `simulate --switch-time 0s --read-time 0s`, with a script that sends each `READ` as soon as it has the last answer. Every 50 ms, `mv` the log to a new name on another file system. Then look for each reading that the script got, in all the logs.
- Right answer: each is in one of them. NOTES.md says that the log "may be moved away at any time", and its rule 9 says that a reading that a script has seen is in the log.
- What happened: in 1,900 moves, 10 readings that the script got were in no log. About a third of the moves also cost a `READ` an error, and many of those withheld readings were in the moved log. With the default read time, 1,678 moves lost none and gave 39 errors. A `mv` within one file system lost none and gave no errors, and nor did `flock log mv log …` to another.

**4. `connect` waits for ever if its pipes are removed before a broker has taken them.**
- Input: with no broker running, run `mkdir bench; echo READ | benchmeter connect --pipes bench x`. A second later, tidy the folder with `rm bench/*`, and start a broker there.
- Right answer: it exits with 1, as NOTES.md says it does "if no broker takes it within 10 seconds".
- What happened: it printed nothing and was still running two minutes later, while `status` listed no script. It also hangs after `rm -rf bench`.

**5. A file of commands that begins with a byte order mark works with the helper, but not through `connect` (minor).**
- Input: `printf '\xef\xbb\xbfMODE ohms\nREAD\n'`, as some Windows editors save it, piped to `connect`.
- Right answer: `OK` and a reading in ohms, which is what `benchmeter simulate` gives. README.md says that a script can run `connect` wherever it would have run the helper.
- What happened: `ERROR unknown command`, and then a reading in dcv.

### Known gaps, for the owner to decide
I saw each of these happen.
- **A killed script stays connected for as long as a child of it has its pipes.** A shell script that was killed while it waited in `$(head -n1 <&4)` was still queued 5 s later, and was then read for. One that was killed during a `sleep 10` in a sequence kept the meter until the `sleep` ended. README.md takes it that a killed script has closed its pipes.
- **A slow disk holds up the whole broker, with no limit.** During a sync that took 15 s, `status` failed with `no broker has taken the pipes`, and a `READ` with `WAIT 1s` got its turn after 14.7 s. NOTES.md only gives a limit for a locked log.
- **A withheld reading that stays in the log looks like any other.** Its sync and its cut failed, and another program then added a line. README.md allows this, but nothing in the log says that the script got an error.
- **A helper's errors can pass for the broker's own.** A helper that answers `READ` with `ERROR the meter is busy` has that passed on unchanged, though rule 10 in NOTES.md says that a request that's told so never reached the meter.
