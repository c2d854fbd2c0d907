# benchmeter
benchmeter lets several test scripts share one bench meter, on Linux. It's for a workshop that tests several pieces of equipment at once, and reaches its only meter through a program called the helper.

benchmeter runs as a broker between the scripts and the helper, so that each script can talk as if it had the meter to itself. The broker remembers each script's mode and range, and restores them before each of its readings. It groups requests that need the same settings, since switching is slow, and it logs every reading.

## Try it
Run these commands in one shell, from the project's folder. They build the program, and start the broker in a new folder with the simulated meter as its helper.

    stet build
    cp tmp/main tmp/benchmeter && PATH=$PWD/tmp:$PATH && cd "$(mktemp -d)"
    mkdir -m 700 bench
    benchmeter serve --pipes bench --log readings.jsonl --helper benchmeter -- simulate &

A script runs `connect` in place of the helper. This one is named ecg, and measures alternating current on the 2 mA range.

    printf 'MODE aca\nRANGE 2\nREAD\n' | benchmeter connect --pipes bench ecg

It gets one answer for each line:

```text
OK
OK
READING 0.087 aca 2 #1
```

A script can also make two named pipes in the broker's folder. This one takes two readings in a sequence, which no other script can come between.

    mkfifo bench/defib.in bench/defib.out && exec 3> bench/defib.in 4< bench/defib.out
    for line in "MODE ohms" BEGIN READ READ END; do echo "$line" >&3; read -r answer <&4; echo "$answer"; done
    exec 3>&- 4<&-

Now look at the log, and stop the broker.

    cat readings.jsonl
    kill $!

The log has a line like this for each of the three readings:

```json
{"time":"2027-01-07T16:40:00.123456Z","script":"defib","connection":2,"mode":"ohms","range":"auto","reading":"0.142 ohms auto #2","in_sequence":true}
```

## Running the broker
`benchmeter serve` needs a folder for the scripts' pipes, a file for the log and the helper's program, whose own arguments go after `--`. It exits with 1 if it can't start, and with 2 for a wrong option.

| Option of `serve` | Default | What it sets |
|-|-|-|
| `--max-overtakes` | 3 | How many later requests, urgent or not, may go before a waiting one. With 0, it's first come, first served |
| `--timeout` | 5s | How long the helper has for each answer |
| `--max-idle` | 10m | How long a script may be silent in a sequence, before that's called off |
| `--linger` | 20ms | How long after a reading to wait for a request that would save a switch |
| `--trust` | 1s | How long after a reading to rely on the meter's settings. With 0s, both are sent before every `READ` |

Within `--max-overtakes`, the oldest urgent request gets the next turn. If none is urgent, one that needs no switch from the settings last confirmed goes first, and then one that needs only a new range. The oldest wins a tie.

The broker reports on standard error, and passes on there what the helper writes to its own. It never waits for those reports to be read, and leaves out any that can't be written at once. It reports at most ten dropped readings singly in a second, and gives the number of the others in at most one line a second.

## Writing a script
Each line gets one answer, in order. Any answer may be `ERROR` and a reason.

| Line | Answer | Meaning |
|-|-|-|
| `MODE dcv`, `acv`, `dca`, `aca` or `ohms` | `OK` | Sets the mode, and puts the range back to auto. A script starts in dcv |
| `RANGE auto`, `0.2`, `2`, `20`, `200` or `2000` | `OK` | Sets the range, in volts, milliamps or ohms |
| `READ` | `READING` and the helper's text | Takes a reading |
| `SYNC 7`, with any integer | `SYNC` and the integer, as it was written | Marks the end of all earlier answers |
| `BEGIN` | `OK`, when the script has the meter | Starts a sequence that no other script can break |
| `END` | `OK`, if the sequence was unbroken | Ends it |
| `WAIT 30s`, with a length of time as in the options, or `WAIT forever` | `OK` | Limits how long each later `READ` or `BEGIN` stays in the queue. A script starts with forever |
| `URGENT on` or `URGENT off` | `OK` | Says whether each later `READ` or `BEGIN` is urgent. A script starts with off |

A request that has been in the queue for its limit leaves it, and gets `ERROR the meter is busy`. If the meter is free just then, lingering ends and the next turn is first chosen as usual, so `WAIT 0s` means now or not at all. A limit gives no priority, and doesn't apply once the turn has come. A `BEGIN` that runs out counts as a sequence that was called off.

After a sequence is called off, its script's `READ`s and `BEGIN`s get an error until it sends `END`, which gets one too.

A script that makes its own pipes has to open NAME.in and then NAME.out, before it writes. The broker then removes their names. If `mkfifo` fails, the script must stop or take another name. One that opens a pipe in a way that doesn't wait, such as `<>` or `O_NONBLOCK`, has to wait for the names to go before it writes.

A waiting script that has closed both its pipes, as a killed one has, leaves the queue within a second unless the broker is held up, and no reading is taken for it. One that's killed after its turn has come is still read for, just as a freed script's `READ` ends as usual. That reading is logged, and with a slow helper it may be taken seconds after the script has gone. A script that has closed only NAME.in still gets its answers.

The same goes for a script's pipes to and from `connect`, which exits with 1 if both are closed before the last answer.

## Letting an urgent test go first
A script that's in a hurry sends `URGENT on`. That holds for its later `READ`s and `BEGIN`s, until it sends `URGENT off`.

    printf 'URGENT on\nMODE ohms\nBEGIN\nREAD\nREAD\nEND\n' | benchmeter connect --pipes bench pump

An urgent script can count on this:
- When the meter comes free, the oldest urgent request goes next, whatever switching that takes, unless `--max-overtakes` forbids it.
- No request that joins the queue later goes before it.
- The broker doesn't linger while it waits.

It can't count on a time. It still waits for the reading or the whole sequence that's under way, and for older urgent requests. `WAIT` limits it as it does any other, and `free` can call off a sequence that's in its way.

**`--max-overtakes` holds for urgent requests too,** so that routine tests can't be starved. An ordinary request that has been overtaken that often, for urgency or to save a switch, goes before all later ones. So with the default of 3, a script's fourth urgent `READ` in a row waits for all that were waiting before its first, and with 0, urgency gains nothing. A sequence counts as one request, so put an urgent test's readings between `BEGIN` and `END`.

## Seeing who has the meter, and freeing it
`benchmeter status --pipes bench` prints a line for each connected script, all as of one moment. The one with the meter comes first, then those waiting, oldest first, then the rest by number.

    1 sequence 3 ohms 2 defib
    4 waiting 2 aca auto ecg-4711
    2 idle - dcv auto pump

A line has the script's connection number, its state, whole seconds, its own mode and range, and its name, with `?` for a control character.

| State | Meaning | Seconds since |
|-|-|-|
| `sequence`, `reading` | It has the meter, for a sequence or for one `READ` | Its turn came |
| `waiting`, `urgent` | Its request is in the queue, as an ordinary one or an urgent one | That joined the queue |
| `called-off` | Its sequence was called off, and it has yet to send `END` | `-` |
| `idle` | None of those | `-` |

`benchmeter free --pipes bench 1` calls off that script's sequence, as `--max-idle` does, and the broker reports it on standard error. A `READ` that's under way ends as usual, and `free` doesn't wait for it. If the script has no sequence under way, or there's no such script, `free` says so and exits with 1.

Whoever may connect a script may use both commands. They take no turn, and work while the helper is stuck. They exit with 1 if no broker answers within 10 seconds, and with 2 for wrong arguments.

## Writing a helper
A helper for a real meter answers `MODE`, `RANGE`, `READ` and `SYNC` on its standard input and output. After a timeout or a nonsensical answer, the broker sends it `SYNC` with a new number, ignores all until that comes back, and sets the mode and range again. If it doesn't come back, the helper is stopped and started anew.

The helper may print a reading more than once. The broker drops each repeat, and reports it on standard error. To tell a repeat from a new reading with the same text, it always has the helper answer something between a reading and the next `READ`, which is a `SYNC` if no setting is due.

[Limits](#limits) says what the broker assumes of a helper. `benchmeter simulate --help` shows how to make the simulated meter slow or late.

## When someone touches the meter
The broker can't see the meter's knob, or that it was switched off and on. So if `--trust` or longer has passed since the last reading when a `READ`'s turn comes, the helper has to confirm the script's mode and range again, even in a sequence.

The meter also rests while the broker is suspended, or the computer is asleep. If the broker can't tell when an answer came, it counts the rest from the earliest moment that it could have. If it's suspended between a `READ`'s own settings, both are sent again. [Limits](#limits) says which changes and suspensions it can miss.

## When the folder is lost or the disk fails
Only one broker may use a folder. If its folder is removed, moved or replaced, the broker logs and hands on no later reading, sends its helper nothing more, and exits with 1.

A reading that can't be logged is withheld, and its script gets an error. What the failed write left in the log could make a power cut lose the lines after it, so the broker cuts that off, and withholds all readings until it has. It tries at once, at each later reading, and when it stops. That needs no copy of the log. If another program has put its own lines in the log meanwhile, nothing is cut. The broker then adds a blank line of 4 KB to get past the damage, so the withheld reading's line may stay.

## Limits
Everything else on this page, and in NOTES.md, holds within these limits.

### The meter
- **A change that's made to the meter while it's kept busy goes unnoticed.** That's between readings that are closer together than `--trust`, and while a `READ`'s own settings and reading are under way.
- Between a `READ`'s own settings, a suspension of the broker only counts as a rest if it lasts for `--trust` and for at least 250 ms. There's always some pause between two commands, so with `--trust 0s` no `READ` would otherwise be sent. The broker can also miss a suspension that begins in the instant between choosing a command and writing it.
- When a broker loses its folder, a command that's already under way can still reach the meter, and change it under a new broker. **So stop the old broker before you start afresh.** If the folder is moved away and back while the broker is suspended or held up, it may accept one more reading before it exits.

### The helper
- The broker assumes that the helper answers its commands in order, that its `OK` is true, and that it takes a new reading for each `READ`. It has to pass each `MODE` and `RANGE` on to the meter, even if it believes that the meter has that setting already.
- The helper may print no answer twice but a reading, and that only before it answers any later command. A repeat that came after that could pass for the next reading.
- Only control characters below U+0020, such as a tab, spoil a helper's line when they're inside it. DEL and U+0085 are passed on.
- A helper's error is passed on unchanged, even if it reads like the broker's own `ERROR the meter is busy`.

### Scripts
- A script counts as present for as long as any process has its pipes, such as a child of it. **So to stop a script, stop its children too.**
- A killed script that talks to `connect` through sockets, in place of pipes, is still read for. If its output is a socket or a terminal, `connect` can't tell that the script has gone until the next answer.
- Two scripts that open the same pipes get each other's answers.
- A byte order mark makes a script's first line an unknown command.
- The broker sets no limit on the number of scripts, but each takes two open files. If they use up the system's hard limit, readings can't be logged, and are withheld until some leave.

### The log
- A slow disk holds up the whole broker, with no limit. Another program's lock on the log holds it up for up to 5 seconds, after which the reading is withheld, and stopping a helper does for up to a second. `status`, `free`, `ERROR the meter is busy` and a killed script's leaving all wait meanwhile.
- Moving the log to another file system while the broker runs can lose readings, unless it's done under `flock`, as in `flock readings.jsonl mv readings.jsonl /mnt/archive/`. A move within one file system is safe, and a new log is then begun.
- After a write to an append-only log is cut short, readings are withheld until the broker is restarted.
- Only the broker that saw a write fail knows of the damage. If it's killed before it has repaired the log, or it stops or fails to start while the disk is still failing, a power cut can lose the first 4 KB that the next broker adds. The same goes for what another program adds before the repair. **So if a broker ends after a disk error, move its log away before you start the next.**

## What's proved
`stet prove` proves these rules for every input. Where one is about a script's line, it covers how the broker decides on that line. Where one is about a length of time, that's counted from the moment that the broker has noted.

- **A late or repeated reading never answers another question.** A reading that the broker accepts answers the request's own `READ`, and the meter really had the mode and range that the script chose. One that comes while it's awaited is accepted. This holds however late the helper is, and whatever commands it loses or refuses. A repeat changes nothing in the broker, so it causes no error. This assumes a helper as described above, and that nothing else changes the meter's settings while it's kept busy (src/meter_proof.stet).
- **Whatever is done to the settings during a rest of `--trust` is undone before the next reading,** in a sequence or not. So is what's done during a pause between a `READ`'s own commands, if that lasts for `--trust` and for at least 250 ms. Only a reading that the broker accepts ends a rest (src/meter_proof.stet, src/server.stet, src/server/readings.stet).
- **A helper that has ended isn't relied on.** Any new helper is sent `SYNC` first, and both settings before a `READ`. It's sent only the commands that the broker chose, and none twice (src/server.stet, src/server/readings.stet).
- **Each request carries its own script's settings,** which no other script can change. That goes for an urgent request and the one after it, as for any other (src/broker.stet).
- **Only a script's own `URGENT` changes whether its requests are urgent, and only its own `WAIT` changes its limit on waiting.** A script starts with urgency off and no limit. Each of those lines gets `OK` without a turn, changes nothing else that the script has chosen, and gives the meter nothing to do (src/broker.stet, src/protocol.stet).
- **A reading goes only to the connection of the script that asked,** and no script is given a reading but one that the broker accepted (src/server.stet, src/server/).
- **A reading is logged before it's handed on,** as one line of JSON that's added to the broker's log file. That line has the reading, the script and the request's settings. Logging only withholds a reading if its line can't be added. Once a write has failed, for any reason but another program's lock, it adds no line until a repair has succeeded (src/logbook.stet, src/server/readings.stet).
- **A broker that has lost its folder logs and hands on no later reading.** It looks for the folder after each reading has come, and before each command to the helper, and only goes on if it's in place, or if too many files are open to look. A folder that's moved away and back between two looks passes (src/lobby.stet, src/server/readings.stet).
- **No request in the queue is overtaken more often than `--max-overtakes` allows,** even by urgent ones. One that leaves the queue without its turn overtakes nobody, and the others keep their places and their counts. With nothing urgent in the queue, a request that needs no switch goes first, if the limit lets it. A whole sequence counts as one request, and the count starts when the broker reads the request (src/turns.stet, src/broker.stet).
- **The oldest urgent request goes first, if `--max-overtakes` lets it,** and no request that joins the queue later goes before it. The only ordinary requests that go before it are older ones that may not be overtaken again, but there can be any number of those. The broker doesn't choose to linger while an urgent request waits (src/turns.stet, src/server/queue.stet).
- **During a sequence, the helper is only sent that script's commands.** A sequence lasts until its script sends `END` or leaves, or it's called off. `END` only gets `OK` if the script still has the meter. Once it's called off, `READ`, `BEGIN` and that `END` get only errors (src/broker.stet).
- **A request that the broker turns away because the meter is busy never reaches the meter.** By then it's neither in the queue nor at the meter. No request is turned away before its script's limit on waiting has passed (src/broker.stet, src/server/queue.stet).
- **A script whose sequence was freed, or whose `BEGIN` ran out, begins no reading until it has sent `END`,** which gets an error. It can only finish the reading that it had begun. If `free` succeeds, that script's sequence is called off, and no other. If it's refused, nothing changes (src/broker.stet, src/orders.stet).
- **Answering `status` changes nothing** in the queue, the meter, the scripts' connections or the times that limits are counted from (src/orders.stet).
- **Other talk can't put off `--timeout` or `--max-idle`.** Only a new command to the helper restarts its timeout, and no line from another script restarts a sequence's idle time. When the broker checks either limit and it has run out, the broker acts on it (src/server.stet, src/server/).

## What's only tested
`stet test --scripts` checks the following, and no proof covers them.

- **Lines are read and answered.** The broker acts on just the lines that a script sent, from its own pipe, and sends back the answer that it decided on, even one that didn't fit in the pipe at first. Each of the helper's lines is heard once and in order. Lines are split, parsed and worded as this page says.
- **Time is kept.** `--trust`, `--timeout`, `--max-idle` and `WAIT` are each counted from the right moment, even if the broker is suspended, and it wakes in time to check them. A request does leave the queue when its `WAIT` runs out. Lingering ends on time, or early if a `WAIT` runs out, and an urgent request's turn begins at once when the meter is free.
- **Requests are read in the order that they came.** A change of range goes before a change of mode, the oldest ordinary request wins a tie, and a busy meter is sent no needless setting.
- **Scripts can come and go.** The broker pairs NAME.in with NAME.out, tells that a script has left, and takes it out of the queue in time.
- **A folder has only one broker,** which exits with 1 if it loses the folder.
- **The log lasts.** A line's time is right, and the line outlasts a crash or a power cut, even after disk errors. A repair makes the log safe, and removes no other line. A log that isn't append-only recovers once the disk works.
- **`status` and `free` reach the broker.** `status` prints the right lines, and connecting for it moves no time limit. `free` succeeds just when the script has a sequence under way.
- **Nothing waits for the broker's reports to be read,** and reports of dropped readings are limited. The compiler does check that the broker never uses the system's log, which would wait.
- **The command works as described.** That covers the options, `connect`, signals and stopping the helper.

Many tests in src/ use src/workshop.tests to run the whole broker in simulated time. They give it a helper that's late, repeats itself, babbles, freezes or dies, a meter whose knob is turned, suspensions, and a disk that fails. The scripts in test/ use real pipes and processes, and one runs a hundred scripts at once.

## What's checked at run time
That a script's line is only taken when it has no request open, that only a waiting request is taken out of the queue, and that a script is only answered when it's owed an answer, are checked on every call. If one failed, the broker would stop.
