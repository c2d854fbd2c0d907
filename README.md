# benchmeter
Lets several test scripts share one bench meter, on Linux. Each script talks as if it had the meter to itself. The broker remembers its mode and range, restores them before each of its readings, groups requests that need the same settings, and logs every reading.

## Try it
Build it with `stet build`, which writes tmp/main. Then start the broker, here with the simulated meter as its helper:

    cp tmp/main tmp/benchmeter && PATH=$PWD/tmp:$PATH && cd "$(mktemp -d)"
    benchmeter serve --pipes bench --log readings.jsonl --helper benchmeter -- simulate &

Once it says that it's ready, a script can run `connect` wherever it would have run the helper:

    printf 'MODE aca\nRANGE 2\nREAD\n' | benchmeter connect --pipes bench ecg

Or it can make two named pipes in the broker's folder. It has to open NAME.in and then NAME.out, before it writes. The broker then removes their names.

    mkfifo bench/defib.in bench/defib.out && exec 3> bench/defib.in 4< bench/defib.out
    for line in "MODE ohms" BEGIN READ READ END; do echo "$line" >&3; read -r answer <&4; echo "$answer"; done
    exec 3>&- 4<&-

readings.jsonl now has a line for each reading, such as:

    {"time":"2027-01-07T16:40:00.123456Z","script":"defib","connection":2,"mode":"ohms","range":"auto","reading":"0.142 ohms auto #2","in_sequence":true}

Stop the broker with `kill $!`. It exits with 1 if it can't start, and with 2 for a wrong option.

| Option of `serve` | Default | What it sets |
|-|-|-|
| `--max-overtakes` | 3 | How many later requests may go before a waiting one. With 0, it's first come, first served |
| `--timeout` | 5s | How long the helper has for each answer |
| `--max-idle` | 10m | How long a script may be silent in a sequence, before that's called off |
| `--linger` | 20ms | How long after a reading to wait for a request that would save a switch |

`benchmeter simulate --help` shows how to make the simulated meter slow or late.

## The protocol
Each line gets one answer, in order. Any answer may be `ERROR` and a reason.

| Line | Answer | Meaning |
|-|-|-|
| `MODE dcv`, `acv`, `dca`, `aca` or `ohms` | `OK` | Sets the mode, and puts the range back to auto. A script starts in dcv |
| `RANGE auto`, `0.2`, `2`, `20`, `200` or `2000` | `OK` | Sets the range, in volts, milliamps or ohms |
| `READ` | `READING` and the helper's text | Takes a reading |
| `SYNC 7`, with any integer | The same line | Marks the end of all earlier answers |
| `BEGIN` | `OK`, when the script has the meter | Starts a sequence that no other script can break |
| `END` | `OK`, if the sequence was unbroken | Ends it |

A helper for a real meter speaks the first four on its standard input and output. After a timeout or a nonsensical answer, the broker sends it `SYNC` with a new number, ignores all until that comes back, and sets the mode and range again. If it doesn't come back, the helper is stopped and started anew.

## What's proved
- **A late reading never answers another question.** A reading that's accepted answers the request's own `READ`, and the meter really had that request's mode and range. This holds however late the helper is, and whatever commands it loses or refuses, provided that it answers in order and at most once for each (src/meter_proof.stet).
- **Each request carries its own script's settings,** which no other script can change, and its reading is addressed to that script (src/broker.stet).
- **No request in the queue is overtaken more often than the limit allows,** and none is dropped from it. A whole sequence counts as one request (src/turns.stet).
- **During a sequence, the helper is only sent that script's commands.** A sequence lasts until its script sends `END` or leaves, or it's called off (src/broker.stet).
- **A reading only becomes an answer after its entry was added to the log,** with the request's settings (src/logbook.stet).

## What's only tested
- All that joins those rules to the system: reading lines, writing each answer to the right pipe, starting and stopping the helper, the time limits, signals and `connect`. The scripts in test/ use real pipes and processes, and one runs a hundred scripts at once.
- That like requests are grouped, that a sequence which was called off gets only errors, and that a log line is worded rightly and outlasts a power cut.

That a script has just one request open is checked on every call.
