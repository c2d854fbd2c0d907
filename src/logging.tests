// A reading is in the log before its script sees it, through the whole broker.
import io
import sim
import tasks
import server/scenarios { main_host, power_loss, start_command }
import ./workshop { Rig, RigState, Script, logged, readings_logged, scripts_logged, with_broker }

with Rig = RigState.new()

test "a script doesn't see its reading while another program has locked the log" with scenarios {
  with_broker("", _ => {
    var ecg = Script.connect("ecg")
    log = io.open_to_write("readings")
    log.lock()
    ecg.say("READ")
    expect ecg.hear(4s) == "nothing"
    log.unlock()
    expect ecg.hear() == "READING 4.998 dcv auto #1" and io.read("readings").contains("#1")

    // The broker doesn't wait for good.
    log.lock()
    expect ecg.ask("READ") == "ERROR the reading couldn't be logged"
    expect not io.read("readings").contains("#2")
  })
}

test "a reading that has been taken is logged, though a signal is stopping the broker"
    with scenarios {
  with_broker("", broker => {
    var ecg = Script.connect("ecg")
    log = io.open_to_write("readings")
    log.lock()
    ecg.say("READ")
    _ = tasks.sleep(1s)
    broker.signal(:term)
    _ = tasks.sleep(1s)
    log.unlock()
    expect ecg.hear() == "READING 4.998 dcv auto #1" and io.read("readings").contains("#1")
    expect broker.wait_for_exit(5s) == 143
  })
}

test "whatever kills the broker or fails its disk, each reading that was seen is in the log"
    with scenarios {
  with_broker("", _ => {
    var ecg = Script.connect("ecg")
    answers = simulate(() => List.filled_by(3, _ => ecg.ask("READ") catch _ { "nothing" }))
    power_loss()
    for answer in answers {
      if answer.strip_prefix("READING ") is some(value) {
        expect io.read("readings").contains(`"reading":"` + value + `","in_sequence":false}` + "\n")
      }
    }

    if not Sim.has_faults() { expect answers.all(each => each.starts_with("READING ")) }
  })
}

test "a broker that's stopped repairs the log first, so the next one's readings are safe"
    with scenarios {
  with_broker("", broker => {
    var ecg = Script.connect("ecg")
    main_host().edit_disk(disk => { disk.failing_syncs = 1 })
    Disk.truncate_and_reopen.answer_next(:failed(:other))
    Disk.resize.answer_next(:failed(:other))
    expect ecg.ask("READ") == "ERROR the reading couldn't be logged" and logged().size == 1
    broker.signal(:term)
    expect broker.wait_for_exit(5s) == 143

    _next = start_command("serve --pipes bench --log readings --helper meter")
    var defib = Script.connect("defib")
    expect defib.ask("READ") == "READING 4.998 dcv auto #1"
    power_loss()
    expect scripts_logged() == "defib" and readings_logged() == ["4.998 dcv auto #1"]
  })
}
