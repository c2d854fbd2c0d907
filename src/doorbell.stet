// Notes the order in which scripts write while the loop is held up, as by the log or a helper
// that's slow to stop. Their pipes can't say afterwards who was first.
import net
import tasks
import ./turns { ScriptId }

pub data Bell { script: ScriptId, pipe: net.ConnId }

// Does the work, and meanwhile adds each script to `callers` once there's something in its pipe.
pub fn listen_during<E>(bells: [Bell], edit callers: Set<ScriptId>, work: fn() fails E) {
  tasks.cancel_when_with(edit callers, work, heard => listen(bells, edit heard))
}

// Reads nothing, and goes on until it's canceled.
fn listen(bells: [Bell], edit callers: Set<ScriptId>) {
  loop {
    silent = bells.filter(bell => not callers.has(bell.script))
    :ready(rung) = Net.wait_for_any(silent.map(bell => bell.pipe), []) else return
    for at in rung { callers.add(silent[at].script) }
  }
}
