import io
import tasks
import server/scenarios { HostProcess, start_command }
import ./workshop { Rig, RigState, Script, with_broker }

with Rig = RigState.new()

type Chore = empty_folder | remove_folder | move_folder | replace_folder | start_broker

test "whatever is done to the folder, just one broker has it, and any other exits with 1"
    with scenarios {
  chores: List<Chore> = [each(Chore.all), each(Chore.all), :start_broker]
  with_broker("", first => {
    var brokers: List<HostProcess> = [first], owner: Int? = 0
    for at, chore in chores {
      exists = io.exists("bench")
      match chore {
        :empty_folder => if exists {
          for name in io.list_names("bench") { io.remove("bench/{name}") }
        }
        :remove_folder => io.remove_tree("bench")
        :move_folder => if exists { io.rename("bench", "old{at}") }
        :replace_folder => {
          if exists { io.rename("bench", "old{at}") }
          io.make_private_folders("bench")
        }
        :start_broker => {
          owner = owner else brokers.size
          brokers.push(start_command("serve --pipes bench --log readings --helper meter"))
        }
      }

      if chore is :remove_folder | :move_folder | :replace_folder { owner = none }
      _ = tasks.sleep(2s)
      for position, broker in brokers {
        expect broker.exit_code() == if position == owner { none } else { 1 }
      }
    }

    var ecg = Script.connect("ecg")
    expect ecg.ask("READ") == "READING 4.998 dcv auto #1"
  })
}
