// A hospital switchboard that connects callers to whoever holds a role. README.md has the protocol.
import cli
import net { Reload }
import system
import tasks
import server/listener
import server/saved_state
import ./background
import ./exchange { Live }
import ./lost_cover { Reported }
import ./reach
import ./rota { database }
import ./sign_ins { SignIns }
import ./staff { Roster }
import ./talk
import ./timer

// The rota is only ever changed by `talk.save`.
claim never uses saved_state.Store except [
  talk.save,
  saved_state.Database.state,
  saved_state.Database.open_in,
  saved_state.Database.attend,  // the store's own upkeep
]

type RingTime = Duration where 1s <= it <= 10m
type WaitTime = Duration where 1s <= it <= 1h

data Options {
  listen: net.Address,  // where staff dial in
  staff: cli.File,  // a line for each person: name, level (1 for a coordinator, or 0) and token
  ring: RingTime = 20s,  // how long each person is rung before the call climbs
  wait: WaitTime = 10m,  // how long after it's placed a routine call may still wait
  data: cli.File?,  // the folder that holds the rota (data by default)
}

Options is cli.Cli { staff as "--staff" }

fn run_listener(options: Options, staff_file: Path) {
  has_listened = listener.serve(
    options.listen.host,
    options.listen.port,
    talk.options,
    port => Console.line("listening on {options.listen.line_with_port(port)}"),
    connection => talk.handle_connection(edit connection),
    talk.send_goodbye,
    background: () => {
      _ = tasks.all(timer.run, reach.watch, () => staff.follow(staff_file, after_reload))
    },
  )
  if not has_listened { tasks.quit(1) }
}

fn after_reload() {
  _ = background.attempt(
    "a phone whose token was withdrawn couldn't be dropped",
    sign_ins.drop_revoked,
  )
  lost_cover.check_everyone()
}

// The exit code is 2 for a bad option, 3 if the data is in use, 4 if it's damaged, and 1 for any
// other failure.
fn main() {
  // SIGHUP ends the process until the first call of `Reload.wait`.
  claim before staff.load(_) { Reload.wait called }

  _ = Reload.wait(-1)          // This returns at once.
  system.private_file_modes()  // so that this machine's other users can't read what it saves
  options = cli.read<Options>("switchboard")
  data: Path = options.data?.path() else "data"
  staff_file = options.staff.path()
  with Live = exchange.new(options.ring, options.wait),
      Roster = staff.Latest(staff.load(staff_file)),
      SignIns = sign_ins.Register(),
      Reported = lost_cover.Reports(),
      saved_state.Store = database.open_in(data, saved_state.Options {}) {
    lost_cover.check_everyone()  // so that the first reload doesn't report what was lost before
    database.upkeep().run(() => run_listener(options, staff_file))
  }
}
