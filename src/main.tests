// Runs the real main on a simulated machine, for the tests in scenes/.
import exec { Script }
import io
import net
import tasks
import server/scenarios
import ./scenes/support/designs { steady_steps }

with scenarios

// The simulated machine says at once that a child has closed its input, which we'd take for the
// converter's exit. Its converters leave no helpers, so here that wait needn't end.
type OpenInputs {}

OpenInputs is Net {
  fn wait_for_close(self, _conn: net.Conn) -> Net.wait_for_close {
    _ = tasks.sleep(forever)
    :canceled
  }

  forward listen,
    listen_as,
    accept,
    connect,
    connect_public,
    read,
    read_some,
    peek,
    write,
    write_pieces,
    write_counted,
    write_some,
    wait_for_any,
    bytes_written,
    unacked_bytes,
    peer_key,
    cancel_on_close,
    cancel_holder,
    shutdown,
    close,
    reset_on_close,
    is_open,
    keep_open,
    attach_to_task
}

fn simulated_main() -> u8 {
  with Net = OpenInputs {} { main() }
}

// Unless a test says otherwise, each design takes 30 s, and its colors change at 10 s and 20 s.
pub fn with_designs(scene: fn()) {
  scenarios.run(
    simulated_main,
    autostart: false,
    files: [("rose", ""), ("fern", "")],
    other_programs: _ => main(),
    () => {
      Exec.register("convert", Script { steps: steady_steps(), ignores_signals: true })
      scene()
    },
  )
}

// Reads its design 10 s after it starts, and prints it unchanged 10 s later.
fn slow_cat() -> u8 {
  [design] = Env.args() else return 2
  _ = tasks.sleep(10s)
  contents = io.read("{design}") catch _ { return 1 }
  _ = tasks.sleep(10s)
  io.write_stdout(contents) catch _ { return 1 }
  0
}

// For scenes whose converter has to really read its design. There are no designs at first.
pub fn with_cat(scene: fn()) {
  scenarios.run(
    simulated_main,
    autostart: false,
    other_programs: name => if name == "convert" { slow_cat() } else { main() },
    scene: scene,
  )
}
