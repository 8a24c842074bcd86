// Gives the converter's helpers one second to finish after it exits, as a `tee` needs to.
part of converter

const grace = 1s

// The second is counted in ticks, so that a pause of this program costs one at most.
const tick = 2ms

// Kills the helpers that outstay the converter, and then waits to be canceled.
fn Converter.kill_late_helpers(self) {
  :closed = Net.wait_for_close(@input) else return
  Backlog.note_exit()
  @wait_out_grace()
  _ = Exec.signal(@child, :kill, group: true)
  _ = tasks.sleep(forever)
}

// The pipes are read ahead meanwhile, so that helpers needn't wait for us. A tick in which one may
// have waited all the same doesn't count.
fn Converter.wait_out_grace(self) {
  var left = grace
  while left > 0s {
    times_full = Backlog.times_full()
    :woke = tasks.sleep(tick) else return
    pipes.read_ahead(@stitches)
    if @warnings is some(pipe) { pipes.read_ahead(pipe) }
    if Backlog.times_full() == times_full { left -= tick }
  }
}
