// Takes a backup of the built server and restores it, as README.md says to.
import exec
import net
import settings
import ./broker { Client, sign_in, start_server }

fn run_shell(line: Literal) {
  _ = exec.run(exec.any_program("sh", ["-c", line])).output_if_ok() else panic("{line} failed")
}

// Starts the server, takes the steps as a build machine, and stops it.
fn while_running<E>(port: net.Port, steps: fn(edit Client) fails E) {
  server = start_server(port)
  var machine = sign_in(port)
  steps(edit machine)
  if exec.stop(server, :term, 10s) is not :exited(0) { panic("the server didn't stop cleanly") }
}

fn main() {
  port = settings.port("PORT") else panic("PORT isn't set")
  while_running(port, machine => {
    for line in ["CHANGE 1 a x", "FAIL t 1"] { machine.expect_reply(line, "OK") }
  })

  run_shell("cp -a data backup")
  while_running(port, machine => machine.expect_reply("FAIL u 1", "OK"))
  run_shell("mv data data.replaced && cp -a backup data")

  while_running(port, machine => {
    machine.expect_reply("PASS t 1", "OK")
    var subscriber = Client(port)
    subscriber.expect_reply("SUBSCRIBE a", "OK 2")
    subscriber.expect_line("NEWS a 1 SUSPECT t changes=1")
    subscriber.expect_line("NEWS a 2 CLEARED t")
    subscriber.expect_reply("STATUS u", "OK untested")
    machine.expect_reply("FAIL u 1", "OK")
    subscriber.expect_line("NEWS a 3 SUSPECT u changes=1")
  })
}
