// Takes a backup of the built server and restores it, as README.md says to.
import exec
import ./broker { Client, publish_all, sign_in, with_server }

fn run_shell(line: Literal) {
  _ = exec.run(exec.any_program("sh", ["-c", line])).output_if_ok() else panic("{line} failed")
}

fn main() {
  with_server(ending: :clean, () => {
    var machine = sign_in()
    for line in ["CHANGE 1 a x", "FAIL t 1"] { machine.expect_reply(line, "OK") }
  })

  run_shell("cp -a data backup")
  with_server(ending: :clean, () => publish_all(["FAIL u 1"]))
  run_shell("mv data data.replaced && cp -a backup data")

  with_server(ending: :clean, () => {
    var machine = sign_in()
    machine.expect_reply("PASS t 1", "OK")
    var subscriber = Client()
    subscriber.expect_reply("SUBSCRIBE a", "OK 2")
    subscriber.expect_line("NEWS a 1 SUSPECT t changes=1")
    subscriber.expect_line("NEWS a 2 CLEARED t")
    subscriber.expect_reply("STATUS u", "OK untested")
    machine.expect_reply("FAIL u 1", "OK")
    subscriber.expect_line("NEWS a 3 SUSPECT u changes=1")
  })
}
