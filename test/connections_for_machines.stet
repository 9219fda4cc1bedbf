// Lets a dashboard leak subscribers into the built server, which has 1,024 open files, and checks
// that build machines still get in.
import exec
import tasks
import ./broker { Client, fill_with_subscribers, sign_in, with_server }

const max_files = 1_024

// The server may take a moment to see that a subscriber has left.
fn check_a_place_comes_free() {
  for _ in 0..100 {
    var newcomer = Client()
    reply = newcomer.reply_to("SUBSCRIBE web 1")
    if reply == "OK 1" { return }
    if reply != "ERR busy" { panic("a new subscriber got {reply}") }
    _ = tasks.sleep(50ms)
  }

  panic("the subscriber's place was never freed")
}

fn main() {
  files = exec.ResourceLimit { resource: :files, soft: max_files, hard: max_files }
  with_server(limits: [files], () => {
    var subscribers = fill_with_subscribers(max_files)
    var machines = List.filled_by(20, _ => sign_in())
    for line in ["CHANGE 2 web ui", "PASS t 1", "FAIL t 2"] { machines[0].expect_reply(line, "OK") }

    for edit subscriber in subscribers { subscriber.expect_line("NEWS web 1 SUSPECT t changes=2") }

    var latecomer = Client()
    latecomer.expect_reply("STATUS t", "ERR busy")
    _ = subscribers.pop()
    check_a_place_comes_free()
  })
}
