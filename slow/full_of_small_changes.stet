// Fills the built server's memory with small changes, and checks that it still replies.
import tasks
import /test/broker { Client, fill_memory, publish_all, sign_in, try_to_publish, with_server }

fn main() {
  with_server(data: "full", memory: "100M", () => {
    publish_all(["FAIL t 9000000"])
    _ = fill_memory(number => "CHANGE {number} s{number % 30} x")
    for line in ["PASS t 5", "FAIL u 9000000"] { _ = try_to_publish(line) }

    var reader = Client()
    status = reader.reply_to("STATUS t")
    if not status.starts_with("OK failing") { panic("STATUS t got {status}") }
  })
}
