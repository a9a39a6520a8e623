// A print server that counts pages per queue. Every third credit message is lost, and the color
// printer is jammed for a while, which stalls its queue but not the other one.
import credit { Receiver, Sender }

data Queue { name: Text, jobs: List<Int>, jammed_until: Duration = 0s }

// Sends jobs until the queue is empty or is out of credit.
fn send_jobs(edit queue: Queue, edit client: Sender<Text>, now: MonotonicTime) -> List<Int> {
  var sent = List<Int>()
  while queue.jobs.first() is some(pages) {
    client.send(queue.name, pages) catch :no_credit(_) {
      client.wait(queue.name, pages, now)
      break
    }

    sent.push(queue.jobs.remove(0))
  }

  sent
}

fn main() {
  var client = Sender<Text>.new(stall_after: 5s)
  var server = Receiver<Text>.new(shared_size: 16, repeat_every: 2s)
  var queues: List<Queue> = [
    Queue { name: "color", jobs: [6, 4, 5], jammed_until: 8s },
    Queue { name: "mono", jobs: [3, 3, 4, 2, 5] },
  ]

  for queue in queues { server.open(client.open(queue.name), size: 10) }

  // A real program would pass Clock.monotonic() as the time. This one skips a second at a time.
  start = MonotonicTime.distant_past()
  var elapsed = 0s, messages = 0
  while queues.any(queue => not queue.jobs.is_empty()) or server.shared.buffered > 0 {
    now = start + elapsed
    for message in server.announcements(now) {
      messages += 1
      if messages % 3 != 0 { client.accept(message) }
    }

    for edit queue in queues {
      for pages in send_jobs(edit queue, edit client, now) {
        server.receive(queue.name, pages)
        Console.print(
          "{elapsed}: {queue.name} sent {pages} pages, {server.shared.buffered} spooled"
        )
      }

      // A printer does up to four pages a second.
      if elapsed >= queue.jammed_until and server.window(queue.name) is some(window) {
        server.consume(queue.name, min(window.buffered, 4))
      }
    }

    for stall in client.stalls(now) {
      Console.print("{elapsed}: {stall.stream} stalled for {stall.waited} (window: {stall.window})")
    }

    elapsed += 1s
  }

  for queue in queues { server.close(client.close(queue.name)) }
  Console.print("{elapsed}: printed all {server.shared.received} pages")
}
