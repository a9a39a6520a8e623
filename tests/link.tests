// README.md's Link, which joins a sender and a receiver for any test that needs both.
// test/readme_examples.sh checks that README.md has just this code, but for each `pub`.
import credit { Amount, Receiver, Sender, Turn }

pub data Link {
  sender: Sender<Text>,
  receiver: Receiver<Text>,

  // The costs of each stream's unsent jobs, and of those that have arrived, oldest first.
  jobs: Map<Text, Deque<Amount>> = Map(),
  buffer: Deque<(Text, Amount)> = Deque(),
}

pub fn Link.open(edit self, stream: Text, size: Amount) {
  @receiver.open(@sender.open(stream), size)
  @jobs[stream] = Deque()
}

pub fn Link.add_job(edit self, stream: Text, cost: Amount, now: MonotonicTime) {
  @jobs[stream].push_back(cost)
  @line_up(stream, now)
}

pub fn Link.line_up(edit self, stream: Text, now: MonotonicTime) {
  // A job that costs 0 needs no credit, and would never get a turn, so it goes at once.
  while @jobs[stream].first() == 0 { @send_first_job(stream) }
  if @jobs[stream].first() is some(cost) { @sender.wait_in_line(stream, cost, now) }
}

pub fn Link.send_first_job(edit self, stream: Text) {
  cost = @jobs[stream].pop_front() else panic("the stream has no job")
  @sender.send(stream, cost)
  @receiver.receive(stream, cost)
  @buffer.push_back((stream, cost))
}

pub fn Link.serve(edit self, now: MonotonicTime) {
  // A send or a request can make more credit due, which only the next pass brings. A pass that
  // sends nothing may still make a request, so it takes two in a row to show that no more can go.
  var quiet_passes = 0
  while quiet_passes < 2 {
    quiet_passes += 1
    for message in @receiver.announcements(now) { @sender.accept(message) }
    while @sender.next_in_line() is some(turn) {
      @send_first_job(turn.stream)
      quiet_passes = 0

      // That send ended the wait, so line up again for the stream's next job.
      @line_up(turn.stream, now)
    }

    if @sender.request() is some(request) { @receiver.accept(request) }
  }
}

// Adds data that can be split anywhere, such as a log's. Each of its jobs is one turn's worth.
pub fn Link.add_bytes(
  edit self,
  stream: Text,
  amount: Amount,
  most_per_turn: Amount,
  now: MonotonicTime,
) {
  require most_per_turn > 0

  var left = amount
  if @jobs[stream].last() is some(last) and last < most_per_turn {
    extra = min(left, most_per_turn - last)
    if @add_to_last_job(stream, extra) { left -= extra }
  }

  // Whatever didn't fit, or was refused, is held over for later turns.
  while left > 0 {
    cost = min(left, most_per_turn)
    @add_job(stream, cost, now)
    left -= cost
  }
}

// Returns false if the sender refuses. It only knows of a stream's first job.
fn Link.add_to_last_job(edit self, stream: Text, amount: Amount) -> Bool {
  edit queue = @jobs[stream]
  if queue.size == 1 {
    @sender.add_to_cost(stream, amount) catch :not_in_line | :no_credit(_) { return false }
  }

  queue[queue.size - 1] += amount
  true
}

// It costs 0, so it needs no credit, and the stream keeps its place in line.
pub fn Link.keep_alive(edit self, stream: Text) {
  @sender.send(stream, 0)
  @receiver.receive(stream, 0)
}

// The rest isn't in README.md.

pub fn link_with(
  shared_size: Amount,
  streams: [Text],
  size: Amount,
  repeat_every: Duration = 1s,
) -> Link {
  var link = Link { sender: Sender.new(5s), receiver: Receiver.new(shared_size, repeat_every) }
  for stream in streams { link.open(stream, size) }
  link
}

pub fn Link.add_jobs(edit self, stream: Text, costs: [Amount], now: MonotonicTime) {
  for cost in costs { @add_job(stream, cost, now) }
}

// Consumes up to `most`, oldest first.
pub fn Link.consume(edit self, most: Amount) {
  var left = most
  while left > 0 and @buffer.pop_front() is some((stream, cost)) {
    amount = min(left, cost)
    @receiver.consume(stream, amount)
    left -= amount
    if amount < cost { @buffer.push_front((stream, cost - amount)) }
  }
}

pub fn Link.sent_by_serving(edit self, now: MonotonicTime) -> List<(Text, Amount)> {
  earlier = @buffer.size
  @serve(now)
  List.filled_by(@buffer.size - earlier, at => @buffer[earlier + at])
}

// One pass of a user's own serving loop, which may lose the request. Returns the turns that it
// took.
pub fn Link.serve_once(
  edit self,
  now: MonotonicTime,
  carries_requests: Bool = true,
) -> List<Turn<Text>> {
  if carries_requests and @sender.request() is some(request) { @receiver.accept(request) }
  for message in @receiver.announcements(now) { @sender.accept(message) }

  var turns = List<Turn<Text>>()
  while @sender.next_in_line() is some(turn) {
    expect @jobs[turn.stream].first() == turn.cost
    @send_first_job(turn.stream)
    @line_up(turn.stream, now)
    turns.push(turn)
  }

  turns
}

pub fn Link.unsent(self, stream: Text) -> List<Amount> { @jobs[stream].map(cost => cost) }

pub fn Link.buffered(self, stream: Text) -> List<Amount> {
  @buffer.filter_map(((from, cost)) => if from == stream { cost } else { none })
}
