# Notes

## Rules that must always hold
1. My buffer never holds more than the room I set aside, for one stream or for all of them together.
2. If my sender obeys, nothing it sends is turned away, however credit is lost, repeated or
   reordered, and even if I reuse a stream's identifier.
3. Credit that I was given is never taken back. A window shrinks only as data is consumed.
4. A refused send changes nothing.
5. Credit never goes missing for good. The next announcement makes up for a lost one, and a closed
   stream gives back all that it held.
6. I'm told of a stall exactly when a stream has waited too long and still can't send what it's
   waiting for, whatever smaller sends it has made, and told which window is to blame.
7. A wait begins when I call `wait` or `wait_in_line`, and in no other way. A refused send doesn't
   start the stall clock, so a stream for which I never call either is never reported.
8. I carry a stream's opening, data and closing in order, and at most once. Only credit and
   requests may be repeated or reordered. Data that's lost holds its credit until the stream closes.
9. If the first message of a repeat arrives, my sender has the current shared limit.
10. Loss that always hits the same places in a repeat, and spares some place after the first, starves
    no window.
11. While my stream keeps its place in line, no stream gets ahead of it, and nothing that other streams
    do lessens what's set aside for it. So once it's ready, its send of that cost succeeds, and an
    addition ahead of it that would take any of its credit is refused for the shared window.
12. My stream in line gets its turn, even if every request is lost, so long as all of these hold:
    - Every stream's data is consumed, and credit is announced and gets through.
    - Every cost in line fits the shared window's size, after any additions and any shrink. To get into
      line at all, a cost has to be above 0, and be covered by its own window.
    - Ready streams send.
    - It keeps its place. Until its turn, it doesn't send more than 0, even as a keepalive, wait in line
      for more or for 0, call `wait` or `stop_waiting`, or close.
    - I carry messages as rule 8 says, and close any stream that has lost data.
    - The pair's running total has room for the costs in line.
13. A request changes no size, room or limit, and asking what's next, or for the line or the request,
    changes nothing.
14. Adding to a cost spends no credit and changes no limit. My stream keeps its place, and an addition
    that's refused changes nothing.
15. Adding to a cost never restarts a stall clock, so a stuck stream is reported however often I add
    to it.
16. I can release a program that makes any of the package's calls, whatever other work it does.
17. If I copy README.md's examples and keep to the limits that it gives, all my data goes, in order, once
    the receiver consumes again. The main limit is that I pick the most that a stream sends in one turn,
    and both of its windows' sizes stay at least that large.
18. If I copy README.md's examples, one serving sends all that serving again and again at that time
    would, in the same order, and then returns, however close together the repeats are. So serving a
    second time, with the same time and nothing changed in between, sends nothing more.

## Other rules that a user would notice
- Closing is the one way that room falls without data being consumed: the sender gives up the
  stream's unspent credit, and data that never arrived counts as consumed in the shared window.
- Only the sender opens and closes streams. A receiver declines one by opening it with a size of 0, and
  pauses one, once its credit is spent, by resizing it to 0.
- A receiver that ignores an opening keeps nothing for that stream, which never gets credit. Its
  closing, and any data that costs 0, then fail with `not_open` and change nothing.
- Credit is granted as soon as there's room, even before it's announced. So growing a window can't be
  undone by shrinking it straight away, and a shrink keeps the credit that wasn't yet announced.
- What a closed stream left in the buffer counts against the next stream with its identifier.
- A send ends a wait only if that one send costs at least as much as the stream's latest wait, with
  all that was added to it. A smaller one leaves the wait's cost and clock as they were, and smaller
  sends don't add up.
- A send that costs 0 needs no credit, and never ends a wait, even a wait for 0. Nor does credit
  arriving, since another stream may spend it first.
- A stall is reported by every call of `stalls` for as long as it lasts.
- Totals never wrap. A pair carries at most 2^63 - 1 units in its life, and a send that would pass
  that fails with `exhausted`.
- A resize doesn't make the receiver forget which shared limit it last announced. Before its first
  announcement, that limit counts as 0.
