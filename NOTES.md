# Notes

## Rules that must always hold
1. My buffer never holds more than the room I set aside, for one stream or for all of them together.
2. If my sender obeys, nothing it sends is turned away, however credit and requests are lost, repeated
   or reordered, and even if I reuse a stream's identifier. My part is to carry each stream's opening,
   data and closing in order, and at most once.
3. Credit that I was given is never taken back. A window shrinks only as data is consumed, or as its
   stream closes and gives up its unspent credit.
4. A refused send or addition changes nothing, and nor does asking what's next, or for the line or the
   request. A request that arrives changes no size, room or limit.
5. Credit never goes missing for good:
   - The next announcement makes up for a lost one, and if just the first message of a repeat arrives, my
     sender has the current shared limit.
   - Loss that always hits the same places in a repeat, and spares some place after the first, starves no
     window.
   - Lost data holds its credit until its stream closes, and a closed stream gives back all that it held.
6. I'm told of a stall exactly when a stream has waited too long and still can't send what it's waiting
   for, and told which window is to blame. Only `wait` or `wait_in_line` starts its clock, and no smaller
   send or addition to its cost restarts it.
7. While my stream keeps its place in line, no stream gets ahead of it, and nothing that other streams do
   lessens what's set aside for it. So once it's ready, its send of that cost succeeds.
8. Adding to a cost keeps my stream's place, spends no credit and changes no limit. It's refused for the
   shared window if it would take credit that's set aside for a stream behind.
9. My stream in line gets its turn, even if every request is lost, so long as I do my part of rule 2 and
   meet the conditions in README.md's "When a stream gets its turn".
10. I can release a program that makes any of the package's calls, whatever other work it does.
11. If I copy README.md's examples and keep to the limits that it gives, all my data goes, in order, once
    the receiver consumes again. One serving sends all that serving again and again at that time would,
    in the same order, and then returns, however close together the repeats are.

## Other rules that a user would notice
- Only the sender opens and closes streams. A receiver declines one by opening it with a size of 0.
- A receiver that ignores an opening keeps nothing for that stream, which never gets credit. Its
  closing, and any data that costs 0, then fail with `not_open` and change nothing.
- Credit is granted as soon as there's room, even before it's announced. So growing a window can't be
  undone by shrinking it straight away.
- What a closed stream left in the buffer counts against the next stream with its identifier.
- A resize doesn't make the receiver forget which shared limit it last announced. Before its first
  announcement, that limit counts as 0.
