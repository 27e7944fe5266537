# Reviews

Points 2, 6, 8, 9 and 12 have since been settled, and README.md says how the program behaves now. The others are still open.

## 2027-01-07, after the tolerance (04d9b05)

**No bug found.**

### What was tried
All of it on the built server, over real sockets.
- 30,000 random orders in 1,200 trips, with tolerances from 0 to 20, compared with a separate model in Python. They had stretches of 1 m, speeds on each side of the belt's limit, blockages on each side of the tolerance, short loads, bursts, refills and later passes. Every status and repeated order, and each trip's gaps, stretches and sampled meters, agreed.
- README.md's example, the ticket's trips, and odd or repeated values of `--tolerance-percent`.
- Route files that were cut short, doubled, nested, linked, piped or past the limits, and a second server on the same port.
- Odd, broken and oversized datagrams, callers named like queries, callers who vanish, 16 callers at once who sent each order twice, and 100,001 callers.
- Ten passes of three 1,000 km routes, in a burst at 200 km/h. The slowest request took 0.15 s, and the server held 186 MB.

### For the owner to decide
Each follows README.md or NOTES.md, but could hurt a user. The worst is first. Lane is one stretch of 100 m, 600 cm wide, at 10 g/m². The sample route is routes/storey-arms.json.

1. **A restart loses the trip.** The record is only in memory, so stopping the server loses the only account of which road went untreated. Should it be saved?
2. **A refused order can still be carried out.** On Lane, send `ann 1 drive 5 90`, and `bob 1 drive 50 20` is refused as `past_end`. After `ann 2 back 0`, a late copy of Bob's datagram drives the truck 20 m, though he was told no. A `refill` that was refused as `moving` likewise adds its salt if a copy comes once the truck has stopped. Should a refusal be final? README.md's protocol says that an order sent again "gets its first reply", which holds only if it was carried out.
3. **A burst can add nothing, with no warning.** On the sample route, after `drive 36 7000`, `burst 100` and `drive 36 100`, meter 7050 has its usual 400 g, since the belt is at its limit. It's treated, and there's no gap. On 730 cm at 20 g/m², at 50 km/h, the lagging belt gives a 10 m burst 151 to 197 g a meter, where double is 292 g. Should a burst that fell short be reported?
4. **Nothing says which road got dry salt.** Lane with no brine, after `drive 5 100`, is `treated`, with no gap. The only sign is `brine_will_last`, and `stop` and `refill 0 1` turn that true. Should the record show it?
5. **At the route's end, `salt_will_last` can be true though the hopper ran dry.** On Lane with 5,994 g and a tolerance of 10, it's false after `drive 5 99`, and true after one more meter, which takes the last 54 g. That happens even if the last meter isn't treated: 100 m of 1,390 cm at 10 g/m², with 13,890 g, ends on 129 g of 139 g, `too_fast_for_spinner`. It also ignores gaps behind the truck: Lane with 3,000 g, after `block 100`, `drive 5 50`, `clear` and `drive 5 50`, has 50 m skipped, an empty hopper and `salt_will_last` true. Is that what a supervisor would take it to mean?
6. **With a tolerance, a meter with less salt can get the better verdict.** This is the open question in NOTES.md. At 10%, Storey Arms is undertreated with 389 g at 37 km/h, but treated with 360 g at 36 km/h through `block 10`. At 37 km/h with `block 1`, it gets 385 g, which is enough, yet its cause is `blocked`. Clearing the chute wouldn't mend that gap, and slowing down would. Should its cause be `too_fast_for_belt`?
7. **A caller is only a name.** If two callers both send `ann 1 drive 5 10`, both are told `done`, and the truck moves 10 m. Any program on the machine can give orders, and one that used 100,000 names, which took 4 s, had every new caller refused for the rest of the trip. Is the machine trusted that far?

## 2027-01-07, a second look (b4d83b6)

**No bug found.**

### What was tried
All of it on the built server, over real sockets. The last review used a model of the rules, so this one compared runs with each other.
- 12,000 random orders with no tolerance, against the build from before the tolerance (9145d58). Every reply, gap and stretch agreed, apart from the new field.
- 300 trips with each drive cut into pieces, which changed nothing. The meters' histories added up to the status's salt, and gave the same gaps.
- 300 trips with and without their bursts, on a full hopper: no burst made a gap. And 500 trips that kept to each `max_kmh` and never sped up: no gap once the belt had started.
- Route files with a byte order mark, CRLF, UTF-16, Latin-1, Welsh names, repeated or unknown keys, fractions, and numbers that would wrap. Each was read rightly or refused with 2. Also two orders in one datagram, and odd digits.
- 700,000 queries, repeats, refusals and ignored datagrams, which left the server's memory at 2.3 MB. A minute's silence, a pause under a flood of one order, closed output, signals while busy, and a restart between a caller's orders.
- Two servers started at once on one port, 2,000 times. Just one ever listened.
- Loading exactly what the forecast asks for, going back to a gap as it's reported, and whole routes in short drives.

### For the owner to decide
These add to the seven above. None breaks README.md or NOTES.md, but each could hurt a user. The worst is first.

8. **The forecast at the depot can be too low for a safe speed.** It supposes 40 km/h, and has no margin. Take 200 stretches of 100 m, 730 cm wide, at 10 and 20 g/m² in turn, where no `max_kmh` is under 98. The first status asks for 2,247,312 g, and with that load `salt_will_last` is true. At 50 km/h the last 288 m are skipped, and at 80 km/h the last 1,574 m. The sample route, with the 4,119,630 g that it asks for, runs out on its last meter at 36 km/h. The answer turns false after the first meter, but the truck is loaded by then. Should a caller be able to ask about a speed before setting off?
9. **Going back to a gap's start leaves a gap.** After README.md's example, `back 6600` and `drive 36 200` keep to `max_kmh`, yet 6600 to 6639 is still undertreated, now `belt_lagging`, and a pass is used up. `back 6560` and `drive 36 240` mend it all. Nothing in `gaps` gives that run-up. Should it?
10. **The spare reply to a resent query can pass for a later one's.** A query has no number. Send `status` twice, as a caller who heard nothing would, read one reply, and send `ann 1 drive 5 10`. The next reply is the old status, at meter 0. A caller that reads one reply for each request, as README.md's `ask` does, stays one behind from then on, and can't tell an old status from a new one. Should a query carry a number?
11. **Salt that's piled on a meter isn't reported.** On the sample route, after `drive 50 3000`, `drive 10 10`, `drive 90 500` and `drive 5 10`, meter 3510 has 2,109 g where it needs 146 g. It's treated, and only `meter 3510` shows the heap. Should far too much salt be listed, as too little is?
12. **A road that's too wide is blamed on speed.** 100 m of 1,500 cm at 10 g/m² is `too_fast_for_spinner` even at 1 km/h, and each pass spreads 15,100 g on it again. Only its `max_kmh` of 0 says that slowing down can't help. Should it have its own cause, or be refused at the start?
13. **Short drives are slow on a very long route.** Each order's time grows with the road that's left. In drives of 10 m, the sample route takes 0.4 s in all, and five times that route 8.5 s. Fifty times it, which is the largest allowed, takes 468 s in drives of 20 m, against 0.1 s in one drive. That's 9 ms an order, well within the promised second, and no gritter's route is that long, so it isn't counted as a bug. Will anyone replay such a trip?
14. **Another program can share the port.** One that's run by the same user, and binds with `SO_REUSEPORT`, took 51 of 100 new callers' datagrams. Stet's sockets allow this by design, and a second gritter is refused. It belongs with point 7.
