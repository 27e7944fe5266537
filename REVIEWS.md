# Reviews

## 2027-01-07, after the tolerance (04d9b05)

**No bug found.**

### What was tried
All of it on the built server, over real sockets.
- 30,000 random orders in 1,200 trips, with tolerances from 0 to 20, compared with a separate model in Python. They had stretches of 1 m, speeds on each side of the belt's limit, blockages on each side of the tolerance, short loads, bursts, refills and later passes. Every status and repeated order, and each trip's gaps, stretches and sampled meters, agreed.
- README.md's example, the ticket's trips, and odd or repeated values of `--tolerance-percent`.
- Route files that were cut short, doubled, nested, linked, piped or past the limits, and a second server on the same port.
- Odd, broken and oversized datagrams, callers named like queries, callers who vanish, 16 callers at once who sent each order twice, and 100,001 callers.
- Ten passes of three 1,000 km routes, in a burst at 200 km/h. The slowest request took 0.15 s, and the server held 186 MB.

### For the owner to decide
Each follows README.md or NOTES.md, but could hurt a user. The worst is first. Lane is one stretch of 100 m, 600 cm wide, at 10 g/m². The sample route is routes/storey-arms.json.

1. **A restart loses the trip.** The record is only in memory, so stopping the server loses the only account of which road went untreated. Should it be saved?
2. **A refused order can still be carried out.** On Lane, send `ann 1 drive 5 90`, and `bob 1 drive 50 20` is refused as `past_end`. After `ann 2 back 0`, a late copy of Bob's datagram drives the truck 20 m, though he was told no. A `refill` that was refused as `moving` likewise adds its salt if a copy comes once the truck has stopped. Should a refusal be final? README.md's protocol says that an order sent again "gets its first reply", which holds only if it was carried out.
3. **A burst can add nothing, with no warning.** On the sample route, after `drive 36 7000`, `burst 100` and `drive 36 100`, meter 7050 has its usual 400 g, since the belt is at its limit. It's treated, and there's no gap. On 730 cm at 20 g/m², at 50 km/h, the lagging belt gives a 10 m burst 151 to 197 g a meter, where double is 292 g. Should a burst that fell short be reported?
4. **Nothing says which road got dry salt.** Lane with no brine, after `drive 5 100`, is `treated`, with no gap. The only sign is `brine_will_last`, and `stop` and `refill 0 1` turn that true. Should the record show it?
5. **At the route's end, `salt_will_last` can be true though the hopper ran dry.** On Lane with 5,994 g and a tolerance of 10, it's false after `drive 5 99`, and true after one more meter, which takes the last 54 g. That happens even if the last meter isn't treated: 100 m of 1,390 cm at 10 g/m², with 13,890 g, ends on 129 g of 139 g, `too_fast_for_spinner`. It also ignores gaps behind the truck: Lane with 3,000 g, after `block 100`, `drive 5 50`, `clear` and `drive 5 50`, has 50 m skipped, an empty hopper and `salt_will_last` true. Is that what a supervisor would take it to mean?
6. **With a tolerance, a meter with less salt can get the better verdict.** This is the open question in NOTES.md. At 10%, Storey Arms is undertreated with 389 g at 37 km/h, but treated with 360 g at 36 km/h through `block 10`. At 37 km/h with `block 1`, it gets 385 g, which is enough, yet its cause is `blocked`. Clearing the chute wouldn't mend that gap, and slowing down would. Should its cause be `too_fast_for_belt`?
7. **A caller is only a name.** If two callers both send `ann 1 drive 5 10`, both are told `done`, and the truck moves 10 m. Any program on the machine can give orders, and one that used 100,000 names, which took 4 s, had every new caller refused for the rest of the trip. Is the machine trusted that far?
