# Notes

## What must always hold
1. A pass records each meter that it drives once, as treated, undertreated or skipped, unless the meter is already treated. No order changes what a pass has recorded, or makes a meter's verdict worse, and a treated meter is never salted again.
2. Over all refills and passes, the salt spread plus the salt remaining equals the salt loaded, to the gram. So does the brine, to the milliliter.
3. A meter is called treated only if one pass gave it enough salt across the full width, and wasn't too fast for the belt. With a tolerance of N%, enough is at least (100 − N)% of the whole grams that it needs, and no tolerance excuses the speed. Salt from different passes never adds up to a treatment. A stretch is called treated only if all of its meters are.
4. An order is carried out once, however often the network delivers it. One that's refused changes nothing on the truck, and one that the truck has refused is never carried out, however late a copy comes.
5. No status or forecast says that the salt will last if, when it's made, the untreated road from the truck to the route's end needs more than the hopper holds, or the salt has run short since some was last added. Told by either that it will, a truck that goes on at that speed, with no new burst and without going back, never runs short. The same goes for brine.
6. No datagram can bring the server down and lose the record.
7. A first pass spreads exactly the same salt and brine, whatever the tolerance.
8. Going back to a `back_to_m` above 0, and driving steadily within that gap's `max_kmh`, with a clear chute and salt to spare, treats the whole gap.

## Other rules
The server:
- Anyone on the same machine may call. There is no sign-in, and no limit on a caller's pace.
- Ten passes of the largest route leave every request under a second.

The truck:
- The belt's, the spinner's and the brine pump's figures are made up, to suit a large gritter.
- The belt takes each meter's whole change of speed at the start of that meter.
- No salt is spilled at a stop. Salt that a blockage holds back stays in the hopper, and the belt isn't sped up to make up for it.
- Bursts don't add up: the one that ends later stands. One that would pass the end of the route ends there.
- A truck that has driven to the end of the route is still `moving`, until it stops or goes back.

The record:
- A meter's need is rounded up to a whole gram, and is the route's weight even in a burst. Extra salt on one meter doesn't make up for another.
- Dry salt isn't undertreatment. The brine tank is tracked and forecast by itself.
- A stretch that the machine can't treat at any speed is accepted, and recorded as undertreated.
- A gap's `back_to_m` doesn't depend on where the truck is. If it isn't behind the truck, going back to it is refused like any other meter.
