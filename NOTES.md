# Notes

## Open questions
- Should a stretch over 1,396 cm be `too_wide_for_spinner` even where a meter lacks enough salt? The ticket changes only what was `too_fast_for_spinner`, and has such a meter keep its cause. So 1,500 cm at 40 g/m² is `too_fast_for_belt` at 50 km/h, and the driver learns that it's too wide only by slowing down, or from its `max_kmh` of 0. At 1,000 g/m² it's `too_fast_for_belt` even at 1 km/h.

## What must always hold
1. A pass records each meter that it drives once, as treated, undertreated or skipped, unless the meter is already treated. No order changes what a pass has recorded, or makes a meter's verdict worse, and a treated meter is never salted again.
2. Over all refills and passes, the salt spread plus the salt remaining equals the salt loaded, to the gram. So does the brine, to the milliliter.
3. A pass never treats a meter that it drove too fast for the belt, whatever the tolerance.
4. A meter is called treated only if one pass gave it enough salt across the full width, at a speed that the belt could serve, and a stretch only if all of its meters are. With a tolerance of N%, enough is at least (100 − N)% of the whole grams that it needs. Salt from different passes never adds up to a treatment.
5. An order is carried out once, however often the network delivers it. One that's refused changes nothing on the truck, and one that the truck has refused is never carried out, however late a copy comes.
6. No status or forecast says that the salt will last if, when it's made, the untreated road from the truck to the route's end needs more than the hopper holds, or the salt has run short since some was last added. Told by either that it will, a truck that goes on at that speed, with no new burst and without going back, never runs short. The same goes for brine.
7. No datagram can bring the server down and lose the record.
8. A first pass spreads exactly the same salt and brine, whatever the tolerance.
9. Going back to a `back_to_m` above 0, and driving steadily within that gap's `max_kmh`, with a clear chute and salt to spare, treats the whole gap.

## Other rules
- The truck doesn't move with the clock. A caller gives a speed and a distance, so the same orders always give the same record.
- One run of the server is one trip, which may have several loads. The record doesn't outlive the server.
- Anyone on the same machine may call, and nobody else. There is no sign-in, and no limit on a caller's pace.
- Ten passes of the largest route leave every request under a second.
- Dry salt isn't undertreatment. The brine tank is tracked and forecast by itself.
- The belt's, the spinner's and the brine pump's figures are made up, to suit a large gritter.
- The belt takes each meter's whole change of speed at the start of that meter.
- A drive that would pass the end of the route is refused whole. A burst that would just ends there.
- A gap's `back_to_m` doesn't depend on where the truck is. If it isn't behind the truck, going back to it is refused like any other meter.
- A truck that has driven to the end of the route is still `moving`, until it stops or goes back.
- Only a caller's latest order gets its reply again, with the status from the first time. An older one is `out_of_order`.
- Bursts don't add up: the one that ends later stands. A meter in a burst is judged by the route's weight, not the doubled one.
- Salt that a blockage holds back stays in the hopper, and the belt isn't sped up to make up for it.
- No salt is spilled at a stop, and the belt then starts from rest.
- A meter needs a whole number of grams, rounded up, and a stretch's `max_kmh` and what's too fast for the belt go by all of that, with no tolerance. Extra salt on one meter doesn't make up for another.
- A meter without enough salt gets the first that applies of `hopper_empty`, `blocked`, `too_fast_for_belt` and `belt_lagging`, however slight the blockage. The hopper counts as empty if it holds less than the meter's full weight.
- A meter that got enough salt across its full width, but was driven too fast for the belt, is always `too_fast_for_belt`, whatever the blockage or the hopper.
- The spinner is blamed exactly when a meter got enough salt over too little width, even if it was also driven too fast for the belt.
- The salt has run short only when a meter is recorded as `hopper_empty`. If the hopper's last grams are enough for the last meter, within the tolerance, the load has lasted, though the forecast said that it wouldn't. That's so even if the meter was driven too fast.
- A stretch that the machine can't treat at any speed is accepted, and recorded as undertreated.
- A datagram gets no reply if it's over 512 bytes, isn't UTF-8, or doesn't begin with an ASCII letter.
- A route has at most 1,000 km and 10,000 stretches. A stretch has at most 50 m of width, 1,000 g/m² and 120 bytes of name. A load is at most 1,000,000,000 g or ml. The server exits with 2 at the start if any of these is broken.
- A trip has at most 100,000 callers, whose names have at most 64 bytes. A caller counts once it has used up a number, even on an order that the truck refused.
