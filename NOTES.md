# Notes

## Open questions
SPEC.md is a short brief. These are the choices that the owner is likeliest to want changed.

- **Should the truck move with the clock?** It doesn't. A caller gives a speed and a distance, as a wheel sensor would, so the same orders always give the same record, and a night's route takes a moment.
- **Is dry salt undertreatment?** It isn't here, since a stretch asks only for a width and a weight of salt. The brine tank is tracked and forecast by itself.
- **Should the record outlive the server?** It doesn't. One run of the server is one trip, with one load.
- **What are the real machine's figures?** The belt's, the spinner's and the brine pump's are made up, to suit a large gritter.
- **Should the belt speed up smoothly within a meter?** It takes each meter's whole change at the start of that meter, which flatters it while it's speeding up. From rest at 9 km/h, a first meter that needs 140 g gets them and is called treated, where a smooth belt would give about 80 g. Crediting the average would call about one more meter undertreated at each start.
- **Should a repeated order's reply have today's status?** It has the first time's, so it can say that the salt will last after another caller has used it up. A fresh status would be current, but wouldn't show what the order itself did.
- **Should an order that came early stay refused?** It doesn't, so that its caller can send it again in its turn. But a late copy from the network then moves the truck, though the caller was told `refused`. A caller that waits for each reply never meets this. The other way is for a refusal to use up its number.
- **Should a slight blockage take the blame from the belt?** Any blockage does. At 200 km/h with 1% blocked, the gap's cause is `blocked`, though clearing the chute wouldn't have treated it. The other way is to blame the chute only where a clear one would have given the full weight.
- **Who may call?** Anyone on the same machine, and nobody else. There is no sign-in, and no limit on a caller's pace. On a 1,000 km route each order or status takes about 25 ms, so 200 at once keep other callers waiting for 5 s.

## What must always hold
1. Each meter driven is recorded once, as treated, undertreated or skipped, and its record never changes.
2. The salt spread plus the salt remaining equals the salt loaded, to the gram. So does the brine, to the milliliter.
3. A stretch driven too fast for the belt is never called treated.
4. A meter is called treated only if it got the full weight of salt across the full width, and a stretch only if all of its meters did.
5. An order is carried out once, however often the network delivers it, and one that's refused changes nothing.
6. No status says that the salt will last if, when it's made, the rest of the route needs more than the hopper holds or the salt has already run short. Told that it will, a truck that goes on at that speed with no new burst never runs short. The same goes for brine.
7. No datagram can bring the server down and lose the record.

## Other rules
- A drive that would pass the end of the route is refused whole. A burst that would just ends there.
- A refused order doesn't use up its number. Only a caller's latest order gets its reply again, and an older one is `out_of_order`.
- Bursts don't add up: the one that ends later stands. A meter in a burst is judged by the route's weight, not the doubled one.
- Salt that a blockage holds back stays in the hopper, and the belt isn't sped up to make up for it.
- No salt is spilled at a stop, and the belt then starts from rest.
- A meter needs a whole number of grams, rounded up. Extra salt on one meter doesn't make up for another.
- A meter that's short of salt for several reasons gets the first of `hopper_empty`, `blocked`, `too_fast_for_belt` and `belt_lagging`. The spinner is blamed only when the weight was right.
- A stretch that the machine can't treat at any speed is accepted, and recorded as undertreated.
- A datagram gets no reply if it's over 512 bytes, isn't UTF-8, or doesn't begin with an ASCII letter.
- A route has at most 1,000 km and 10,000 stretches. A stretch has at most 50 m of width, 1,000 g/m² and 120 bytes of name. A load is at most 1,000,000,000 g or ml. The server exits with 2 at the start if any of these is broken.
- A trip has at most 100,000 callers, whose names have at most 64 bytes.
