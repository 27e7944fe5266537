# Notes

## Open questions
SPEC.md is a short brief. These are the choices that the owner is likeliest to want changed.

- **Should the truck move with the clock?** It doesn't. A caller gives a speed and a distance, as a wheel sensor would, so the same orders always give the same record, and a night's route takes a moment.
- **Is dry salt undertreatment?** It isn't here, since a stretch asks only for a width and a weight of salt. The brine tank is tracked and forecast by itself.
- **Should the record outlive the server?** It doesn't. One run of the server is one trip, with one load.
- **What are the real machine's figures?** The belt's, the spinner's and the brine pump's are made up, to suit a large gritter.
- **Who may call?** Anyone on the same machine, and nobody else. There is no sign-in.

## What must always hold
1. Each meter driven is recorded once, as treated, undertreated or skipped, and its record never changes.
2. The salt spread plus the salt remaining equals the salt loaded, to the gram. So does the brine, to the milliliter.
3. A stretch driven too fast for the belt is never called treated.
4. A meter is called treated only if it got the full weight of salt across the full width, and a stretch only if all of its meters did.
5. An order is carried out once, however often the network delivers it, and one that's refused changes nothing.
6. Nobody is told that the salt will last when the rest of the route needs more than the hopper holds.
7. No datagram can bring the server down and lose the record.
