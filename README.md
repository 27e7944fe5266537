# Road Gritter Controller

A UDP server that plays one gritting truck's salt spreader. Callers drive it along a route, order bursts, block its chute, refill it and send it back over the gaps. It sets its belt and spinner to suit, records every meter as treated, undertreated or skipped, and says whether the load will finish the route.

## Running it

    stet build
    tmp/main --port 7400 --route routes/storey-arms.json --salt-g 5000000 --brine-ml 1500000

It prints `ready`, and listens on 127.0.0.1. A route is a JSON list of stretches, each with a `name`, `length_m`, `width_cm` and `salt_g_per_m2`. In another terminal, with bash:

    exec 3<>/dev/udp/127.0.0.1/7400
    ask() { echo "$*" >&3; dd bs=64k count=1 status=none <&3; }
    ask ann 1 drive 50 6800
    ask ann 2 drive 35 500
    ask gaps

The last reply, spaced out here, shows the belt getting going, and then the first 200 m of the pass, which were driven too fast:

    {"type":"gaps","from":0,"gaps":[
      {"from_m":0,"to_m":11,"back_to_m":0,"stretch":1,"name":"Brecon depot to Tarell","verdict":"undertreated","cause":"belt_lagging"},
      {"from_m":6600,"to_m":6800,"back_to_m":6561,"stretch":3,"name":"A470 Storey Arms","verdict":"undertreated","cause":"too_fast_for_belt"}]}

### Going back over a gap

The belt starts from rest, so it needs a run-up. Go back to the gap's `back_to_m`, and drive to its `to_m` at a steady speed within its stretch's `max_kmh`, which `stretches` gives. With a clear chute and salt to spare, this treats the second gap above:

    ask ann 3 back 6561
    ask ann 4 drive 36 239

Near the route's start there may be too little road for a run-up. `back_to_m` is then 0, and only a lower speed helps. This treats the first gap:

    ask ann 5 back 0
    ask ann 6 drive 5 11

No pass can treat a stretch whose `max_kmh` is 0.

### Loading for a speed

**A forecast holds only for its own steady speed.** The belt lags, so another speed, or a change of speed, can use more. The status of a standing truck supposes 40 km/h, so before you leave, ask about the speed that you mean to drive at:

    ask forecast 36

### Allowing a tolerance

No driver holds one speed, and each small rise leaves a few meters slightly short. To keep those out of the gaps, start the server with `--tolerance-percent N`, a whole number from 0 to 20. It's 0 if it's left out, and any other value makes the server exit with 2.

    tmp/main --port 7400 --route routes/storey-arms.json --salt-g 5000000 --brine-ml 1500000 --tolerance-percent 10

For the whole trip, a meter then has **enough salt** if one pass gave it at least (100 − N)% of the whole grams that it needs. At 10%, that's 54 g of 60 g, or 22 g of 24 g. A meter that's treated this way is like any other: it's in no gap, and a later pass leaves it alone. Its `salt_g` shows what really fell.

There's no tolerance on width, or on driving too fast for the belt, so keep to each stretch's `max_kmh`. That, the belt and the forecast for an untreated meter all go by the full weight.

## The protocol

A request is one line in one datagram, and its reply is one line of JSON. An order is `CALLER NUMBER ACTION`. Each caller picks a name that begins with an ASCII letter, and numbers its orders 1, 2, 3 and so on. Wait for each reply before you send the next order. If none comes, send the same order again: it gets its first reply, and isn't carried out twice.

| Action | What it does |
|-|-|
| `drive KMH METERS` | Drives that far, at 1 to 200 km/h |
| `stop` | Halts the truck, and with it the belt and the spinner |
| `burst METERS` | Doubles the salt for the next meters |
| `block PERCENT`, `clear` | Blocks that much of the chute, or clears it |
| `refill SALT_G BRINE_ML` | Adds to the load of a truck that's standing. A trip can load up to 1,000,000,000 of each in all |
| `back METER` | Halts the truck, ends any burst, and begins the next pass at the start of a meter that's behind it. A trip has up to 10 passes |

An order's reply has the `type` `done`, with a `status`, or `refused`, with the caller's `next_number` and a `reason`. A line that can't be read gets `invalid`, with a `message`.

- The truck refuses a drive as `past_end`, a refill as `moving` or `too_much`, and going back as `not_behind` or `too_many_passes`. That's final, and uses up the order's number. A copy gets the same refusal while it's the caller's latest order, and `out_of_order` afterwards. To try again, use `next_number`.
- `out_of_order`, `number_reused` and `too_many_callers` use up no number. So an order that came early, and was refused as `out_of_order`, can still be carried out if a copy of it arrives in its turn.

| Query | What it returns |
|-|-|
| `status` | The trip's `tolerance_percent`; the truck's `pass` and `position_m`; the meters driven, treated, undertreated and skipped; the machine's settings; the salt and the brine that were loaded, have been used, are left and are still needed; and `salt_will_last` and `brine_will_last` |
| `forecast KMH` | The `kmh`, `salt_needed_g`, `brine_needed_ml`, `salt_will_last` and `brine_will_last` that a status would give if the truck went on from here at that speed, from 1 to 200, with its belt as it is now |
| `stretches [FROM]` | Each stretch's totals, from that number on, and its `state`: `ahead`, `underway`, `treated`, `undertreated` or `skipped`. Its `max_kmh` is the highest speed at which the belt's limit gives its weight and the spinner its width, or 0 if there's none |
| `gaps [METER]` | Each run of meters that wasn't treated, from `from_m` up to but not including `to_m`, with its `verdict` and its `cause`: `hopper_empty`, `blocked`, `too_fast_for_belt`, `belt_lagging`, `too_fast_for_spinner` or `too_wide_for_spinner`. Its `back_to_m` is the latest meter, up to `from_m`, from which a truck that sets off at the stretch's `max_kmh` has its belt fast enough to give `from_m` its full weight, whatever the tolerance. It's 0 if there's too little road for that, and `from_m` if `max_kmh` is 0 |
| `meter METER` | That meter's records, oldest first, as `passes`. Each has its `pass`, `kmh`, `salt_g`, `verdict` and, unless it was treated, `cause`. There are none for a meter that's unreached or beyond the route |

Coverage is for all the road that's been reached, wherever the truck is now. Each meter counts once, with its best verdict of any pass, and the cause from the latest pass with that verdict. Totals of salt and brine count every pass.

A page has up to 20 stretches or gaps. If there are more, ask again from its `next`.

## The machine

- A meter is **treated** if it got enough salt across the full width and wasn't driven too fast for the belt, **skipped** if it got no salt, and otherwise **undertreated**. With no tolerance, enough is the full weight.
- On a later pass, the belt and the spinner run as on the first, but the gate is shut over a meter that's already treated: nothing is used or recorded there, even in a burst. Any other meter is judged by that pass alone.
- The belt carries up to 4,000 g/s, and takes 4 s to get there from rest or back. So a sharp rise in speed undertreats some meters, and sharp braking wastes salt. The controller speeds the belt up ahead of a heavier stretch.
- The spinner throws up to 14 m, less 4 cm for each km/h. So no speed covers a stretch that's over 1,396 cm.
- Each 3 g of salt is wetted with 1 ml of brine, rounded up on each meter.
- The forecast runs from the truck to the route's end, and counts nothing for a meter that's already treated. It supposes a steady speed, a clear chute and no new burst. In a status, that's the truck's speed, or 40 km/h if it's standing. A meter where the belt would fall short counts for all that it needs.
- Once a meter has been recorded as `hopper_empty`, `salt_will_last` stays false until a refill adds some salt. Once a meter's salt has gone short of brine, so does `brine_will_last`, until a refill adds some brine. Going back doesn't clear either. So at the end of the route, they say whether the latest load did last.

## What's proved

The record:
- A pass records each meter that it drives once, unless it's already treated. A treated meter is never recorded or salted again. No request changes what's been recorded, or makes a meter's verdict worse.
- The salt spread plus the salt left equals the salt loaded, to the gram, over all refills and passes, in the truck and in every status. The same goes for brine.
- A meter is treated exactly when one pass gave it enough salt across its full width, and wasn't too fast for the belt. No tolerance excuses that speed. A stretch is treated exactly when all of its meters are.
- A meter is credited with no more salt than the lagging belt got through the chute, and no more width than the spinner threw.
- A meter that got enough salt over too little width is `too_wide_for_spinner` on a stretch over 1,396 cm, and otherwise `too_fast_for_spinner`. One that got enough across its full width, but too fast for the belt, is `too_fast_for_belt`, whatever the blockage or the hopper. One without enough gets the first that applies of `hopper_empty` (it held less than the meter's full weight), `blocked` (however slightly), `too_fast_for_belt` and `belt_lagging`.
- A meter's verdict is its best of any pass, and its cause comes from the latest pass with that verdict. The status's treated, undertreated and skipped meters go by those, and add up to the meters reached.

The tolerance:
- It never changes during a trip, and every status shows it.
- Whatever it is, a pass never treats a meter with less than four fifths of its weight, and always treats one that it gave the full weight and width.
- Given the same route, load and orders, a first pass puts exactly the same salt and brine on each meter, whatever the tolerance.

The reports:
- The pages of stretches list each one once, in order, with its own name, place, totals and state. Its salt counts every pass. A stretch is called skipped exactly when all of it was driven and none of it got salt. The belt's limit and the spinner can serve it at every speed up to its `max_kmh`, and at none above.
- From the meter that you ask for, the pages of gaps leave out no untreated meter that's been reached. Each gap lies in the stretch that it names, and runs on for just as long as its verdict and cause stay the same there.
- A truck that goes back to a gap's `back_to_m`, if that's above 0, and drives on at one speed within the stretch's `max_kmh`, with a clear chute and no stop or burst, treats as much of the gap as it drives, so long as it has salt left.
- A meter's history has all of its records and no others, oldest first.

Orders:
- A caller's next order, counting from 1, is carried out if there's room for the caller and the truck can do it: a drive needs the road, a refill a standing truck and room in both totals, and going back a meter behind the truck and a pass to spare. If the truck can't, the order is refused, and only uses up its number. No other datagram changes anything.
- An order that's been carried out is never carried out again, whatever has arrived in between. A refused order is never carried out later, unless it came before its turn.
- A copy of an order that used up its number gets the same reply, old status and all, until the caller uses up the next.
- A drive moves the truck by its distance, and records its meters at the order's speed. A stop, a burst or a blockage changes just its own settings, and a refill adds just its amounts. Going back halts the truck at that meter, ends its burst and begins the next pass, and changes nothing else. How much salt a burst adds is only tested, and it adds none if the belt is already at its limit.
- No datagram can make the server panic, and working out its reply always ends.

The forecast:
- If a status or a `forecast` says that the salt will last, a truck that goes on from there at that reply's speed, with no new burst and without going back, never records `hopper_empty`, however it's stopped, blocked or refilled. If it says that the brine will last, that truck wets all of its salt. For the status of a standing truck, the speed is 40 km/h.
- Neither is said to last when there's less than the untreated road ahead of the truck asks for. Gaps behind the truck don't count.
- The salt isn't said to last if a meter has been recorded as `hopper_empty` since some was last added, nor the brine if a meter has gone short of it since some was last added. A hopper whose last grams give a meter enough salt isn't recorded as empty.

Apart from the rule that no datagram causes a panic or a hang, these begin with a request as it was read, and end with its reply before that's written as JSON. The proofs that cover a whole run of requests are in src/proofs/dispatcher.stet, and the one for `back_to_m` is in src/proofs/coverage.stet.

## What's only tested

- Reading requests, routes and options, handing the options to the truck, writing replies, and passing datagrams between the socket and the dispatcher. That includes empty, broken and oversized datagrams, over real sockets.
- Where the controller sets the belt and the spinner, and so just how much salt and brine each meter gets. That includes the doubling in a burst, and that they run as usual over treated meters. Also the settings and the route's length that a status shows, the reason that a refusal gives, and the machine's figures, such as the belt's limit, which the claims share with the code. Every reply to three callers, who repeat and misnumber their orders, is compared with a plain model's, with a tolerance and without.
- That `back_to_m` is as late as it can be: from a meter later, at `max_kmh`, the gap's first meter lacks its full weight.
- That a steady, safe speed treats everything once the belt has started.
- That the forecast asks for no more than it should: at a steady, safe speed, it's exactly what goes on to be used, on a first pass or a second.
- Many callers at once, and ten passes of the largest route, in which the slowest request takes about 0.2 s. Measured by hand, the server then holds about 190 MB.
