# Road Gritter Controller

This program plays the salt spreader of one gritting truck, so that software which supervises gritters has a truck to talk to. You give it a route and a load, and then send it orders over UDP: drive, spread extra salt, block the chute, refill or go back. It sets its feed belt and its spinner to suit the truck's speed, and records every meter as treated, undertreated or skipped. It can tell you which road was missed and why, and whether the load will finish the route.

The truck moves only when it's told to, and not with the clock, so the same orders always give the same record. One run of the server is one trip, and the record is lost when the server stops.

## Running it

Build the server, and start it on the sample route with 5 tonnes of salt and 1,500 liters of brine:

    stet build
    tmp/main --port 7400 --route routes/storey-arms.json --salt-g 5000000 --brine-ml 1500000

It prints `ready`, and listens on 127.0.0.1 until you press Ctrl-C. In another terminal, with bash, drive 6,800 m at 50 km/h and 500 m at 35 km/h, and then ask which road was missed. Each order begins with a caller's name and that caller's next number.

    exec 3<>/dev/udp/127.0.0.1/7400
    ask() { echo "$*" >&3; dd bs=64k count=1 status=none <&3; }
    ask ann 1 drive 50 6800
    ask ann 2 drive 35 500
    ask gaps

A *gap* is a run of meters that wasn't treated. The last reply, spaced out here, has two. The belt was still getting going over the first 11 m, and the first 200 m of Storey Arms were driven too fast.

    {"type":"gaps","from":0,"gaps":[
      {"from_m":0,"to_m":11,"back_to_m":0,"stretch":1,"name":"Brecon depot to Tarell","verdict":"undertreated","cause":"belt_lagging"},
      {"from_m":6600,"to_m":6800,"back_to_m":6561,"stretch":3,"name":"A470 Storey Arms","verdict":"undertreated","cause":"too_fast_for_belt"}]}

### Going back over a gap

The belt starts from rest, so it needs a run-up. Go back to the gap's `back_to_m`, and drive to its `to_m` at a steady speed within its stretch's `max_kmh`, which `stretches` gives. With a clear chute and salt to spare, this treats the second gap above:

    ask ann 3 back 6561
    ask ann 4 drive 36 239

Near the route's start there may be too little road for a run-up. `back_to_m` is then 0, and only a lower speed helps. This treats the first gap:

    ask ann 5 back 0
    ask ann 6 drive 5 11

No pass can treat a stretch whose `max_kmh` is 0.

### Loading for a speed

**A forecast holds only for its own steady speed.** The belt lags, so another speed, or a change of speed, can use more. The status of a standing truck supposes 40 km/h, so before you leave, ask about the speed that you mean to drive at:

    ask forecast 36

### Allowing a tolerance

No driver holds one speed, and each small rise leaves a few meters slightly short. To keep those out of the gaps, start the server with `--tolerance-percent N`, a whole number from 0 to 20. It's 0 if it's left out, and any other value makes the server exit with 2.

    tmp/main --port 7400 --route routes/storey-arms.json --salt-g 5000000 --brine-ml 1500000 --tolerance-percent 10

For the whole trip, a meter then has **enough salt** if one pass gave it at least (100 − N)% of the whole grams that it needs. At 10%, that's 54 g of 60 g, or 22 g of 24 g. A meter that's treated this way is like any other: it's in no gap, and a later pass leaves it alone. Its `salt_g` shows what really fell.

There's no tolerance on width, or on driving too fast for the belt, so keep to each stretch's `max_kmh`. That, the belt and the forecast for an untreated meter all go by the full weight.

### Using your own route

A route is a JSON file with a list of stretches, each with a `name`, `length_m`, `width_cm` and `salt_g_per_m2`. It can have up to 1,000 km and 10,000 stretches. A stretch can have up to 50 m of width, 1,000 g/m² and 120 bytes of name, and a load can be up to 1,000,000,000 g or ml. If any of these limits is broken, the server exits with 2 at the start.

## Why a meter wasn't treated

A meter is **treated** if one pass gave it enough salt across the full width, and wasn't too fast for the belt. With no tolerance, enough is the full weight. It's **skipped** if it got no salt, and otherwise it's **undertreated**.

A meter that isn't treated gets one cause, which is the first in this table that applies. So mending one cause can uncover another that's further down.

| Did it get enough salt? | Cause | When it applies | What to do |
|-|-|-|-|
| No | `hopper_empty` | The hopper held less than the meter's full weight. | Refill. |
| No | `blocked` | The chute was blocked, however slightly. | Clear it. |
| No | `too_fast_for_belt` | The belt can't carry the full weight at that speed. | Keep to the stretch's `max_kmh`. |
| No | `belt_lagging` | The belt was still speeding up. | Take a run-up, and speed up gently. |
| Yes | `too_wide_for_spinner` | The stretch is over 1,396 cm wide. | No speed can treat it. |
| Yes | `too_fast_for_spinner` | The spinner can't throw the full width at that speed. | Keep to `max_kmh`. |
| Yes | `too_fast_for_belt` | The belt can't carry the full weight at that speed, though the salt was within the tolerance. | Keep to `max_kmh`. |

## The protocol

A request is one line in one datagram, and its reply is one line of JSON. A datagram gets no reply if it's over 512 bytes, isn't UTF-8, or doesn't begin with an ASCII letter. A request is either an order for the truck, or a query, which changes nothing.

### Orders

An order is `CALLER NUMBER ACTION`. Each caller picks a name of up to 64 bytes that begins with an ASCII letter, and numbers its orders 1, 2, 3 and so on. Wait for each reply before you send the next order. If none comes, send the same order again: it gets its first reply, old status and all, and isn't carried out twice. Only a caller's latest order gets its reply again.

| Action | What it does |
|-|-|
| `drive KMH METERS` | Drives that far, at 1 to 200 km/h |
| `stop` | Halts the truck, and with it the belt and the spinner |
| `burst METERS` | Doubles the salt for the next meters |
| `block PERCENT`, `clear` | Blocks that much of the chute, or clears it |
| `refill SALT_G BRINE_ML` | Adds to the load of a truck that's standing. A trip can load up to 1,000,000,000 of each in all |
| `back METER` | Halts the truck, ends any burst, and begins the next pass at the start of a meter that's behind it. A trip has up to 10 passes |

An order's reply has the `type` `done`, with a `status`, or `refused`, with the caller's `next_number` and a `reason`. A line that can't be read gets `invalid`, with a `message`.

- The truck refuses a drive that would pass the route's end as `past_end`, a refill as `moving` or `too_much`, and going back as `not_behind` or `too_many_passes`. None of the order is carried out. That's final, and uses up the order's number. A copy gets the same refusal while it's the caller's latest order, and `out_of_order` afterwards. To try again, use `next_number`.
- The server refuses an order as `number_reused` if it has the caller's latest number with another action, and as `out_of_order` if its number is neither the latest nor the next. It refuses a new caller as `too_many_callers` once 100,000 callers have used up a number. These three use up no number. So an order that came early, and was refused as `out_of_order`, can still be carried out if a copy of it arrives in its turn.

### Queries

| Query | What it returns |
|-|-|
| `status` | The trip's `tolerance_percent`; the truck's `pass` and `position_m`; the meters driven, treated, undertreated and skipped; the machine's settings; the salt and the brine that were loaded, have been used, are left and are still needed; and `salt_will_last` and `brine_will_last` |
| `forecast KMH` | The `kmh`, `salt_needed_g`, `brine_needed_ml`, `salt_will_last` and `brine_will_last` that a status would give if the truck went on from here at that speed, from 1 to 200, with its belt as it is now |
| `stretches [FROM]` | Each stretch's `number`, `name`, place and totals, from that number on, and its `state`: `ahead`, `underway`, `treated`, `undertreated` or `skipped`. Its `max_kmh` is the highest speed at which the belt's limit gives its weight and the spinner its width, or 0 if there's none |
| `gaps [METER]` | Each run of meters that wasn't treated, from `from_m` up to but not including `to_m`, with its `verdict`, its `cause`, and the number and `name` of its `stretch`. A gap ends where its verdict, its cause or its stretch does. Its `back_to_m` is the latest meter, up to `from_m`, from which a truck that sets off at the stretch's `max_kmh` has its belt fast enough to give `from_m` its full weight, whatever the tolerance. It's 0 if there's too little road for that, and `from_m` if `max_kmh` is 0 |
| `meter METER` | That meter's records, oldest first, as `passes`. Each has its `pass`, `kmh`, `salt_g`, `verdict` and, unless it was treated, `cause`. There are none for a meter that's unreached or beyond the route |

Coverage is for all the road that's been reached, wherever the truck is now, and a status gives that road's length as `driven_m`. Each meter counts once, with its best verdict of any pass, and the cause from the latest pass with that verdict. Totals of salt and brine count every pass.

A page has up to 20 stretches or gaps. If there are more, ask again from its `next`.

## The machine

- On a later pass, the belt and the spinner run as on the first, but the gate is shut over a meter that's already treated: nothing is used or recorded there, even in a burst. Any other meter is judged by that pass alone.
- The belt carries up to 4,000 g/s, and takes 4 s to get there from rest or back. So a sharp rise in speed undertreats some meters, and sharp braking wastes salt. The controller speeds the belt up ahead of a heavier stretch.
- The spinner throws up to 14 m, less 4 cm for each km/h. So no speed covers a stretch that's over 1,396 cm.
- Each 3 g of salt is wetted with 1 ml of brine, rounded up on each meter.
- The forecast runs from the truck to the route's end, and counts nothing for a meter that's already treated. It supposes a steady speed, a clear chute and no new burst. In a status, that's the truck's speed, or 40 km/h if it's standing. A meter where the belt would fall short counts for all that it needs.
- Once a meter has been recorded as `hopper_empty`, `salt_will_last` stays false until a refill adds some salt. Once a meter's salt has gone short of brine, so does `brine_will_last`, until a refill adds some brine. Going back doesn't clear either. So at the end of the route, they say whether the latest load did last. If the hopper's last grams were enough for the last meter, within the tolerance, the salt has lasted, even if that meter was driven too fast.

## What's proved

The compiler proves these for every route, load and run of requests. Apart from the first, they begin with a request as it was read, and end with its reply before that's written as JSON. `stet prove --list-claims` prints the exact claims.

**The server stays up.** No datagram can make it panic, and working out a reply always ends.

**No salt or brine goes missing.** What's been spread plus what's left equals what was loaded, to the gram and the milliliter, in every status.

**The record is true.**
- A pass records each meter that it drives once, unless the meter is already treated. A treated meter is never salted again.
- No request changes what's been recorded, or makes a meter's verdict worse.
- Each verdict and cause follows "Why a meter wasn't treated", above. A stretch is treated exactly when all of its meters are.
- A meter is credited with no more salt than the belt got through the chute, and no more width than the spinner threw.

**A tolerance has limits.** No pass treats a meter with less than four fifths of its weight, and a pass always treats one that it gave the full weight and width. A first pass spreads the same salt and brine whatever the tolerance, which never changes during a trip.

**The reports match the record.**
- A status and `stretches` count each meter once, by its best pass, and count the salt of every pass. The pages of `stretches` list every stretch once, in order, with its true state.
- The pages of `gaps` leave out no untreated meter that's been reached, from the one that you ask for. Each gap has the verdict and the cause of its meters.
- `meter` gives all of a meter's records and no others, oldest first.

**The advice is sound.**
- The belt and the spinner can serve a stretch at every speed up to its `max_kmh`, and at none above.
- If you go back to a gap's `back_to_m`, and that's above 0, then driving on at one speed within `max_kmh` treats the gap. That needs a clear chute, salt to spare, and no stop or burst.
- If a status or a forecast says that the salt or the brine will last, it does, however the truck is stopped, blocked or refilled. The truck has to keep to that reply's speed, which is 40 km/h for the status of a standing truck, with no new burst and without going back.
- A load isn't said to last if the untreated road ahead needs more, or if it has run short since some was last added. Gaps behind the truck don't count.

**Each order is carried out once.**
- A caller's next order is carried out if there's room for the caller and the truck can do it. A drive moves the truck by its distance, at its speed, and each other order changes just what the protocol says. No other datagram changes the truck.
- A copy of an order is never carried out again, whatever has arrived in between. It gets the same reply until the caller uses up its next number.
- A refused order is never carried out later, unless it came before its turn.

## What's only tested

- Reading requests, routes and options is only tested, as is handing the options to the truck, writing replies and passing datagrams to and from the socket. The tests send empty, broken and oversized datagrams over real sockets.
- Where the controller sets the belt and the spinner is only tested, and so is just how much salt and brine each meter gets, in a burst or not. A burst adds none if the belt is already at its limit. Every reply to three callers, who repeat and misnumber their orders, is compared with a plain model's, with a tolerance and without.
- That model also checks the reason that a refusal gives, the settings and the route's length in a status, and the belt's limit and lag, whose figures the claims share with the code.
- Tests show that a steady, safe speed treats everything once the belt has started, and that the forecast for such a speed is exactly what goes on to be used.
- Tests show that `back_to_m` is as late as it can be.
- Tests run many callers at once, and ten passes of the largest route, in which the slowest request takes about 0.2 s. Measured by hand, the server then holds about 190 MB.

## Working on it

Run `stet test --scripts` for the tests, and `stet prove` for the proofs. NOTES.md has the rules that must always hold, and the smaller rules that aren't given here.

To follow an order through src/, start at main.stet, which hands each datagram to dispatcher.stet. That gives the order to the truck, whose state is in truck.stet and whose orders are in truck/. For each meter, control.stet sets the belt, machine.stet says what falls, judge.stet picks the cause and record.stet keeps the result. The proofs that cover a whole run of orders are in proofs/.
