// Compares the server's answers with a slow, plain spreader that shares none of its code.
import json
import ./coverage { Gaps }
import ./dispatcher { Dispatcher }
import ./route { Route }
import ./samples { road }
import ./status { Status }
import ./truck { Truck }

type Length = Int where 1 <= it <= 40
type Kmh = Int where 1 <= it <= 200
type Percent = Int where 0 <= it <= 100
type Supply = Int where 0 <= it <= 40_000

table Road | width_cm: Int | g_per_m2: Int {
  lane     | 333           | 7
  trunk    | 730           | 20
  pass     | 1_000         | 40
  junction | 1_300         | 10
}

// `again` is the network's copy of an earlier datagram.
type Step = drive(Kmh, Length) | stop | burst(Length) | block(Percent) | again(u8)

data Model {
  roads: List<Road>,  // one for each meter
  salt_g: Int,
  brine_ml: Int,
  feed: Int = 0,
  blocked: Int = 0,
  burst_m: Int = 0,
  verdicts: List<Text> = [],
}

fn Model.drive_meter(edit self, kmh: Int) {
  here = @verdicts.size
  change = 3_600 / kmh
  var setting = 0
  for distance, ahead in @roads[here..] {
    aim_g = (ahead.width_cm * ahead.g_per_m2).ceil_div(100)
      * if distance < @burst_m { 2 } else { 1 }
    setting = max(setting, min((aim_g * kmh * 1_000).ceil_div(3_600), 4_000) - distance * change)
  }

  @feed += (setting - @feed).clamp(-change, change)
  grams = min(@feed * 3_600 / (kmh * 1_000) * (100 - @blocked) / 100, @salt_g)
  @salt_g -= grams
  @brine_ml -= min(grams.ceil_div(3), @brine_ml)
  @burst_m = max(@burst_m - 1, 0)

  (width_cm, g_per_m2) = (@roads[here].width_cm, @roads[here].g_per_m2)
  is_treated = grams * 100 >= width_cm * g_per_m2 and width_cm <= 1_400 - 4 * kmh
  @verdicts.push(
    if is_treated { "treated" } else if grams > 0 { "undertreated" } else { "skipped" }
  )
}

// Returns false for a step that should change nothing.
fn Model.obey(edit self, step: Step) -> Bool {
  match step {
    :drive(kmh, meters) => {
      if @verdicts.size + meters > @roads.size { return false }
      for _ in 0..meters { @drive_meter(kmh) }
    }
    :stop => @feed = 0
    :burst(meters) => @burst_m = max(@burst_m, meters)
    :block(percent) => @blocked = percent
    :again(_) => return false
  }

  true
}

fn ask(edit server: Dispatcher, line: Str) -> Text {
  json.encode(server.answer(line) else panic("there was no reply"))
}

// What a caller would make of all the pages of gaps.
fn verdicts_from_gaps(edit server: Dispatcher, driven_m: Size) -> List<Text> {
  var verdicts: List<Text> = List.filled(driven_m, "treated"), from = 0
  loop {
    page = json.decode<Gaps>(ask(edit server, "gaps {from}"))
    for gap in page.gaps {
      for meter in gap.from_m..gap.to_m { verdicts[meter] = gap.verdict.name }
    }

    from = page.next else return verdicts
  }
}

test "the server agrees with a plain spreader, whatever is repeated" (
  plan: List<(Road, Length)>,
  steps: List<Step>,
  salt_g: Supply,
  brine_ml: Supply,
) {
  stretches = [(Road.trunk, Length(40))] + plan
  route = Route.new(stretches.map(((kind, meters)) => road(meters, kind.width_cm, kind.g_per_m2)))
  var server = Dispatcher.new(Truck.new(route, salt_g, brine_ml))
  var model = Model {
    roads: stretches.flat_map(((kind, meters)) => List.filled(meters, kind)),
    salt_g,
    brine_ml,
  }

  var carried_out: List<Text> = []
  for step in steps {
    number = carried_out.size + 1
    line: Text = match step {
      :drive(kmh, meters) => "ann {number} drive {kmh} {meters}"
      :stop => "ann {number} stop"
      :burst(meters) => "ann {number} burst {meters}"
      :block(percent) => "ann {number} block {percent}"
      :again(index) => if carried_out.is_empty() {
        continue
      } else {
        carried_out[index % carried_out.size]
      }
    }

    _ = ask(edit server, line)
    if model.obey(step) { carried_out.push(line) }

    status = json.decode<Status>(ask(edit server, "status"))
    expect (status.driven_m, status.belt_g_per_s) == (model.verdicts.size, model.feed)
    expect (status.salt_left_g, status.brine_left_ml) == (model.salt_g, model.brine_ml)
  }

  expect verdicts_from_gaps(edit server, model.verdicts.size) == model.verdicts
}
