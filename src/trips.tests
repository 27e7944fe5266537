// Lets the other tests talk to a dispatcher as a caller does, in lines and JSON.
import json
import ./coverage { Gap, Gaps, StretchReport, Stretches }
import ./dispatcher { Dispatcher, Reply }
import ./forecast { Forecast }
import ./history { History }
import ./judge { Tolerance }
import ./record { Cause, Verdict }
import ./route { Stretch }
import ./samples { truck_on }
import ./status { Status }
import ./truck { Load }

// A fresh server, and a caller named ann who numbers her orders.
pub type Trip { pub readonly server: Dispatcher, next_number: Int = 1 }

pub fn Trip.new(
  stretches: [Stretch],
  salt_g: Load = 100_000,
  brine_ml: Load = 50_000,
  tolerance: Tolerance = 0,
) -> Trip {
  Trip { server: Dispatcher.new(truck_on(stretches, salt_g, brine_ml, tolerance)) }
}

pub fn Trip.ask(edit self, line: Str) -> Text {
  json.encode(@server.answer(line) else panic("there was no reply"))
}

pub fn Trip.order(edit self, action: Str) -> Reply {
  reply = json.decode<Reply>(@ask("ann {@next_number} {action}"))
  if reply is not :invalid(_) { @next_number += 1 }
  reply
}

// Each of these actions has to be done. Returns the status in the last one's reply.
pub fn Trip.after(edit self, actions: Str) -> Status {
  var status = @status()
  for action in actions.split(',') {
    :done(done) = @order(action) else panic("{action} wasn't done")
    status = done.status
  }

  status
}

pub fn Trip.status(edit self) -> Status { json.decode<Status>(@ask("status")) }

pub fn Trip.forecast(edit self, kmh: Int) -> Forecast {
  json.decode<Forecast>(@ask("forecast {kmh}"))
}

// The reports of every page.
pub fn Trip.stretches(edit self) -> List<StretchReport> {
  var reports = List<StretchReport>(), from = 1
  loop {
    page = json.decode<Stretches>(@ask("stretches {from}"))
    reports += page.stretches
    from = page.next else return reports
  }
}

// The gaps of every page, from this meter on.
pub fn Trip.gaps(edit self, from: Int = 0) -> List<Gap> {
  var gaps = List<Gap>(), next = from
  loop {
    page = json.decode<Gaps>(@ask("gaps {next}"))
    gaps += page.gaps
    next = page.next else return gaps
  }
}

pub fn Trip.history(edit self, at: Int) -> History { json.decode<History>(@ask("meter {at}")) }

// The number and the grams of each pass that recorded a meter.
pub fn Trip.passes(edit self, at: Int) -> List<(Int, Int)> {
  @history(at).passes.map(report => (report.pass, report.salt_g))
}

// Each gap's `from_m`, `to_m`, verdict and cause, to compare with a list that's written out.
pub fn outline(gaps: [Gap]) -> List<(Int, Int, Verdict, Cause)> {
  gaps.map(gap => (Int(gap.from_m), Int(gap.to_m), gap.verdict, gap.cause))
}
