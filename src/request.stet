// Reads the one line of words that a datagram holds.
import ./machine { Blockage, Speed }
import ./route { Distance, Position, StretchNumber }
import ./truck { Load }

pub const max_datagram_size = 512

pub type Caller = Text where 1 <= it.size <= 64

// Any JSON reader can hold a number of this size exactly.
pub type OrderNumber = Int where 1 <= it <= 1_000_000_000_000

pub type Action =
  | drive(kmh: Speed, distance_m: Distance)
  | stop
  | burst(Distance)
  | set_blockage(Blockage)
  | refill(salt_g: Load, brine_ml: Load)
  | back(Position)

// Each caller numbers its orders from 1, so that a repeated datagram can be recognized.
pub data Order { caller: Caller, number: OrderNumber, action: Action }

pub type Request =
  | order(Order)
  | status
  | forecast(Speed)
  | stretches(from: StretchNumber)
  | gaps(from: Position)
  | meter(Position)

pub table Invalid | message: Str {
  request         | "expected status, forecast KMH, stretches [FROM], gaps [METER], meter METER, or CALLER NUMBER ACTION"
  action          | "expected drive KMH METERS, stop, burst METERS, block PERCENT, clear, refill SALT_G BRINE_ML or back METER"
  caller          | "CALLER has to be 1 to 64 bytes"
  order_number    | "NUMBER has to be 1 to 1000000000000"
  speed           | "KMH has to be 1 to 200"
  distance        | "METERS has to be 1 to 1000000"
  blockage        | "PERCENT has to be 0 to 100"
  salt            | "SALT_G has to be 0 to 1000000000"
  brine           | "BRINE_ML has to be 0 to 1000000000"
  stretch_number  | "FROM has to be 1 to 10000"
  position        | "METER has to be 0 to 1000000"
}

// Returns none for a datagram that should get no reply: anything but text that begins with an ASCII
// letter. No reply begins with one, so two of these servers can't be set answering each other.
pub fn parse(datagram: [u8]) -> Request? fails Invalid {
  if not (try datagram.first()).is_letter() { return none }

  words = (try datagram.utf8()).words().list()
  match words {
    ["status"] => :status
    ["forecast", kmh] => :forecast(parse_speed(kmh))
    ["stretches"] => :stretches(1)
    ["stretches", from] => :stretches(parse_stretch_number(from))
    ["gaps"] => :gaps(0)
    ["gaps", from] => :gaps(parse_position(from))
    ["meter", at] => :meter(parse_position(at))
    [caller, number, _, ..] => :order(Order {
      caller: Caller.of(caller) else fail :caller,
      number: OrderNumber.of(whole_number(number, :order_number)) else fail :order_number,
      action: parse_action(words[2..]),
    })
    else => fail :request
  }
}

fn parse_action(words: [Str]) -> Action fails Invalid {
  match words {
    ["drive", kmh, meters] => :drive(parse_speed(kmh), parse_distance(meters))
    ["stop"] => :stop
    ["burst", meters] => :burst(parse_distance(meters))
    ["block", percent] => :set_blockage(parse_blockage(percent))
    ["clear"] => :set_blockage(0)
    ["refill", salt, brine] => :refill(parse_load(salt, :salt), parse_load(brine, :brine))
    ["back", at] => :back(parse_position(at))
    else => fail :action
  }
}

fn parse_speed(word: Str) -> Speed fails Invalid {
  Speed.of(whole_number(word, :speed)) else fail :speed
}

fn parse_distance(word: Str) -> Distance fails Invalid {
  Distance.of(whole_number(word, :distance)) else fail :distance
}

fn parse_blockage(word: Str) -> Blockage fails Invalid {
  Blockage.of(whole_number(word, :blockage)) else fail :blockage
}

fn parse_load(word: Str, otherwise: Invalid) -> Load fails Invalid {
  Load.of(whole_number(word, otherwise)) else fail otherwise
}

fn parse_stretch_number(word: Str) -> StretchNumber fails Invalid {
  StretchNumber.of(whole_number(word, :stretch_number)) else fail :stretch_number
}

fn parse_position(word: Str) -> Position fails Invalid {
  Position.of(whole_number(word, :position)) else fail :position
}

fn whole_number(word: Str, otherwise: Invalid) -> Int fails Invalid {
  word.parse_digits(10) else fail otherwise
}
