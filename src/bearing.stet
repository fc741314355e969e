// Bearings as whole seconds, and as the quadrant text that deeds use.

pub const quarter_turn = 324_000
pub const half_turn = 648_000
pub const full_turn = 1_296_000

// Seconds of arc, clockwise from north.
pub type Bearing = Int where 0 <= it < full_turn

// The angle in a quadrant bearing, from the north-south line.
type Deflection = Int where 0 <= it <= quarter_turn

type Quadrant { is_north: Bool, angle: Deflection, is_east: Bool }

pub fn turned(bearing: Bearing, clockwise: Int) -> Bearing {
  claim (result - bearing - clockwise) % 1_296_000 == 0

  (bearing + clockwise).floor_mod(full_turn)
}

pub fn to_degrees(seconds: Int) -> F64 { F64(seconds) / 3600.0 }

// Due east and west count from the north, and due north and south count toward the east.
fn Quadrant.of(bearing: Bearing) -> Quadrant {
  if bearing <= quarter_turn {
    Quadrant { is_north: true, angle: bearing, is_east: true }
  } else if bearing <= half_turn {
    Quadrant { is_north: false, angle: half_turn - bearing, is_east: true }
  } else if bearing < half_turn + quarter_turn {
    Quadrant { is_north: false, angle: bearing - half_turn, is_east: false }
  } else {
    Quadrant { is_north: true, angle: full_turn - bearing, is_east: false }
  }
}

fn Quadrant.bearing(self) -> Bearing {
  from_north = if @is_north { @angle } else { half_turn - @angle }
  if @is_east { from_north } else { turned(0, -from_north) }
}

// Writes a bearing such as N 05°30'00" E.
pub fn text(bearing: Bearing) -> Text {
  // Reading back isn't enough, since `read` could share a mistake, such as east for west.
  claim result.size == 14
  claim result[0] == if 324_000 < bearing < 972_000 { 'S' } else { 'N' }
  claim result[13] == if bearing <= 648_000 { 'E' } else { 'W' }
  spec from_meridian = min(bearing % 648_000, 648_000 - bearing % 648_000)
  claim spells(
    result.bytes[2..12],
    from_meridian / 3600,
    from_meridian / 60 % 60,
    from_meridian % 60,
  )

  quadrant = Quadrant.of(bearing)
  pole = if quadrant.is_north { "N" } else { "S" }
  side = if quadrant.is_east { "E" } else { "W" }
  "{pole} {angle_text(quadrant.angle)} {side}"
}

fn angle_text(angle: Deflection) -> Text {
  claim spells(result, angle / 3600, angle / 60 % 60, angle % 60)

  "{two_digits(angle / 3600)}°{two_digits(angle / 60 % 60)}'{two_digits(angle % 60)}\""
}

fn two_digits(number: Int) -> Text {
  require 0 <= number < 100
  claim result.size == 2 and has_digits(result, 0, number)

  number.zero_pad(2)
}

// Reads N 05°30'00" E, or the same with dashes or spaces, as in N 5-30-00 E and N 5 30 0 E.
pub fn read(source: [u8]) -> Bearing? {
  if source.size < 2 { return none }
  pole = source[0]
  side = source[source.size - 1]
  if pole is not 'N' | 'S' or side is not 'E' | 'W' { return none }

  angle = try read_angle(source[1..source.size - 1].trim())
  Quadrant { is_north: pole == 'N', angle, is_east: side == 'E' }.bearing()
}

fn read_angle(source: [u8]) -> Deflection? {
  claim every angle: Deflection {
    if spells(source, angle / 3600, angle / 60 % 60, angle % 60) { result == some(angle) }
  }

  (degrees, after_degrees) = try read_part(source)
  (minutes, after_minutes) = try read_part(try skip_mark(after_degrees, "°"))
  (seconds, after_seconds) = try read_part(try skip_mark(after_minutes, "'"))
  if after_seconds != "" and after_seconds != "\"" { return none }
  if minutes >= 60 or seconds >= 60 { return none }
  Deflection.of(degrees * 3600 + minutes * 60 + seconds)
}

// Returns a number of one or two digits, and what follows it.
fn read_part(source: [u8]) -> (Int, [u8])? {
  first = try (try source.get(0)).to_digit(10)
  if source.get(1) is some(byte) and byte.to_digit(10) is some(second) {
    return (Int(first) * 10 + second, source[2..])
  }

  (Int(first), source[1..])
}

fn skip_mark(source: [u8], mark: [u8]) -> [u8]? {
  rest = try (source.strip_prefix(mark) else source.strip_prefix("-") else source.strip_prefix(" "))
  rest.trim_start()
}

spec fn has_digits(source: [u8], at: Int, number: Int) -> Bool {
  0 <= at
    and at + 2 <= source.size
    and source[at] == '0' + number / 10
    and source[at + 1] == '0' + number % 10
}

// Whether this is DD°MM'SS". The degree sign takes two bytes.
spec fn spells(source: [u8], degrees: Int, minutes: Int, seconds: Int) -> Bool {
  source.size == 10
    and has_digits(source, 0, degrees)
    and source[2] == 0xc2
    and source[3] == 0xb0
    and has_digits(source, 4, minutes)
    and source[6] == '\''
    and has_digits(source, 7, seconds)
    and source[9] == '"'
}

pub proof fn text_reads_back(seconds: Int) {
  require 0 <= seconds <= 1_295_999

  claim read(text(seconds)) is some(found) and found == seconds
}
