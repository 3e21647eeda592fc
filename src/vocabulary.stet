// The English words that help to match paragraphs, and to say why a change matters. A word that's
// missing here can't hide a change, since every token is compared whatever its kind.

fn set_of(words: Str) -> Set<Text> { Set.of(words.words().map(word => copy word)) }

const numbers = set_of("""
  zero one two three four five six seven eight nine ten eleven twelve fifteen twenty thirty forty
  fifty sixty seventy eighty ninety hundred thousand million half once twice single dual triple
  """)

const negations =
  set_of("no not never none nor neither cannot without unless except non nothing unable")

// These say little about a requirement's subject.
const fillers = set_of("""
  a an the shall must should will be is are it its of to in on at by for from with within and or
  if when that this as than each any all
  """)

// These are compared exactly.
const unit_symbols = set_of("""
  % ° ns μs us ms s sec min h hr Hz kHz MHz GHz rpm RPM mm cm m km ft nm NM kt kts mph mg g kg lb
  lbs lbm lbf pph N kN Nm Pa hPa kPa MPa mbar bar psi psia psig psid inHg C F K R degC degF deg
  rad mV V kV VDC VAC Vdc Vac μA mA A mW W kW MW hp shp J kJ Ω kΩ MΩ dB ml mL L gal gpm ppm kB KB
  MB GB kbps Mbps FH
  """)

// These are compared in lower case, and may end in an s.
const unit_names = set_of("""
  percent nanosecond microsecond millisecond second minute hour day year cycle hertz millimeter
  millimetre meter metre kilometer kilometre inch inches foot feet mile knot gram kilogram pound
  newton pascal degree celsius fahrenheit kelvin radian millivolt volt milliamp amp ampere watt
  kilowatt joule ohm liter litre gallon bit byte
  """)

pub fn is_number(lower: Str) -> Bool { numbers.has(lower) }
pub fn is_negation(lower: Str) -> Bool { negations.has(lower) or lower.ends_with("n't") }
pub fn is_filler(lower: Str) -> Bool { fillers.has(lower) }
pub fn is_unit_symbol(word: Str) -> Bool { unit_symbols.has(word) }

pub fn is_unit(word: Str) -> Bool {
  lower = word.lower_ascii()
  is_unit_symbol(word) or unit_names.has(lower) or unit_names.has(lower.trim_suffix("s"))
}
