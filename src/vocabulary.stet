// The English words that help to read and match paragraphs, and to say why a change matters.
//
// A word that's missing here can hide a change, since these lists decide which numbers are layout
// and what's a fact in a title. With no "dBm" among the units, "noise figure 3.5 dBm" is taken for
// a figure of chapter 3, and may become 4.5 along with it. README.md has more under "Limits".
import unicode

fn set_of(words: Str) -> Set<Text> { Set.of(words.words().map(word => copy word)) }

const numbers = set_of("""
  zero one two three four five six seven eight nine ten eleven twelve thirteen fourteen fifteen
  sixteen seventeen eighteen nineteen twenty thirty forty fifty sixty seventy eighty ninety hundred
  thousand million billion half quarter once twice single dual double twin triple
  """)

const ordinals = set_of("first second third fourth fifth sixth seventh eighth ninth tenth")
const roman_numerals = set_of("I II III IV V VI VII VIII IX X")

const negations =
  set_of("no not never none nor neither cannot without unless except non nothing unable")

// These say little about a requirement's subject.
const fillers = set_of("""
  a an the shall must should will be is are it its of to in on at by for from with within and or
  if when that this as than each any all
  """)

// Along with the fillers, these often begin a sentence.
const openers = set_of("after before during every no once unless upon whenever where while")

// A value often comes next, and a sentence seldom ends with one of these.
const value_leads = set_of("""
  about above approximately at be below between beyond by equal equals exceed exceeding exceeds from
  is least minus most of over plus reach reaches than to under within ± < > ≤ ≥ =
  """)

// A number often comes after these. The second list has those that may end a sentence too.
const abbreviations =
  set_of("para. paras. sec. secs. sect. ref. refs. no. nos. fig. figs. eq. cf. i.e. e.g.")

const final_abbreviations = set_of("No. NO. no. sec. secs. SEC. Fig. fig.")

const note_labels = set_of("note nb warning caution rationale comment remark verification")

// These are compared exactly.
const unit_symbols = set_of("""
  % ° ℃ ℉ ns μs us ms s sec min h hr Hz kHz MHz GHz rpm RPM mm cm m km ft nm NM kt kts mph mg g kg lb
  lbs lbm lbf pph N kN Nm Pa hPa kPa MPa mbar bar psi psia psig psid inHg C F K R degC degF deg
  rad mV V kV VDC VAC Vdc Vac μA mA A mW W kW MW hp shp J kJ Ω kΩ MΩ dB ml mL L gal gpm ppm kB KB
  MB GB kbps Mbps FH msec usec μsec μm mil yd qt μV VA kVA MVA Wh kWh Ah mAh mΩ μF kbit Mbit
  """)

const symbols_in_capitals = Set.of(unit_symbols.map(symbol => symbol.upper_ascii()))

// These are compared in lower case, and may end in an s.
const unit_names = set_of("""
  percent nanosecond microsecond millisecond second minute hour day year cycle hertz millimeter
  millimetre meter metre kilometer kilometre inch inches foot feet mile knot gram kilogram pound
  newton pascal degree celsius fahrenheit kelvin radian millivolt volt milliamp amp ampere watt
  kilowatt joule ohm liter litre gallon bit byte psi psia psig psid torr atm kcas keas kias ktas
  week month
  """)

// These units are everyday words too, as in "A fault" and "Cycle counts".
const everyday_units =
  set_of("a rpm percent second minute hour day week month year cycle meter bit byte")

// The rest tell whose paragraph a number is. All but the engine's acronyms are in lower case, and
// the nouns may end in an s.
const documents = set_of("""
  document manual specification spec standard handbook guide plan datasheet regulation annex
  appendix icd srs sdd sow cfr rtca arinc arp mil std
  """)

const part_names = set_of("section subsection paragraph para clause requirement §")

const numbered_things = set_of("""
  version revision rev release issue edition build baseline number software firmware loader
  bootloader library protocol table figure fig equation drawing part item step note reference ref
  """)

const engine_terms = set_of("""
  EGT TGT ITT TIT MGT EPR PS PT TT TS NH NL NP NG WF FL RPM TLA TRA PLA FADEC EEC ECU HMU FMU FMV
  VSV VBV IGV HP IP LP HPC HPT LPC LPT BIT NVM
  """)

// An engine has sections too, and after these verbs, "see" means "be exposed to".
const engine_sections = set_of("inlet fan compressor combustor turbine exhaust core hot cold")
const auxiliaries = set_of("shall must should will may can cannot not never")

const control_verbs = set_of("""
  limit control regulate govern hold schedule command drive open close reduce increase measure sense
  sample filter monitor compute calculate estimate record log display transmit
  """)

const circumstances = set_of("""
  mode state phase condition case event operation flight cruise climb descent takeoff reverse
  service channel lane order addition turn full
  """)

pub fn is_number(lower: Str) -> Bool { numbers.has(lower) }
pub fn is_negation(lower: Str) -> Bool { negations.has(lower) or lower.ends_with("n't") }
pub fn is_filler(lower: Str) -> Bool { fillers.has(lower) }
pub fn is_opener(lower: Str) -> Bool { openers.has(lower) or is_filler(lower) }
pub fn is_value_lead(lower: Str) -> Bool { value_leads.has(lower) }
pub fn is_abbreviation(word: Str) -> Bool { abbreviations.has(word.lower_ascii()) }
pub fn may_end_sentence(abbreviation: Str) -> Bool { final_abbreviations.has(abbreviation) }
pub fn is_note_label(lower: Str) -> Bool { has_noun(note_labels, lower) }
pub fn is_unit_symbol(word: Str) -> Bool { unit_symbols.has(word) }
pub fn is_symbol_in_capitals(word: Str) -> Bool { symbols_in_capitals.has(word) }
pub fn is_everyday_unit(lower: Str) -> Bool { everyday_units.has(lower.trim_suffix("s")) }

pub fn is_document(lower: Str) -> Bool { has_noun(documents, lower) }
pub fn is_appendix(word: Str) -> Bool { word.lower_ascii() is "appendix" | "annex" }

pub fn names_appendices(lower: Str) -> Bool {
  is_appendix(lower) or lower is "appendices" | "appendixes" | "annexes"
}

pub type Label = tabular | figure

const table_labels: [Str] = ["table", "tables"]
const figure_labels: [Str] = ["figure", "figures", "fig", "figs"]

pub fn label_of(word: Str) -> Label? {
  if table_labels.any(it => word.equals_no_case_ascii(it)) { return :tabular }
  if figure_labels.any(it => word.equals_no_case_ascii(it)) { :figure } else { none }
}

pub fn is_part_name(lower: Str) -> Bool { has_noun(part_names, lower) }
pub fn has_own_numbers(lower: Str) -> Bool { has_noun(numbered_things, lower) }
pub fn is_circumstance(lower: Str) -> Bool { has_noun(circumstances, lower) }
pub fn is_engine_term(word: Str) -> Bool { engine_terms.has(word) }
pub fn is_engine_section(lower: Str) -> Bool { engine_sections.has(lower) }
pub fn is_auxiliary(lower: Str) -> Bool { auxiliaries.has(lower) }
pub fn is_control_verb(lower: Str) -> Bool { control_verbs.has(lower) }

fn has_noun(nouns: Set<Text>, lower: Str) -> Bool {
  nouns.has(lower) or nouns.has(lower.trim_suffix("s"))
}

// Whether a number may well come next in the sentence, as after "within", "the" or "Table".
pub fn awaits_number(lower: Str) -> Bool {
  lower is "per" | "see"
    or is_value_lead(lower)
    or is_opener(lower)
    or is_part_name(lower)
    or has_own_numbers(lower)
    or is_document(lower)
}

pub fn is_roman_numeral(word: Str) -> Bool { roman_numerals.has(word) }

pub fn is_ordinal(word: Str) -> Bool { ordinals.has(word.lower_ascii()) or is_roman_numeral(word) }

// As "nonvolatile" and "unpowered" do.
pub fn has_negating_prefix(lower: Str) -> Bool {
  look_alikes = ["under", "unit", "unif", "union", "uniq", "univ", "until"]
  (lower.starts_with("non") or lower.starts_with("un"))
    and not look_alikes.any(start => lower.starts_with(start))
}

pub fn is_unit(word: Str) -> Bool {
  lower = word.lower_ascii()
  is_unit_symbol(word) or unit_names.has(lower) or unit_names.has(lower.trim_suffix("s"))
}

// Whether a word, as it stands between spaces, is a degree such as °C, or is made of units, such as
// V/s or W/m². An aircraft's A/C isn't.
pub fn is_unit_expression(word: Str) -> Bool {
  if word.starts_with("°") or word.starts_with("º") { return true }

  factors = unicode.split_where(word.replace("\u{b5}", "\u{3bc}"), c => c is '/' | '·' | '*' | '-')
  word is not "A/C" | "N/A"
    and not factors.is_empty()
    and factors.all(factor => is_unit(unicode.trim_where(factor, c => c is '²' | '³')))
}
