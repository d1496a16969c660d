// The terms of the sum, and how they're written: `2.5 gaussian(0.3, 0.01) * log()[2] 0..1 0..1`.
import ./divergence
import ./factor { Axes, Factor, Factors }
import ./integrand { Integrand, Positive }

// A region in n dimensions takes over 2^n evaluations, so more than this isn't practical.
pub const max_dimensions = 16

pub data Bounds { low: F64, high: F64 } where low < high
pub type Domain = List<Bounds> where 1 <= it.size <= max_dimensions

pub data Term {
  line: Size,
  name: Text,  // The factors, each as it was written.
  weight: F64,
  factors: Factors,
  domain: Domain,
}

// A term is plain if it's one function of all its axes. Any other is a product, and gives none.
pub fn Term.plain_integrand(self) -> Integrand? {
  if @factors is [only] and only.axes == Axes.first(@domain.size) { only.integrand } else { none }
}

// The weight times the domain's volume, which turns the function's mean into the term's value.
pub fn Term.scale(self) -> F64 {
  var scale = @weight
  for bounds in @domain { scale *= bounds.high - bounds.low }
  scale
}

// Whether each product on the way to the scale has a double's full precision.
fn Term.is_scale_in_range(self) -> Bool {
  var scale = @weight.abs()
  for bounds in @domain {
    scale *= bounds.high - bounds.low
    if not F64.smallest_normal() <= scale <= F64.max_value() { return false }
  }

  true
}

pub table Mistake | message: LogLine {
  layout          | "expected WEIGHT FUNCTION(PARAMETERS) LOW..HIGH, with a factor on each side of any *"
  number          | "the weight, parameters and bounds must be finite numbers"
  too_small       | "a number is too small for a double: it must be 0, or at least about 2.2e-308 in size"
  function        | "no built-in function has that name and number of parameters (see --help)"
  not_positive    | "a width or a mass must be above 0"
  factors         | "a term can't have more than eight factors"
  axis            | "expected [AXIS, ...], with each axis given once, as a whole number from 1 to the number of bounds"
  bounds          | "expected bounds LOW..HIGH, with LOW below HIGH"
  dimensions      | "expected 1 to 16 bounds, one for each dimension"
  negative_bound  | "the bounds of power and log can't be below 0"
  divergent       | "the integral diverges at 0"
  scale           | "the weight times the domain's volume is too large or too small for a double"
}

pub data InvalidLine { line: Size, mistake: Mistake }

// Reads one term from each line. A # begins a comment, and blank lines are skipped.
pub fn parse_terms(text: Str) -> List<Term> {
  // A line ends in LF, CR LF or a lone CR, and `lines` knows only the first two.
  with_lf = text.replace("\r\n", "\n").replace("\r", "\n")
  var terms = List<Term>()
  for index, written in with_lf.lines() {
    line = index + 1
    content = written.cut('#').0
    if content.is_blank() { continue }
    terms.push(parse_term(content, line) catch mistake { fail InvalidLine { line, mistake } })
  }

  terms
}

fn parse_term(text: Str, line: Size) -> Term {
  weight = text.cut('(').0.words().first() else fail Mistake.layout
  if weight.has('*') { fail Mistake.layout }
  (written, tail) = cut_factors(text.trim_start()[weight.size..])
  integrands = written.map(factor => parse_integrand(factor.name, factor.parameters))
  domain = Domain.of(tail.words().map(word => parse_bounds(word))) else fail Mistake.dimensions
  listed = List.filled_by(written.size, i => {
    Factor { integrand: integrands[i], axes: parse_axes(written[i].axes, domain.size) }
  })

  factors = Factors.of(listed) else fail Mistake.factors
  check_integrable(factors, domain)
  term = Term {
    line,
    name: written.map(factor => factor.shown()).join(" * "),
    weight: parse_number(weight),
    factors,
    domain,
  }

  if term.weight != 0.0 and not term.is_scale_in_range() { fail Mistake.scale }
  term
}

// The parts of `name(parameters)[axes]`.
data WrittenFactor { name: Str, parameters: Str, axes: Str? }

fn WrittenFactor.shown(self) -> Text {
  call = "{@name}({@parameters})"
  if @axes is some(axes) { "{call}[{axes}]" } else { call }
}

// Returns the factors that the text starts with, and what follows them.
fn cut_factors(text: Str) -> (List<WrittenFactor>, Str) {
  var factors = List<WrittenFactor>(), rest = text
  loop {
    (factor, after) = cut_factor(rest)
    factors.push(factor)
    rest = after.trim_start().strip_prefix("*") else return (factors, after)
  }
}

fn cut_factor(text: Str) -> (WrittenFactor, Str) {
  (head, some(rest)) = text.cut('(') else fail Mistake.layout
  (parameters, some(tail)) = rest.cut(')') else fail Mistake.layout
  [name] = head.words().list() else fail Mistake.layout
  if name.has('*') { fail Mistake.layout }

  bare = WrittenFactor { name, parameters, axes: none }
  opened = tail.trim_start().strip_prefix("[") else return (bare, tail)
  (axes, some(after)) = opened.cut(']') else fail Mistake.axis
  (WrittenFactor { ..bare, axes }, after)
}

fn parse_axes(written: Str?, dimensions: Size) -> Axes {
  list = written else return Axes.first(dimensions)
  var axes = Axes {}
  for item in list.split(',') {
    number = item.trim().to_int() else fail Mistake.axis
    if not 1 <= number <= dimensions or axes.has(number - 1) { fail Mistake.axis }
    axes = axes.with_axis(number - 1)
  }

  axes
}

fn parse_integrand(name: Str, parameters: Str) -> Integrand {
  numbers: List<F64> = if parameters.is_blank() {
    []
  } else {
    parameters.split(',').map(text => parse_number(text))
  }

  match (name, numbers[..]) {
    ("gaussian", [center, width]) => :gaussian(center, positive(width))
    ("lorentzian", [center, width]) => :lorentzian(center, positive(width))
    ("breit_wigner", [mass, width]) => :breit_wigner(positive(mass), positive(width))
    ("exponential", [rate]) => :exponential(rate)
    ("cosine", [frequency]) => :cosine(frequency)
    ("power", [exponent]) => :power(exponent)
    ("log", []) => :log
    else => fail Mistake.function
  }
}

fn parse_bounds(word: Str) -> Bounds {
  (from, some(to)) = word.cut_text("..") else fail Mistake.bounds
  if to.starts_with(".") { fail Mistake.bounds }  // 0...5 could end at 5 or at .5.
  (low, high) = (parse_number(from), parse_number(to))
  if not low < high { fail Mistake.bounds }
  Bounds { low, high }
}

// Below its normal range a double loses digits, and at last comes to 0. So only the text can say
// whether 0 was meant.
fn parse_number(text: Str) -> F64 {
  number = text.trim().to_float() else fail Mistake.number
  if number.abs() < F64.smallest_normal() and not is_written_as_zero(text) {
    fail Mistake.too_small
  }

  number
}

fn is_written_as_zero(number: Str) -> Bool {
  before_exponent = number.cut('e').0.cut('E').0
  not before_exponent.bytes.any(byte => byte is '1'..='9')
}

fn positive(number: F64) -> Positive { Positive.of(number) else fail Mistake.not_positive }

fn check_integrable(factors: Factors, domain: Domain) {
  not_negative = Axes.matching(domain, bounds => bounds.low >= 0.0)
  for factor in factors {
    if factor.integrand is :power(_) | :log and not factor.axes.is_within(not_negative) {
      fail Mistake.negative_bound
    }
  }

  from_zero = Axes.matching(domain, bounds => bounds.low == 0.0)
  if divergence.diverges(factors, from_zero) { fail Mistake.divergent }
}
