test "terms keep their line numbers, past comments and blank lines" {
  terms = parse_terms("# signal\r\n\n -2.5\tgaussian(0.3, 1e-2) 0..1 -1.5..2 # peak\n1 log() 0..1")
  expect terms.size == 2
  expect terms[0] == Term {
    line: 3,
    name: "gaussian(0.3, 1e-2)",
    weight: -2.5,
    factors: [Factor { integrand: :gaussian(0.3, 0.01), axes: Axes.first(2) }],
    domain: [Bounds { low: 0.0, high: 1.0 }, Bounds { low: -1.5, high: 2.0 }],
  }

  expect terms[1].line == 4 and terms[1].plain_integrand() == :log
}

table Ending | text: Str {
  lf         | "\n"
  cr_lf      | "\r\n"
  cr         | "\r"
}

data Line { has_term: Bool, has_comment: Bool, ending: Ending }

test "every term is read with its line's number, however the lines end" (
  lines: List<Line>,
  is_last_open: Bool,
  has_byte_order_mark: Bool,
) {
  var text = if has_byte_order_mark { "\u{feff}" } else { "" }, expected = List<(Size, F64)>()
  for index, line in lines {
    if line.has_term {
      text.add("{index} log() 0..1")
      expected.push((index + 1, F64(index)))
    }

    if line.has_comment { text.add("# 7 log() 0..1") }

    // With nothing between them, a CR and an LF would be one ending.
    if text.ends_with("\r") and line.ending == :lf { text.add(" ") }
    if not (is_last_open and index == lines.size - 1) { text.add(line.ending.text) }
  }

  expect parse_terms(text).map(term => (term.line, term.weight)) == expected
}

fn mistake_in(text: Str) -> Mistake? {
  _ = parse_terms(text) catch invalid { return invalid.mistake }
  none
}

test mistake_in {
  "gaussian(0, 1) 0..1"        => :layout
  "1 log 0..1"                 => :layout
  "1 log( 0..1"                => :layout
  "nan log() 0..1"             => :number
  "1 cosine(1e999) 0..1"       => :number
  "1 cosine(1,) 0..1"          => :number
  "1 cosine(1) 0..inf"         => :number
  "1 sine(1) 0..1"             => :function
  "1 gaussian(1) 0..1"         => :function
  "1 lorentzian(1, 0) 0..1"    => :not_positive
  "1 breit_wigner(-1, 1) 0..1" => :not_positive
  "1 exponential(1) 1..1"      => :bounds
  "1 exponential(1) 2..1"      => :bounds
  "1 exponential(1) 0...5"     => :bounds
  "1 exponential(1) 0 1"       => :bounds
  "1 exponential(1)"           => :dimensions
  "1 log() -1..1"              => :negative_bound
  "1 power(-1) 0..1"           => :divergent
  "1 power(-2) 0..1 0..1"      => :divergent
  "1 cosine(1) -1e308..1e308"  => :scale
  "1e-200 log() 0..1e-200"     => :scale
  "0 log() 0..1"               => none
  "1 power(-1) 0..1 0..1"      => none
  "1 power(-2) 0..1 1..2"      => none
}

// The product of the first two widths has only three digits left.
expect mistake_in("1 power(0) 0..1e-160 0..1e-160 0..1e200") == :scale

expect mistake_in("1 log(){" 0..1".repeat(16)}") is none
expect mistake_in("1 log(){" 0..1".repeat(17)}") == :dimensions

test "a product keeps each factor's axes, and is named with its brackets as written" {
  term = parse_terms("5 gaussian(0,1)[3,  1]*power(-1) [2]  *  cosine( 2 )-1..1 1..2 0..1")[0]
  expect term.name == "gaussian(0,1)[3,  1] * power(-1)[2] * cosine( 2 )"
  expect term.factors == [
    Factor { integrand: :gaussian(0.0, 1.0), axes: Axes { bits: 0b101 } },
    Factor { integrand: :power(-1.0), axes: Axes { bits: 0b010 } },
    Factor { integrand: :cosine(2.0), axes: Axes { bits: 0b111 } },
  ]
}

fn is_plain(text: Str) -> Bool { parse_terms(text)[0].plain_integrand() is not none }

test is_plain {
  "1 log() 0..1 0..1"       => true
  "1 log()[2, 1] 0..1 0..1" => true
  "1 log()[2] 0..1 0..1"    => false
  "1 log() * log() 0..1"    => false
}

test mistake_in {
  "1 log()[] 0..1"                           => :axis
  "1 log()[ ] 0..1"                          => :axis
  "1 log()[1, 2, 1] 0..1 0..1"               => :axis
  "1 log()[1,] 0..1 0..1"                    => :axis
  "1 log()[1 2] 0..1 0..1"                   => :axis
  "1 log()[1.5] 0..1 0..1"                   => :axis
  "1 log()[0] 0..1"                          => :axis
  "1 log()[-1] 0..1"                         => :axis
  "1 log() * log()[2] 0..1"                  => :axis
  "1 log()[99999999999999999999] 0..1"       => :axis
  "1 log()[1 0..1"                           => :axis
  "1 * log() 0..1"                           => :layout
  "1 *log() 0..1"                            => :layout
  "1* log() 0..1"                            => :layout
  "1 log() * 0..1"                           => :layout
  "1 log() *"                                => :layout
  "1 log()**log() 0..1"                      => :layout
  "1 log() * * log() 0..1"                   => :layout
  "1 log() * [1] 0..1"                       => :layout
  "1 0..1"                                   => :layout
  "1 log() log() 0..1"                       => :bounds
  "1 log() * sine(1) 0..1"                   => :function
  "1 log()[1] * cosine(1) 0..1 -1..1"        => none
  "1 cosine(1) * log()[2] 0..1 -1..1"        => :negative_bound
  "1 cosine(1) * power(2)[1, 2] 0..1 -1..1"  => :negative_bound
  "1 power(-1.5) * power(1) 0..1"            => none
  "1 power(-1)[2] 0..1 0..1"                 => :divergent
  "1 power(-1)[2] 0..1 1..2"                 => none
  "1 power(-1)[1] * power(5) 0..1 0..1"      => :divergent
  "1 power(-0.5)[1] * power(-1.5) 0..1 0..1" => :divergent
  "1 power(1)[1] * power(-2.5) 0..1 0..1"    => none
}

expect mistake_in("1 log(){" * log()".repeat(7)} 0..1") is none
expect mistake_in("1 log(){" * log()".repeat(8)} 0..1") == :factors
expect mistake_in("1 log()[16]{" 0..1".repeat(16)}") is none

test mistake_in {
  "2.2250738585072014e-308 log() 0..1"    => none
  "0 cosine(2.225073858507201e-308) 0..1" => :too_small
  "1e-99999999999999999999 log() 0..1"    => :too_small
  "-0.0E-99999999999999999999 log() 0..1" => none
  "1 gaussian(0, 1e-400) 0..1"            => :too_small
  "1 gaussian(0, 0e-400) 0..1"            => :not_positive
  "1 log() 0..1e-400"                     => :too_small
  "1 power(-1) 1e-400..1"                 => :too_small
}

// Where a term has a number. The weight is 0 elsewhere, so that any volume is allowed.
table Place   | template: Str {
  weight      | "? cosine(1) 0..1"
  center      | "0 gaussian(?, 1) 0..1"
  width       | "0 lorentzian(0, ?) 0..1"
  mass        | "0 breit_wigner( ? , 1) 0..1"
  later_power | "0 log() * power(?)[2] 0..1 0..1"
  low         | "0 cosine(1) 0..1 ?..1"
  high        | "0 cosine(1) -1..?"
}

fn Place.number_in(self, term: Term) -> F64? {
  match (self, term.factors[term.factors.size - 1].integrand) {
    (:weight, _) => term.weight
    (:center, :gaussian(center, _)) => center
    (:width, :lorentzian(_, width)) => width
    (:mass, :breit_wigner(mass, _)) => mass
    (:later_power, :power(exponent)) => exponent
    (:low, _) => term.domain[1].low
    (:high, _) => term.domain[0].high
    else => none
  }
}

// Ways to write the digit over 10 to this power.
fn spellings(digit: Int, places: Size) -> List<Text> {
  [
    "{digit}e-{places}",
    "+{digit}000.E-{places + 3}",
    "0.{"0".repeat(places - 1)}{digit}",
    "00.{"0".repeat(places + 10)}{digit}0e+11",
  ]
}

type Digit = Int where 0 <= it <= 9
type Places = Int where 300 <= it <= 340

test "a tiny number is read with all of its digits, or else is refused as too small" (
  digit: Digit,
  places: Places,
  is_negative: Bool,
) {
  is_too_small = digit != 0 and (places > 308 or (places == 308 and digit <= 2))
  for place in Place.all {
    must_be_positive = place is :width | :mass
    if must_be_positive and (is_negative or digit == 0) { continue }
    for spelling in spellings(digit, places) {
      written = if is_negative { "-{spelling.trim_prefix("+")}" } else { spelling }
      text = place.template.replace("?", written)
      if is_too_small {
        expect mistake_in(text) is some(mistake) and "{mistake.message}".contains("too small")
      } else {
        expect place.number_in(parse_terms(text)[0])
          == F64.from_decimal(if is_negative { -digit } else { digit }, -places)
      }
    }
  }
}
