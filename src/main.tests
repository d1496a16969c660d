// These tests run the real main on a simulated machine.
import server/scenarios { CommandResult, run_command, start_command }

fn with_tool(scene: fn()) {
  terms = "# a smooth term and a peak\n3 power(2) 0..2\n-1e3 gaussian(0.3, 1e-4) 0..1\n"
  scenarios.run(main, autostart: false, files: [("terms", terms)], scene)
}

fn refusal(message: Str) -> CommandResult {
  CommandResult { exit_code: 2, stderr: "integrate: {message}\n" }
}

fn printed_number(stdout: Str, label: Str) -> F64 {
  line = stdout.lines().first_where(line => line.starts_with(label)) else panic("it's printed")
  line.trim_prefix(label).trim().to_float() else panic("it's a number")
}

type Tolerance = absolute(F64) | relative(F64)

fn Tolerance.option(self) -> Text {
  match self {
    :absolute(error) => "-t {error}"
    :relative(fraction) => "-r {fraction}"
  }
}

fn Tolerance.for_total(self, total: F64) -> F64 {
  match self {
    :absolute(error) => error
    :relative(fraction) => fraction * total.abs()
  }
}

// Whether a run with this tolerance succeeds, and meets it both by its printed error and in truth.
fn meets(input: Str, tolerance: Tolerance, exact: F64, options: Str = "") -> Bool {
  run = run_command("{tolerance.option()} {options}", input: input)
  total = printed_number(run.stdout, "total")
  run.exit_code == 0
    and printed_number(run.stdout, "error") <= tolerance.for_total(total)
    and total.is_near(exact, tolerance.for_total(exact))
}

// Whether the run's printed error covers the distance from its total to the true one.
fn covers_miss(run: CommandResult, exact: F64) -> Bool {
  printed_number(run.stdout, "total").is_near(exact, printed_number(run.stdout, "error"))
}

// What a run prints, and its exit code.

test "a run prints each term, the total and the evaluations" with scenarios {
  // The exact contributions are 8 and -√(2π) / 10, which is -0.25066282746310005.
  stdout = """
    line  weight  function                        contribution     error  evaluations
       2       3  power(2)              8.0000000000000000e+00  9.51e-14           15
       3   -1000  gaussian(0.3, 1e-4)  -2.5066282746310048e-01  5.90e-10          675

    total        7.749337172536899
    error        5.898598226593661e-10
    evaluations  690
    status       tolerance met

    """
  with_tool(() => {
    expect run_command("terms -t 1e-9 -j 1") == CommandResult { stdout }
  })
}

test "a product has one row, and its first estimate costs what a plain term's does" with scenarios {
  input = "0 gaussian(0,1)[2, 1]*power(2)[1] 0..1 0..1\n0 exponential(1)[1] 0..1\n"
  stdout = """
    line  weight  function                                     contribution     error  evaluations
       1       0  gaussian(0,1)[2, 1] * power(2)[1]  0.0000000000000000e+00  0.00e+00           17
       2       0  exponential(1)[1]                  0.0000000000000000e+00  0.00e+00           15

    total        0
    error        0
    evaluations  32
    status       tolerance met

    """
  with_tool(() => {
    expect run_command("-t 1e-6 -j 1", input: input) == CommandResult { stdout }

    cube = "1 cosine(4.3)[1] * exponential(-1)[2] * power(2)[3] 0..1 0..1 0..1\n"
    expect run_command("-t 1e-3 --max-evaluations 32", input: cube)
      == refusal("--max-evaluations must be at least 33, to sample each term once")
  })
}

test "a term with no weight takes one estimate, even in 16 dimensions or with a pole"
    with scenarios {
  terms = "# switched off\n\n0 cosine(1){" 0..1".repeat(16)}\n0 power(-0.5) 0..4  # a pole\n"
  stdout = """
    line  weight  function               contribution     error  evaluations
       3       0  cosine(1)    0.0000000000000000e+00  0.00e+00        66081
       4       0  power(-0.5)  0.0000000000000000e+00  0.00e+00           15

    total        0
    error        0
    evaluations  66096
    status       tolerance met

    """
  with_tool(() => {
    scenarios.write_file("terms.txt", terms)
    expect run_command("terms.txt --tolerance 1e-6 --threads 2") == CommandResult { stdout }
  })
}

test "a run that misses the tolerance says why, and exits with 1" with scenarios {
  with_tool(() => {
    poor = run_command("terms -t 1e-9 -j 2 --max-evaluations 100")
    expect poor.exit_code == 1 and poor.stdout.contains("evaluations  90\n")
    expect poor.stdout.ends_with("NOT met: the budget of evaluations ran out\n")

    strict = run_command("- -t 1e-30", input: "1 exponential(1) 0..1")
    expect strict.exit_code == 1 and strict.stdout.contains("total        1.71828182845904")
    expect strict.stdout.ends_with("NOT met: double precision can't reach it\n")
  })
}

test "output that nobody reads exits with 3" with scenarios {
  with_tool(() => {
    process = start_command("terms -t 1")
    process.close_output()
    expect process.wait_for_exit(1m) == 3
  })
}

test "the help shows how to write a product" with scenarios {
  with_tool(() => {
    help = run_command("--help").stdout
    example = help.lines().first_where(line => line.contains("] * ")) else panic("it has one")
    expect run_command("-t 1e-9", input: example).exit_code == 0
  })
}

// Input, and what is refused.

test "a lone CR ends a comment, and counts in line numbers" with scenarios {
  input = "0 power(2) 0..1 # a\r0 power(3) 0..1\r\n\r0 log() 0..1\n"
  stdout = """
    line  weight  function            contribution     error  evaluations
       1       0  power(2)  0.0000000000000000e+00  0.00e+00           15
       2       0  power(3)  0.0000000000000000e+00  0.00e+00           15
       4       0  log()     0.0000000000000000e+00  0.00e+00           15

    total        0
    error        0
    evaluations  45
    status       tolerance met

    """
  with_tool(() => {
    expect meets("1 power(2) 0..1 # a\r1 power(3) 0..1", :relative(1e-3), 7.0 / 12.0)
    expect run_command("-r 1e-3 -j 1", input: input) == CommandResult { stdout }
  })
}

test "bad input is refused with 2" with scenarios {
  with_tool(() => {
    expect run_command("x -t 1") == refusal("\"x\": no such file or folder")
    expect run_command("-t 1", input: "# nothing\n") == refusal("the input has no terms")
    expect run_command("-t 1", input: "\n1 power(-1) 0..1")
      == refusal("line 2: the integral diverges at 0")
    expect run_command("-t 1", input: "1 exponential(1000) 0..1")
      == refusal("line 1: the term is out of double precision's range")
    expect run_command("terms -t 1 --max-evaluations 29")
      == refusal("--max-evaluations must be at least 30, to sample each term once")
    for options in ["", "-t 0", "-t -1", "-t nan", "-t inf", "-t 1 -j 0", "-t 1 -j 257"] {
      expect run_command("terms {options}").exit_code == 2
    }
  })
}

test "input with only comments and blank lines is refused for having no terms" with scenarios {
  with_tool(() => {
    expect run_command("-t 1e-3", input: "# only a comment\n\n")
      == refusal("the input has no terms")
  })
}

test "a product that's written wrongly or diverges is refused, with its line" with scenarios {
  (term, word) = each(
    ("1 gaussian(0, 1)[1] * cosine(2)[3] 0..1 0..1", "axis"),
    ("1 log() * 0..1", "factor"),
    ("1 log(){" * log()".repeat(8)} 0..1", "factors"),
    ("1 cosine(1)[1] * log()[2] 0..1 -1..1", "below"),
    ("1 power(-0.7)[1] * power(-0.2)[1] * power(-0.1)[1] 0..1 0..1", "diverges"),
  )
  with_tool(() => {
    run = run_command("-t 1e-3", input: "1 power(-1.5) * power(1) 0..1\n{term}\n")
    expect run.exit_code == 2 and run.stdout == ""
    expect run.stderr.starts_with("integrate: line 2: ") and run.stderr.contains(word)
  })
}

test "a number that's too small for a double is refused, with its line" with scenarios {
  (input, line) = each(
    ("1e-330 exponential(1) 0..690\n", 1),
    ("0e-400 power(0) 0..1\n1e300 power(0) 0..1e-320\n", 2),
  )
  with_tool(() => {
    run = run_command("-r 1e-9", input: input)
    expect run.exit_code == 2 and run.stdout == ""
    expect run.stderr.starts_with("integrate: line {line}: ") and run.stderr.contains("too small")
  })
}

test "a term that's out of range is refused, and no other term's result is printed" with scenarios {
  term = each("exponential(1000) 0..1", "exponential(-1) 0..1e300", "power(-1) 1e-300..1")
  with_tool(() => {
    expect run_command("-t 1e-3", input: "1 log() 0..1\n1 {term}\n")
      == refusal("line 2: the term is out of double precision's range")
  })
}

test "a fraction that isn't above 0 and below 1 is refused, and so is no tolerance at all"
    with scenarios {
  input = "3 exponential(-2) 0..1\n"
  with_tool(() => {
    for fraction in ["1", "0", "-0", "-0.5", "1.5", "1e-400", "nan", "inf", "-inf", "1%", ""] {
      for option in ["--relative", "-r", "-t 1 -r"] {
        run = run_command("{option} {fraction}", input: input)
        expect run.exit_code == 2 and run.stdout == "" and run.stderr.contains("--relative")
      }
    }

    expect run_command("-j 1", input: input)
      == refusal("--tolerance or --relative is needed (see --help)")
  })
}

// The budget.

test "a budget of one estimate gets that estimate, with an error that covers its miss"
    with scenarios {
  input = "1 cosine(4.3) 0..1 0..1 0..1"
  with_tool(() => {
    run = run_command("-t 1e-3 --max-evaluations 33", input: input)
    expect run.exit_code == 1 and run.stdout.contains("evaluations  33\n")
    expect run.stdout.ends_with("NOT met: the budget of evaluations ran out\n")

    expect printed_number(run.stdout, "total").is_near(0.026595283, 1e-9)
    expect covers_miss(run, 0.058161101)

    expect run_command("-t 1e-3 --max-evaluations 32", input: input)
      == refusal("--max-evaluations must be at least 33, to sample each term once")
  })
}

test "one halving isn't enough for a success on a peak in a wide box" with scenarios {
  input = "1 breit_wigner(1.2, 0.8) 0..15 0..15\n"
  with_tool(() => {
    run = run_command("-r 1e-2 -j 1 --max-evaluations 51", input: input)
    expect run.exit_code == 1
    expect covers_miss(run, 6.145601)
  })
}

// Relative tolerances.

test "a relative tolerance gets the digits of a tiny product, and of a huge sum below 0"
    with scenarios {
  tiny = "1e-9 breit_wigner(91.19, 2.495)[1] * power(2)[2] 6400..10000 0..1\n"
  huge = "-1e30 gaussian(0.5, 0.2) 0..1 0..1\n1 lorentzian(0.5, 0.01) 0..1 0..1 0..1 0..1 0..1\n"
  with_tool(() => {
    expect meets(tiny, :relative(1e-6), 4.232777949684e-12, "-j 1")

    // The budget is far too small for six digits of the second term.
    expect meets(huge, :relative(1e-6), -2.451235405004e29, "-j 4 --max-evaluations 1000000")
  })
}

test "with both tolerances, the larger one counts" with scenarios {
  (input, exact) = ("3 exponential(-2) 0..1\n", 1.296997075145)
  with_tool(() => {
    expect meets(input, :relative(1e-8), exact, "-t 1e-30")
    expect meets(input, :absolute(1e-8), exact, "-r 1e-30")
    expect run_command("terms -j 1 -t 1e-4 -r 1e-9") == run_command("terms -j 1 -t 1e-4")
    expect run_command("terms -j 1 -t 1e-9 -r 1e-4") == run_command("terms -j 1 --relative 1e-4")
  })
}

test "a sum with no weight meets a relative tolerance at once" with scenarios {
  stdout = """
    line  weight  function                  contribution     error  evaluations
       1       0  gaussian(0, 1)  0.0000000000000000e+00  0.00e+00           15

    total        0
    error        0
    evaluations  15
    status       tolerance met

    """
  with_tool(() => {
    expect run_command("-r 1e-3 -j 1", input: "0 gaussian(0, 1) 0..1\n") == CommandResult { stdout }
  })
}

test "a sum that's really 0 fails a relative tolerance, unless an absolute one is given too"
    with scenarios {
  input = "1 log() 0..1\n1 power(0) 0..1\n"
  with_tool(() => {
    alone = run_command("-r 1e-6 -j 1", input: input)
    expect alone.exit_code == 1
    expect covers_miss(alone, 0.0)
    expect meets(input, :absolute(1e-9), 0.0, "-r 1e-6 -j 4")
  })
}

test "a relative tolerance that doubles can't reach gets the best answer, and exits with 1"
    with scenarios {
  with_tool(() => {
    run = run_command("-r 1e-30 -j 1", input: "3 exponential(-2) 0..1\n")
    expect run.exit_code == 1 and printed_number(run.stdout, "total").is_near(1.296997075145, 1e-12)
    expect run.stdout.ends_with("NOT met: double precision can't reach it\n")
  })
}

// Rules that agree by accident.

test "smooth terms whose first two rules agree by accident end within the tolerance"
    with scenarios {
  (input, tolerance, exact) = each(
    ("1 cosine(4.3) 0..1 0..1 0..1", 1e-3, 0.058161101),
    ("1 lorentzian(0.25, 0.1) 0..1 0..1", 1e-3, 0.095776810),
    ("1 breit_wigner(1.3, 0.9) 0..1 0..1 0..1", 1e-6, 0.626844312),
    ("1 gaussian(0.4, 0.65) 0..1 0..1 0..1 0..1 0..1", 1e-6, 0.593083887),
    (
      "120 breit_wigner(91.19, 2.495) 0..1e6\n-26.2 cosine(3.3) 0..1 0.1605..1 0..1",
      3e-4,
      -1.100730055,
    ),
  )
  threads = each(1, 4)
  with_tool(() => {
    expect meets(input, :absolute(tolerance), exact, "-j {threads}")
  })
}

test "halves whose own rules agree, but which are far from their parent, aren't taken as exact"
    with scenarios {
  tuned = "1 cosine(4.2510756650856765) 0..2 0..1 0..1"
  with_tool(() => { expect meets(tuned, :absolute(1e-6), 0.040678104) })
}

test "halves whose rules agree by chance under coarse rounding aren't taken as exact"
    with scenarios {
  with_tool(() => {
    run = run_command("-t 2 -j 1", input: "1 gaussian(0, 1){" -3e13..7e24".repeat(3)}")
    expect covers_miss(run, 15.749610)
  })
}

// Peaks and wide bounds.

test "a peak that the first samples miss is found, though the total starts at 0" with scenarios {
  (input, exact) = each(
    ("1 gaussian(0.3, 1e-6) 0..1", 2.506628275e-6),
    ("-1e-40 gaussian(0.3, 1e-5) 0..1 0..1", -6.283185307e-50),
    ("1 gaussian(0.3, 1e-3) * gaussian(0.31, 1e-3) 0..1", 2.461573958e-14),
  )
  options = "-j {each(1, 4)}"
  with_tool(() => { expect meets(input, :relative(1e-6), exact, options) })
}

test "a peak in a wide box comes to its true total" with scenarios {
  (input, fraction, exact) = each(
    ("1 breit_wigner(0.7, 0.5) 0..20 0..11", 1e-3, 6.9425242),
    ("1 breit_wigner(1.2, 0.8) 0..15 0..15", 1e-2, 6.1456010),
    ("1 gaussian(1.3, 0.8) 0..20 0..20", 0.1, 3.6132835),
    ("1 breit_wigner(2.7, 2.2) -1..99 -1..0 -1..99", 1e-2, 6.5986288),
  )
  options = "-j {each(1, 4)}"
  with_tool(() => { expect meets(input, :relative(fraction), exact, options) })
}

test "a term is found beside a bound that's tiny compared with the other one" with scenarios {
  (input, exact) = each(
    ("1 gaussian(125, 0.004) 120..1e18", 0.010026513),
    ("1 power(-2) 1..1e20", 1.0),
    ("1 power(-1) 1e-20..1", 46.051701860),
  )
  with_tool(() => { expect meets(input, :absolute(1e-6), exact) })
}

test "a peak that's lost in the rounding of wide bounds is left in the error" with scenarios {
  (input, exact) = each(
    ("1 gaussian(0, 1) -1e20..1e20", 2.506628275),
    ("1 gaussian(100, 1) -1e20..200", 2.506628275),
    ("1 exponential(1) -1e20..0", 1.0),
    ("1 gaussian(0, 1)[1] * power(1)[2] -1e20..1e20 0..2", 5.013256549),
    ("1e11 gaussian(0, 1) * gaussian(10, 1) -1e20..1e20", 2.461573958),
  )
  with_tool(() => {
    run = run_command("-t 1e-6", input: input)
    expect run.stdout.ends_with("NOT met: double precision can't reach it\n")
    expect covers_miss(run, exact)
  })
}

test "a peak that's lost in the rounding of wide bounds fails even a loose tolerance"
    with scenarios {
  with_tool(() => {
    run = run_command("-t 1e-3 -j 1", input: "1 gaussian(0, 1) -1e20..1e20\n")
    expect run.exit_code == 1
    expect covers_miss(run, 2.5066283)
  })
}

test "a peak that's lost in rounding is left in the error, though its regions are in piles"
    with scenarios {
  with_tool(() => {
    run = run_command("-t 1e3 -j 1", input: "1 breit_wigner(10, 1e-8) -1e19..200 0..1")
    expect run.exit_code == 1
    expect covers_miss(run, 3.1415927e7)
  })
}

// Products.

test "a resonance times a flux adds up with a plain term" with scenarios {
  input = "1e6 breit_wigner(91.19, 2.495) * power(-1) * log() 100..1e6\n-2 gaussian(0.5, 0.1) 0..1"
  with_tool(() => {
    expect meets(input, :absolute(1e-8), 14.732994132343, "-j 1")
  })
}

test "products with narrow peaks, hidden peaks and poles come to their true totals" with scenarios {
  (input, tolerance, options, exact) = each(
    (
      "1e6 gaussian(0.3, 1e-6)[2] * exponential(-2)[3, 1] 0..1 0..1 0..1\n",
      1e-6,
      "-j 4 --max-evaluations 10000000",
      0.468517069476,
    ),
    (
      "1e14 gaussian(0.3, 1e-3)*gaussian(0.31, 1e-3) 0..1\n1 power(3) * exponential(-1) 0..1e20\n",
      1e-6,
      "-j 1",
      8.461573958462,
    ),
    (
      """
        1 power(-0.5)[1] * power(-1) 0..1 0..1
        1 power(1)[1] * power(-2.5) 0..1 0..1
        1 log()[1] * cosine(2)[2] 0..1 -1..1 0..3
        """,
      1e-4,
      "-j 4",
      2.971567609486,
    ),
  )
  with_tool(() => { expect meets(input, :absolute(tolerance), exact, options) })
}

test "a product that only just converges gets its best answer, with the rest in its error"
    with scenarios {
  with_tool(() => {
    run = run_command("-t 1e-6", input: "1 power(-0.5) * power(-0.49999999999) 0..1")
    expect run.stdout.ends_with("NOT met: double precision can't reach it\n")
    expect covers_miss(run, 0.99e11)
  })
}

test "products of logs that are 0 in the middle of their bounds don't stall" with scenarios {
  logs = "log()[2] * log()[3] * log()[4]"
  (input, tolerance, exact) = each(
    ("1 exponential(-1)[1] * {logs} 0..1 0..2 0..2 0..2", 1e-2, -0.1461101),
    ("1 power(-3)[1] * log()[2] * log()[3] 1e6..1e7 0..2 0..2", 1e-3, 1.8643413e-13),
  )
  with_tool(() => {
    expect meets(input, :relative(tolerance), exact, "-j 1 --max-evaluations 10000000")
  })
}

test "a product of only logs, each 0 in the middle of its bounds, doesn't stall" with scenarios {
  input = "1 log()[1] * log()[2] * log()[3] * log()[4] 0..2 0..2 0..2 0..2"
  with_tool(() => {
    expect meets(input, :absolute(1e-2), 0.1418536, "-j 4 --max-evaluations 10000000")
  })
}

// Underflow.

test "what underflows before it's weighted is left in the error" with scenarios {
  (input, exact) =
    each(("1e300 gaussian(0, 1) 39..40", 1.341828e-32), ("1 power(-3) 1e99..1e150", 5e-199))
  with_tool(() => {
    run = run_command("-t {1e-6 * exact}", input: input)
    expect run.stdout.ends_with("NOT met: double precision can't reach it\n")
    expect covers_miss(run, exact)
  })
}

test "a total that loses its digits by underflow doesn't meet a relative tolerance" with scenarios {
  (input, fraction) = each(
    ("1e-30 gaussian(0, 1) 39..40", 0.9),
    ("1e-20 gaussian(0, 1)[1] * power(1)[2] 100..200 0..1", 0.9),
    ("-1e-300 exponential(-1) 50..51", 1e-3),
    ("1e-305 lorentzian(0.3, 1e-5) 0..1 0..1", 1e-12),
  )
  with_tool(() => {
    run = run_command("-r {fraction}", input: input)
    expect run.exit_code == 1 and printed_number(run.stdout, "error") > 0.0
    expect run.stdout.ends_with("NOT met: double precision can't reach it\n")
  })
}

test "a total that's close to underflow gets the digits that it has" with scenarios {
  with_tool(() => {
    expect meets("1e-300 exponential(-1) 0..1", :relative(1e-12), 6.321205588285577e-301)
    expect meets("1e-300 exponential(-1) 30..31", :relative(1e-6), 5.915145860e-314)
    expect meets("1e-30 gaussian(0, 1) 39..40\n1 log() 0..1", :relative(1e-9), -1.0)
  })
}

test "a total that underflows to 0 when it's weighted meets an absolute tolerance" with scenarios {
  with_tool(() => {
    run = run_command("-t 1e-300", input: "1e-30 gaussian(0, 1) 39..40")
    expect run.exit_code == 0 and run.stdout.contains("total        0\nerror        0\n")
  })
}
