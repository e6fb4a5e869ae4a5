// Runs the built program, $PROGRAM, on an invented county, and marks its answers. Then a volunteer
// who knows the truth answers the whole review, and it's run again. Last, it's run with the
// register, and with `--allow 6` as well.
import csv
import error
import exec
import io
import ./invented { Transcripts, lines_per_page }

pub data Pair { earlier_page: Int, earlier_line: Int, later_page: Int, later_line: Int }

pub Pair is csv.Csv

fn Pair.earlier(self) -> Int { (@earlier_page - 1) * lines_per_page + @earlier_line - 1 }
fn Pair.later(self) -> Int { (@later_page - 1) * lines_per_page + @later_line - 1 }

pub fn Pair.is_right(self, truth: Transcripts) -> Bool {
  truth.earlier.identities[@earlier()] == truth.later.identities[@later()]
}

fn check(holds: Bool, rule: Str) {
  if not holds { fail error.other("it isn't so that {rule}") }
}

// Returns the links.
fn run_with(decisions: Str, truth: Transcripts, has_register: Bool = false) -> List<Pair> {
  io.save("decisions.csv", "decision,earlier_page,earlier_line,later_page,later_line\n{decisions}")
  program = Env.get("PROGRAM") else fail error.other("PROGRAM isn't set")
  start = Clock.monotonic()
  summary = if has_register {
    exec.output("{program} a.csv b.csv -o out -d decisions.csv --marriages m.csv", timeout: 5m)
  } else {
    exec.output("{program} a.csv b.csv -o out -d decisions.csv", timeout: 5m)
  }

  Console.print("{summary}in {Clock.monotonic() - start}")

  links = csv.decode<Pair>(io.read_text("out/links.csv"), ',')
  check(
    Set.of(links.map(link => link.earlier())).size == links.size
      and Set.of(links.map(link => link.later())).size == links.size,
    "nobody is linked twice",
  )

  right = links.count(link => link.is_right(truth))
  Console.print("{right} are right, and {links.size - right} wrong")
  check(1000 * right >= 995 * links.size, "99.5% of the links are right")
  links
}

pub fn run(population: Size) {
  truth = invented.county(1, population)
  io.save("a.csv", truth.earlier.text)
  io.save("b.csv", truth.later.text)
  io.remove("out/links.csv")  // An earlier trial may have confirmed links there.
  still_here = Set.of(truth.earlier.identities).intersection(Set.of(truth.later.identities)).size
  Console.print("{still_here} people are in both censuses")

  proposed = run_with("", truth)
  check(100 * proposed.count(link => link.is_right(truth)) >= 85 * still_here, "85% are found")

  asked = csv.decode<Pair>(io.read_text("out/review.csv"), ',')
  var decisions = ""
  for pair in asked {
    decisions.add(if pair.is_right(truth) { "same" } else { "different" })
    decisions.add(",{pair.earlier_page},{pair.earlier_line},{pair.later_page},{pair.later_line}\n")
  }

  reviewed = run_with(decisions, truth)
  linked = Set.of(reviewed)
  check(asked.all(pair => linked.has(pair) == pair.is_right(truth)), "every decision stands")
  check(100 * reviewed.count(link => link.is_right(truth)) >= 90 * still_here, "90% are found")

  io.save("m.csv", truth.register)
  io.remove("out/links.csv")
  followed = run_with("", truth, has_register: true)
  (before, after) = (brides_found(proposed, truth), brides_found(followed, truth))
  Console.print("of {truth.brides.size} brides, {before} were found, and {after} with the register")
  check(100 * after >= 70 * truth.brides.size, "70% of the brides are found")

  counted =
    csv.decode<Marriage>(io.read_text("out/links.csv"), ',').filter(each => each.from_marriage > 0)
  check(
    Set.of(counted.map(each => (each.marriage_page, each.marriage_line))).size == counted.size,
    "no marriage counts for two links",
  )

  allow_near_misses(followed, truth)
}

// Follows the run with the register, which made the `usual` links.
fn allow_near_misses(usual: [Pair], truth: Transcripts) {
  rows = io.read_text("out/links.csv")
  asked = Set.of(csv.decode<Pair>(io.read_text("out/review.csv"), ','))
  program = Env.get("PROGRAM") else fail error.other("PROGRAM isn't set")
  Console.print(
    exec.output("{program} a.csv b.csv -o out --marriages m.csv --allow 6", timeout: 5m)
  )

  allowed = io.read_text("out/links.csv")
  check(Set.of(allowed.lines()).has_all(Set.of(rows.lines())), "every link is kept, with its score")

  gained = Set.of(csv.decode<Pair>(allowed, ',')).difference(Set.of(usual))
  left = Set.of(csv.decode<Pair>(io.read_text("out/review.csv"), ','))
  check(
    asked.has_all(gained) and asked.has_all(left),
    "only pairs from the review are linked or reviewed",
  )
  check(not gained.is_empty() and not left.has_any(gained), "some pairs leave the review as links")

  right = gained.count(link => link.is_right(truth))
  Console.print("of the {gained.size} links that were allowed, {right} are right")
}

data Marriage { from_marriage: Int, marriage_page: Int?, marriage_line: Int? }

Marriage is csv.Csv

fn brides_found(links: [Pair], truth: Transcripts) -> Int {
  brides = Set.of(truth.brides)
  links.count(link => link.is_right(truth) and brides.has(truth.earlier.identities[link.earlier()]))
}
