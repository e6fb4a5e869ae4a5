// Runs the built program on an invented county in four trials, and marks its answers.
import csv
import error
import ./invented { Transcripts, lines_per_page }
import ./program { Given }

pub data Pair { earlier_page: Int, earlier_line: Int, later_page: Int, later_line: Int }

pub Pair is csv.Csv

fn Pair.earlier(self) -> Int { (@earlier_page - 1) * lines_per_page + @earlier_line - 1 }
fn Pair.later(self) -> Int { (@later_page - 1) * lines_per_page + @later_line - 1 }

pub fn Pair.is_right(self, truth: Transcripts) -> Bool {
  truth.earlier.identities[@earlier()] == truth.later.identities[@later()]
}

fn check(holds: Bool, rule: Str) {
  if not holds { fail error.other("it isn't so that {rule}") }
}

pub fn run(population: Size) {
  truth = invented.county(1, population)
  program.write_county(truth.earlier.text, truth.later.text, truth.register)
  Console.print("{still_here(truth)} people are in both censuses")

  first = link_unaided(truth)
  answer_the_review(first, truth)
  program.withdraw_decisions()
  with_register = follow_the_brides(first, truth)
  allow_near_misses(with_register, truth)
}

// What a run wrote. `rows` is the whole of links.csv.
data Results { rows: Text, links: List<Pair>, asked: List<Pair> }

fn results_with(given: Given) -> Results {
  program.run(given).print()
  rows = program.links()
  Results {
    rows,
    links: csv.decode<Pair>(rows, ','),
    asked: csv.decode<Pair>(program.review(), ','),
  }
}

fn still_here(truth: Transcripts) -> Int {
  Set.of(truth.earlier.identities).intersection(Set.of(truth.later.identities)).size
}

fn count_right(links: [Pair], truth: Transcripts) -> Int {
  links.count(link => link.is_right(truth))
}

fn check_links(links: [Pair], truth: Transcripts) {
  check(
    Set.of(links.map(link => link.earlier())).size == links.size
      and Set.of(links.map(link => link.later())).size == links.size,
    "nobody is linked twice",
  )

  right = count_right(links, truth)
  Console.print("{right} are right, and {links.size - right} wrong")
  check(1000 * right >= 995 * links.size, "99.5% of the links are right")
}

fn link_unaided(truth: Transcripts) -> Results {
  results = results_with(:nothing)
  check_links(results.links, truth)
  check(100 * count_right(results.links, truth) >= 85 * still_here(truth), "85% are found")
  results
}

// A volunteer who knows the truth answers the whole of the first review.
fn answer_the_review(first: Results, truth: Transcripts) {
  var decisions = "decision,earlier_page,earlier_line,later_page,later_line\n"
  for pair in first.asked {
    decisions.add(if pair.is_right(truth) { "same" } else { "different" })
    decisions.add(",{pair.earlier_page},{pair.earlier_line},{pair.later_page},{pair.later_line}\n")
  }

  links = results_with(:decisions(decisions)).links
  check_links(links, truth)
  linked = Set.of(links)
  check(first.asked.all(pair => linked.has(pair) == pair.is_right(truth)), "every decision stands")
  check(100 * count_right(links, truth) >= 90 * still_here(truth), "90% are found")
}

data Marriage { from_marriage: Int, marriage_page: Int?, marriage_line: Int? }

Marriage is csv.Csv

fn brides_found(links: [Pair], truth: Transcripts) -> Int {
  brides = Set.of(truth.brides)
  links.count(link => link.is_right(truth) and brides.has(truth.earlier.identities[link.earlier()]))
}

fn follow_the_brides(first: Results, truth: Transcripts) -> Results {
  results = results_with(:register)
  check_links(results.links, truth)
  (before, after) = (brides_found(first.links, truth), brides_found(results.links, truth))
  Console.print("of {truth.brides.size} brides, {before} were found, and {after} with the register")
  check(100 * after >= 70 * truth.brides.size, "70% of the brides are found")

  counted = csv.decode<Marriage>(results.rows, ',').filter(each => each.from_marriage > 0)
  check(
    Set.of(counted.map(each => (each.marriage_page, each.marriage_line))).size == counted.size,
    "no marriage counts for two links",
  )

  results
}

// `usual` are the results with the register, and no allowance.
fn allow_near_misses(usual: Results, truth: Transcripts) {
  allowed = results_with(:register_and_allowance(6))
  check(
    Set.of(allowed.rows.lines()).has_all(Set.of(usual.rows.lines())),
    "every link is kept, with its score",
  )

  gained = Set.of(allowed.links).difference(Set.of(usual.links))
  (asked, left) = (Set.of(usual.asked), Set.of(allowed.asked))
  check(
    asked.has_all(gained) and asked.has_all(left),
    "only pairs from the review are linked or reviewed",
  )
  check(not gained.is_empty() and not left.has_any(gained), "some pairs leave the review as links")

  right = count_right(gained.keys(), truth)
  Console.print("of the {gained.size} links that were allowed, {right} are right")
}
