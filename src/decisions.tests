type Few = Int where 0 <= it < 3
type Kind = same | different | not_in_later | not_in_earlier

fn decision_of(kind: Kind, earlier: Few, later: Few) -> Decision {
  match kind {
    :same => :same(earlier, later)
    :different => :different(earlier, later)
    :not_in_later => :not_in_later(earlier)
    :not_in_earlier => :not_in_earlier(later)
  }
}

fn rules_out(first: Decision, second: Decision) -> Bool {
  :same(earlier, later) = second else return false
  match first {
    :same(a, b) => (a == earlier) != (b == later)
    :different(a, b) => a == earlier and b == later
    :not_in_later(a) => a == earlier
    :not_in_earlier(b) => b == later
  }
}

test "a decision is refused just when it contradicts another" (steps: List<(Kind, Few, Few)>) {
  var decisions = Decisions(), accepted = List<Decision>()
  for (kind, earlier, later) in steps {
    decision = decision_of(kind, earlier, later)
    clashes = accepted.any(other => rules_out(other, decision) or rules_out(decision, other))
    expect decisions.add(decision) == not clashes
    if not clashes { accepted.push(decision) }
  }
}
