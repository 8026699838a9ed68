// Tells the clerk how many of each version to print for each district.
import ./election { Election }
import ./rotation { Pace }
import ./versions { Plan }

table handing_out(pace: Pace) -> Str {
  :each_ballot   => "Stack each district's ballots in the order below, one of each at a time."
  :equal_batches => "Mix each district's batches evenly, or a low turnout will favor the top one."
  :each_district => "Each district has one version."
}

pub fn text(election: Election, plan: Plan) -> Text {
  ballots = election.districts.sum(district => district.ballots)
  rule = election.rotation
  var out = """
    PRINT ORDER
    {plan.versions.size.with_noun("version", "versions")}, {ballots.with_noun("ballot", "ballots")}
    Rotation: {rule.direction.text} {rule.pace.text}.
    {handing_out(rule.pace)}

    """
  for at, district in election.districts {
    out.add("\n{district.id}: {district.contests.join(", ")}\n")
    for version, copies in plan.stacks[at] {
      out.add("  version {plan.number(version)}: {copies.with_noun("copy", "copies")}\n")
    }
  }

  out
}
