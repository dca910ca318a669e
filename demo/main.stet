// A shop picks a carrier for each parcel. Three plug-ins amend its rules without knowing of each
// other, and the shop's owner settles what they leave open.

import rulepacks { Condition, Input, Pack, Rule, assemble, when }

type Carrier = letter | van | cold_van | bike | rail | ship | air

fn base() -> Pack<Carrier> {
  var pack = Pack<Carrier>("base")
  pack.add_list([
    Rule("letters", when("size", ["flat"]), :letter),
    Rule("domestic", when("zone", ["city", "country"]), :van),
    Rule("abroad", Condition.always(), :air),
  ])

  pack
}

fn groceries() -> Pack<Carrier> {
  var pack = Pack<Carrier>("groceries")
  chilled = when("goods", ["chilled"]).and_when("zone", ["city", "country"])
  pack.add(Rule("chilled", chilled, :cold_van), before: ["domestic"])
  pack.narrow("letters", when("goods", ["dry"]))
  pack
}

fn green() -> Pack<Carrier> {
  var pack = Pack<Carrier>("green")
  pack.add(Rule("bikes", when("zone", ["city"]), :bike), before: ["domestic"], after: ["letters"])
  pack.replace(Rule("abroad", Condition.always(), :rail))
  pack
}

fn thrift() -> Pack<Carrier> {
  var pack = Pack<Carrier>("thrift")
  pack.replace(Rule("abroad", Condition.always(), :ship))
  pack
}

fn owner() -> Pack<Carrier> {
  var pack = Pack<Carrier>("owner")
  pack.order("chilled", "bikes")
  pack.prefer("abroad", "green")
  pack
}

fn main() {
  var packs: List<Pack<Carrier>> = [base(), groceries(), green(), thrift()]
  Console.print("The plug-ins leave this unsettled:")
  for problem in assemble(packs).problems { Console.print("  {problem}") }

  packs.push(owner())
  assembly = assemble(packs).settled()
  Console.print("\nWith the owner's pack:")
  for row in assembly.rows {
    Console.print("  {row}")
    for event in row.history { Console.print("      {event}") }
  }

  parcel = Input.of_pairs([("zone", "city"), ("size", "flat"), ("goods", "chilled")])
  if assembly.first_match(parcel) is some(row) {
    Console.print("\nA flat, chilled parcel in the city goes by {row.outcome}.")
  }
}
