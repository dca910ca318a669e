import rulepacks { Assembly, Pack, Rule, assemble, when, when_not }
import ./helpers {
  answer, firewall, history, login_base, names, narrowing, ordering, pack_with, rankings, replacing,
  reports,
}

fn office() -> Pack<Text> { narrowing("office", "login", when_not("ip", ["office"])) }

fn login_from(assembly: Assembly<Text>, ip: Str) -> Text? {
  answer(assembly, [("path", "account"), ("ip", ip)])
}

test "a narrowing spares just the values that it leaves out" {
  assembly = assemble([login_base(), office()]).settled()
  expect "{assembly.rows[0]}" == "login: path in [account] and ip not in [office] -> challenge"
  expect history(assembly, "login").has("office narrowed it: ip not in [office]")
  expect login_from(assembly, each("tor", "Office")) == "challenge"
  expect answer(assembly, [("path", "account")]) == "challenge"
  expect login_from(assembly, "office") == "allow"
}

test "the values that two packs leave out are joined" {
  vpn = narrowing("vpn", "login", when_not("ip", ["vpn", "office"]))
  assembly = assemble([login_base(), office(), vpn]).settled()
  expect "{assembly.rows[0]}" == "login: path in [account] and ip not in [office, vpn] -> challenge"
  expect login_from(assembly, each("office", "vpn")) == "allow"
  expect login_from(assembly, "tor") == "challenge"
}

test "what one pack leaves out is taken from what another allows, whichever comes first" {
  known = narrowing(each("known", "seen"), "login", when("ip", ["home", "office"]))
  assembly = assemble([login_base(), office(), known]).settled()
  expect "{assembly.rows[0]}" == "login: path in [account] and ip in [home] -> challenge"
  expect login_from(assembly, "home") == "challenge"
  expect login_from(assembly, each("office", "tor")) == "allow"
  expect answer(assembly, [("path", "account")]) == "allow"
}

test "a rule that's added can leave values out" {
  abroad = Rule<Text>("abroad", when_not("country", ["de", "fr"]), "deny")
  assembly = assemble([login_base(), pack_with("geo", abroad, before: ["login"])]).settled()
  expect names(assembly) == "abroad login default"
  expect "{assembly.rows[0]}" == "abroad: country not in [de, fr] -> deny"
  expect answer(assembly, [("country", "us")]) == "deny" and answer(assembly, []) == "deny"
  expect answer(assembly, [("country", "de"), ("path", "account")]) == "challenge"
  expect answer(assembly, [("country", "fr")]) == "allow"
}

test "a replacement can leave values out, and is still narrowed" {
  strict = replacing("strict", Rule("login", when_not("path", ["home"]), "deny"))
  assembly = assemble([login_base(), office(), strict]).settled()
  expect "{assembly.rows[0]}" == "login: path not in [home] and ip not in [office] -> deny"
  expect answer(assembly, [("path", "shop")]) == "deny"
  expect answer(assembly, [("path", "home")]) == "allow"
  expect answer(assembly, [("path", "shop"), ("ip", "office")]) == "allow"
}

test "a rule matches nothing once all its values are left out" {
  assembly = assemble([login_base(), narrowing("open", "login", when_not("path", ["account"]))])
  expect reports(assembly) == ["login is narrowed to nothing by open"]
  expect "{assembly.rows[0]}" == "login: path in [] -> challenge"
  expect answer(assembly, [("path", each("account", "shop"))]) == "allow"
}

test "leaving out no values shows in neither the row nor its history" {
  quiet = narrowing("quiet", "login", when("path", ["account"]).and_when_not("ip", []))
  assembly = assemble([login_base(), quiet]).settled()
  expect "{assembly.rows[0]}" == "login: path in [account] -> challenge"
  expect history(assembly, "login").has("quiet narrowed it: path in [account]")
  expect login_from(assembly, "office") == "challenge"
  expect answer(assembly, [("path", "account")]) == "challenge"
}

test "replacements that leave out the same values agree, and one that allows them is a rival" {
  piecemeal = when_not("ip", ["vpn"]).and_when_not("ip", ["office"]).and_when_not("x", [])
  ann = replacing("ann", Rule("login", when_not("ip", ["office", "vpn"]), "deny"))
  bob = replacing("bob", Rule("login", piecemeal, "deny"))
  cy = replacing("cy", Rule("login", when("ip", ["office", "vpn"]), "deny"))
  expect assemble([login_base(), ann, bob]).problems.is_empty()
  expect reports(assemble([login_base(), ann, cy])) == ["login has rival replacements from ann, cy"]
}

test "rules that only leave values out overlap, and neither can be ranked first" {
  packs = [
    pack_with("ann", Rule("outside", when_not("ip", ["office"]), "challenge")),
    pack_with("bob", Rule("harmless", when_not("ip", ["tor"]), "allow")),
  ]
  ranking = each(List<Text>(), ["ann"], ["bob"])
  expect reports(assemble(packs, ranking))
    == ["outside and harmless disagree on [], and no pack orders them"]
}

test "a rule that leaves out no values can't be ranked first, since it would bury the other" {
  packs = [
    pack_with("ann", Rule("blocked", when("ip", ["tor"]), "deny")),
    pack_with("bob", Rule("anyone", when_not("ip", []), "allow")),
  ]
  expect reports(assemble(packs, ranking: ["bob"]))
    == ["blocked and anyone disagree on [ip=tor], and no pack orders them"]
}

fn spare() -> Pack<Text> { narrowing("spare", "default", when_not("path", ["admin"])) }

test "an exception to a catch-all doesn't let the ranking put it first" {
  assembly = assemble([login_base(), firewall(), spare()], ranking: ["base", "fw"])
  expect names(assembly) == "login default block"
  expect rankings(assembly)
    == ["login: the ranking put it before block", "block: the ranking put it after login"]
  expect reports(assembly) == ["default and block disagree on [ip=tor], and no pack orders them"]
}

test "an order settles the overlap of a catch-all that has an exception" {
  site = ordering("site", "block", "default")
  assembly = assemble([login_base(), firewall(), spare(), site], ranking: ["base", "fw"]).settled()
  expect names(assembly) == "login block default"
  expect answer(assembly, [("ip", "tor"), ("path", "shop")]) == "deny"
}

test "a row that lists allowed values can be ranked first, whatever it also leaves out" {
  shop = narrowing("shop", "default", when(each("path", "method"), ["shop"]))
  assembly = assemble([login_base(), firewall(), spare(), shop], ranking: ["base", "fw"]).settled()
  expect rankings(assembly).has("default: the ranking put it before block")
}

test "a rule that's replaced by one that only leaves values out can't be ranked first" {
  lax = replacing("lax", Rule("login", when_not("path", ["admin"]), "challenge"))
  assembly = assemble([login_base(), firewall(), lax], ranking: ["base", "fw"])
  expect rankings(assembly) == [] and assembly.problems.size == 2
}

test "a rule that's added with only values left out can be ranked second, but not first" {
  abroad = Rule<Text>("abroad", when_not("country", ["de"]), "deny")
  packs = [login_base(), pack_with("geo", abroad, before: ["default"])]
  geo_first = assemble(packs, ranking: ["geo", "base"])
  expect names(geo_first) == "login abroad default" and rankings(geo_first) == []
  expect reports(geo_first)
    == ["login and abroad disagree on [path=account], and no pack orders them"]

  base_first = assemble(packs, ranking: ["base", "geo"]).settled()
  expect names(base_first) == "login abroad default"
  expect rankings(base_first)
    == ["login: the ranking put it before abroad", "abroad: the ranking put it after login"]
}
