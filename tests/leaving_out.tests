import rulepacks { Assembly, Pack, Rule, assemble, when, when_not }
import ./helpers { answer, history, login_base, names, narrowing, pack_with, replacing }

fn office() -> Pack<Text> { narrowing("office", "login", when_not("ip", ["office"])) }

fn login_from(assembly: Assembly<Text>, ip: Str) -> Text? {
  answer(assembly, [("path", "account"), ("ip", ip)])
}

test "a narrowing spares just the values that it leaves out" {
  assembly = assemble([login_base(), office()]).settled()
  expect "{assembly.rows[0]}" == "login: path in [account] and ip not in [office] -> challenge"
  expect history(assembly, "login").has("office narrowed it: ip not in [office]")
  expect login_from(assembly, each("tor", "Office")) == "challenge"
  expect answer(assembly, [("path", "account")]) == "challenge"
  expect login_from(assembly, "office") == "allow"
}

test "the values that two packs leave out are joined" {
  vpn = narrowing("vpn", "login", when_not("ip", ["vpn", "office"]))
  assembly = assemble([login_base(), office(), vpn]).settled()
  expect "{assembly.rows[0]}" == "login: path in [account] and ip not in [office, vpn] -> challenge"
  expect login_from(assembly, each("office", "vpn")) == "allow"
  expect login_from(assembly, "tor") == "challenge"
}

test "what one pack leaves out is taken from what another allows, whichever comes first" {
  known = narrowing(each("known", "seen"), "login", when("ip", ["home", "office"]))
  assembly = assemble([login_base(), office(), known]).settled()
  expect "{assembly.rows[0]}" == "login: path in [account] and ip in [home] -> challenge"
  expect login_from(assembly, "home") == "challenge"
  expect login_from(assembly, each("office", "tor")) == "allow"
  expect answer(assembly, [("path", "account")]) == "allow"
}

test "a rule that's added can leave values out" {
  abroad = Rule<Text>("abroad", when_not("country", ["de", "fr"]), "deny")
  assembly = assemble([login_base(), pack_with("geo", abroad, before: ["login"])]).settled()
  expect names(assembly) == "abroad login default"
  expect "{assembly.rows[0]}" == "abroad: country not in [de, fr] -> deny"
  expect answer(assembly, [("country", "us")]) == "deny" and answer(assembly, []) == "deny"
  expect answer(assembly, [("country", "de"), ("path", "account")]) == "challenge"
  expect answer(assembly, [("country", "fr")]) == "allow"
}

test "a replacement can leave values out, and is still narrowed" {
  strict = replacing("strict", Rule("login", when_not("path", ["home"]), "deny"))
  assembly = assemble([login_base(), office(), strict]).settled()
  expect "{assembly.rows[0]}" == "login: path not in [home] and ip not in [office] -> deny"
  expect answer(assembly, [("path", "shop")]) == "deny"
  expect answer(assembly, [("path", "home")]) == "allow"
  expect answer(assembly, [("path", "shop"), ("ip", "office")]) == "allow"
}

test "leaving out no values shows in neither the row nor its history" {
  quiet = narrowing("quiet", "login", when("path", ["account"]).and_when_not("ip", []))
  assembly = assemble([login_base(), quiet]).settled()
  expect "{assembly.rows[0]}" == "login: path in [account] -> challenge"
  expect history(assembly, "login").has("quiet narrowed it: path in [account]")
  expect login_from(assembly, "office") == "challenge"
  expect answer(assembly, [("path", "account")]) == "challenge"
}
