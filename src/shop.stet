// Reads shop.json, which lists the machines and their builders' tables.
import json { Json }
import settings
import system { Setting }
import url as urls
import web
import ./tables { Tables }

pub data Machine { name: Text, site: web.Site, tables: Tables }

data ShopFile is Json { machines: Map<Text, Entry>, models: Map<Text, Tables> }
data Entry { url: Setting, model: Text }

// A machine's name is also the name of its files.
fn is_machine_name(name: Str) -> Bool {
  not name.is_empty() and name.bytes.all(c => c is 'a'..='z' | '0'..='9' | '-' | '_')
}

// This can't tell that two host names lead to one gateway.
fn normalized(address: Str) -> Text {
  parts = urls.parse(address) else return address.trim_suffix("/")
  port = parts.port else if parts.normalized_scheme() == "https" { 443 } else { 80 }
  "{parts.normalized_host() else address}:{port}{parts.path.trim_suffix("/")}?{parts.query else ""}"
}

fn invalid(name: Str, reason: LogLine) -> settings.Invalid {
  settings.invalid("shop.json", "machine {name}: {reason}")
}

// This has to be called inside `settings.load`.
pub fn read_machines(folder: Path) -> List<Machine> {
  file = settings.read_json<ShopFile>("{folder}/shop.json")
  var machines = List<Machine>(), addresses = Set<Text>()
  for name, entry in file.machines {
    if not is_machine_name(name) { fail invalid(name, "a name may have only a-z, 0-9, - and _") }
    model = file.models.get(entry.model) else fail invalid(name, "no model is named {entry.model}")
    url = settings.parse_url(entry.url) else fail invalid(name, "expected an http or https URL")
    site = web.site(url) catch e { fail invalid(name, "{e}") }

    // Two entries for one machine would cancel each other's commands.
    if not addresses.add(normalized(entry.url)) { fail invalid(name, "another has the same URL") }
    machines.push(Machine { name, site, tables: model })
  }

  machines
}
