// Who has a mailbox here, and which addresses lead to it.
import smtp
import ./address { Address }
import ./away { Away }
import ./config { Config, OwnerConfig }

// An owner's own address, in lower case. It also names their mailbox's folder.
pub type OwnerName = distinct Text

pub data Owner { name: OwnerName, address: smtp.Address, quota: Size?, away: Away? }

pub type Directory {
  owners: Map<OwnerName, Owner>,
  routes: Map<Text, OwnerName>,  // by the key of each owner's address and of each alias
}
  claim every name, owner in @owners { owner.name == name }

// A mistake in the config, with the address that it's about.
pub data Mistake { address: Text, problem: Problem }

pub table Problem | words: Str {
  not_an_address  | "isn't an address"
  unfit_for_owner | "can't name a mailbox"
  listed_twice    | "is listed twice"
  never_away      | "is away until a time that isn't after the start"
  leads_nowhere   | "is an alias that leads to no owner"
  goes_in_circles | "is an alias that leads round in a circle"
}

pub fn Directory.new(settings: Config) -> Directory fails Mistake {
  var owners = Map<OwnerName, Owner>(), routes = Map<Text, OwnerName>()
  for entry in settings.owners {
    owner = read_owner(entry)
    if owners.has(owner.name) {
      fail Mistake { address: entry.address, problem: :listed_twice }
    }

    routes[Text(owner.name)] = owner.name
    owners[owner.name] = owner
  }

  var aliases = Map<Text, Address>()
  for alias, target in settings.aliases {
    key = read_address(alias).key()
    if routes.has(key) or aliases.has(key) {
      fail Mistake { address: alias, problem: :listed_twice }
    }

    aliases[key] = read_address(target)
  }

  for alias, _ in aliases { routes[alias] = follow(alias, aliases, owners) }

  Directory { owners, routes }
}

fn read_address(text: Str) -> Address {
  Address.parse(text) else fail Mistake { address: text, problem: :not_an_address }
}

fn read_owner(entry: OwnerConfig) -> Owner {
  key = read_address(entry.address).key()
  unfit = Mistake { address: entry.address, problem: :unfit_for_owner }
  address = smtp.Address.parse(key) else fail unfit
  if key.has('/') or key.starts_with(".") { fail unfit }
  if entry.away is some(away) and away.ends_before_it_begins() {
    fail Mistake { address: entry.address, problem: :never_away }
  }

  Owner { name: OwnerName(key), address, quota: entry.quota_bytes, away: entry.away }
}

// Follows a chain of aliases to its owner. One that's longer than the list of aliases is a circle.
fn follow(alias: Str, aliases: Map<Text, Address>, owners: Map<OwnerName, Owner>) -> OwnerName {
  var key = copy alias
  for _ in 0..=aliases.size {
    if owners.has(OwnerName(key)) { return OwnerName(key) }
    target = aliases.get(key) else fail Mistake { address: alias, problem: :leads_nowhere }
    is_listed = aliases.has(target.key()) or owners.has(OwnerName(target.key()))
    key = if is_listed { target.key() } else { target.untagged_key() }
  }

  fail Mistake { address: alias, problem: :goes_in_circles }
}

// An address that's listed with its tag wins over the same address without it.
pub fn Directory.resolve(self, recipient: Address) -> OwnerName? {
  @routes.get(recipient.key()) else @routes.get(recipient.untagged_key())
}

pub fn Directory.owner(self, name: OwnerName) -> read Owner {
  @owners.get(name) else panic("the name came from `resolve`")
}

pub fn Directory.owner_names(self) -> List<OwnerName> { @owners.keys() }
