// Who has a mailbox here, and which addresses lead to it.
import json { RawJson }
import smtp
import ./address { Address }
import ./away { Away }
import ./config { Config, OwnerConfig }

// An owner's own address, in lower case. It also names their mailbox's folder.
pub type OwnerName = distinct Text

pub data Owner { name: OwnerName, address: smtp.Address, quota: Size?, away: Away? }

pub type Directory {
  owners: Owners,
  routes: Map<Text, OwnerName>,  // by the key of each owner's address and of each alias
  stand_ins: Map<OwnerName, OwnerName> = Map(),  // by the owner who named them
}
  claim every name, owner in @owners { owner.name == name }
  claim every _, name in @routes { @owners.has(name) }
  claim every name, stand_in in @stand_ins { stand_in != name and @owners.has(stand_in) }

// A mistake in the config, with the address that it's about.
pub data Mistake { address: Text, problem: Problem }

pub table Problem  | words: Literal {
  not_an_address   | "isn't an address"
  unfit_for_owner  | "can't name a mailbox"
  listed_twice     | "is listed twice"
  never_away       | "is away until a time that isn't after the start"
  leads_nowhere    | "is an alias that leads to no owner"
  goes_in_circles  | "is an alias that leads round in a circle"
  bad_stand_in     | "has a `stand_in` that isn't an address"
  unknown_stand_in | "has a `stand_in` that leads to no owner"
  own_stand_in     | "has a `stand_in` that leads back to that owner"
}

// An address's key, with its tag and without.
data Keys { key: Text, untagged: Text }

type Owners = Map<OwnerName, Owner>

// What each alias stands for, by the alias's key.
type Aliases = Map<Text, Keys>

pub fn Directory.new(settings: Config) -> Directory fails Mistake {
  // An owner's address leads to that owner, who has the quota and the time away that were set.
  claim if succeeds {
    every entry in settings.owners {
      keys_of(entry.address) is some(own)
        and result.leads_to(own) == OwnerName(own.key)
        and has_settings(result.owners, own.key, entry)
    }
  }

  // An alias leads to an owner, the same one as the address that it stands for.
  claim if succeeds {
    every alias, target in settings.aliases {
      keys_of(alias) is some(from)
        and keys_of(target) is some(to)
        and result.leads_to(from) is some(name)
        and result.leads_to(to) == name
    }
  }

  // No other address is listed.
  claim if succeeds {
    every key, _ in result.routes {
      (any entry in settings.owners { keys_of(entry.address)?.key == key })
        or any alias, _ in settings.aliases { keys_of(alias)?.key == key }
    }
  }

  // An owner's stand-in is the one that their own entry names.
  claim if succeeds {
    every name, owner in result.owners { result.is_named_by(owner, result.stand_ins.get(name)) }
  }

  owners = read_owners(settings.owners)
  aliases = read_aliases(settings.aliases, owners)
  prove every key: Text {
    if reached(key, aliases.size - 1, aliases, owners) is some(name) {
      reached(key, aliases.size, aliases, owners) == name
    }
  } by {
    one_more_step_changes_nothing(key, aliases.size, aliases, owners)
  }

  directory = Directory { routes: find_routes(aliases, owners), owners }
  stand_ins = directory.find_stand_ins()
  Directory { ..directory, stand_ins }
}

spec fn has_settings(owners: Owners, key: Text, entry: OwnerConfig) -> Bool {
  owners.get(OwnerName(key)) is some(it) and it.quota == entry.quota_bytes and it.away == entry.away
}

spec fn Directory.is_named_by(self, owner: Owner, stand_in: OwnerName?) -> Bool {
  if owner.away is some(away) and away.stand_in is some(written) and written.text() != "null" {
    address_in(written) is some(address)
      and stand_in is not none
      and stand_in == @leads_to(Keys { key: address.key(), untagged: address.untagged_key() })
  } else {
    stand_in is none
  }
}

fn keys_of(text: Str) -> Keys? {
  address = try Address.parse(text)
  Keys { key: address.key(), untagged: address.untagged_key() }
}

fn read_owners(entries: [OwnerConfig]) -> Owners fails Mistake {
  claim if succeeds {
    every entry in entries {
      keys_of(entry.address) is some(own) and has_settings(result, own.key, entry)
    }
  }

  claim if succeeds {
    every name, it in result {
      it.name == name and any entry in entries { keys_of(entry.address)?.key == Text(name) }
    }
  }

  var owners = Owners()
  for at, entry in entries {
    invariant every done in entries[..at] {
      keys_of(done.address) is some(own) and has_settings(owners, own.key, done)
    }

    invariant every name, it in owners {
      it.name == name and any done in entries { keys_of(done.address)?.key == Text(name) }
    }

    owner = read_owner(entry)
    if owners.has(owner.name) {
      fail Mistake { address: entry.address, problem: :listed_twice }
    }

    owners[owner.name] = owner
  }

  owners
}

fn read_aliases(listed: Map<Text, Text>, owners: Owners) -> Aliases fails Mistake {
  claim if succeeds {
    every alias, target in listed {
      keys_of(alias) is some(from) and keys_of(target) is some(to) and result.get(from.key) == to
    }
  }

  claim if succeeds {
    every key, _ in result {
      not owners.has(OwnerName(key)) and any alias, _ in listed { keys_of(alias)?.key == key }
    }
  }

  var aliases = Aliases()
  for alias, target in listed {
    key = read_keys(alias).key
    if owners.has(OwnerName(key)) or aliases.has(key) {
      fail Mistake { address: alias, problem: :listed_twice }
    }

    aliases[key] = read_keys(target)
  }

  aliases
}

fn find_routes(aliases: Aliases, owners: Owners) -> Map<Text, OwnerName> fails Mistake {
  claim if succeeds {
    every key: Text {
      result.has(key) == (aliases.has(key) or owners.has(OwnerName(key)))
        and result.get(key) == reached(key, aliases.size, aliases, owners)
    }
  }

  var routes = Map<Text, OwnerName>()
  for name, _ in owners { routes[Text(name)] = name }
  for alias, _ in aliases { routes[alias] = follow(alias, aliases, owners) }

  routes
}

fn Directory.find_stand_ins(self) -> Map<OwnerName, OwnerName> fails Mistake {
  claim if succeeds {
    every name, owner in @owners { @is_named_by(owner, result.get(name)) }
  }

  claim if succeeds {
    every name, stand_in in result { stand_in != name and @owners.has(stand_in) }
  }

  var found = Map<OwnerName, OwnerName>()
  for name, owner in @owners {
    if owner.away is some(away) and away.stand_in is some(written) and written.text() != "null" {
      found[name] = @read_stand_in(name, written)
    }
  }

  found
}

fn Directory.read_stand_in(self, owner: OwnerName, written: RawJson) -> OwnerName fails Mistake {
  address = Text(owner)
  named = address_in(written) else fail Mistake { address, problem: :bad_stand_in }
  stand_in = @resolve(named) else fail Mistake { address, problem: :unknown_stand_in }
  if stand_in == owner { fail Mistake { address, problem: :own_stand_in } }
  stand_in
}

fn address_in(written: RawJson) -> Address? {
  Address.parse(try json.try_decode<Text>(written.text()))
}

fn read_keys(text: Str) -> Keys {
  keys_of(text) else fail Mistake { address: text, problem: :not_an_address }
}

fn read_owner(entry: OwnerConfig) -> Owner {
  key = read_keys(entry.address).key
  unfit = Mistake { address: entry.address, problem: :unfit_for_owner }
  address = smtp.Address.parse(key) else fail unfit
  if key.has('/') or key.starts_with(".") { fail unfit }
  if entry.away is some(away) and away.ends_before_it_begins() {
    fail Mistake { address: entry.address, problem: :never_away }
  }

  Owner { name: OwnerName(key), address, quota: entry.quota_bytes, away: entry.away }
}

// Follows a chain of aliases to its owner. One that's longer than the list of aliases is a circle.
fn follow(alias: Str, aliases: Aliases, owners: Owners) -> OwnerName {
  claim if succeeds { reached(alias, aliases.size, aliases, owners) == result }

  var key = copy alias
  for steps in 0..aliases.size + 1 {
    invariant reached(alias, aliases.size, aliases, owners)
      == reached(key, aliases.size - steps, aliases, owners)

    if owners.has(OwnerName(key)) { return OwnerName(key) }
    target = aliases.get(key) else fail Mistake { address: alias, problem: :leads_nowhere }
    is_listed = aliases.has(target.key) or owners.has(OwnerName(target.key))
    key = if is_listed { target.key } else { target.untagged }
  }

  fail Mistake { address: alias, problem: :goes_in_circles }
}

// The owner that a key leads to by way of at most `steps` aliases.
spec fn reached(key: Text, steps: Int, aliases: Aliases, owners: Owners) -> OwnerName? {
  decreases steps + 1
  claim if result is some(name) { owners.has(name) }

  if steps < 0 { return none }
  if owners.has(OwnerName(key)) { return OwnerName(key) }
  target = try aliases.get(key)
  is_listed = aliases.has(target.key) or owners.has(OwnerName(target.key))
  reached(if is_listed { target.key } else { target.untagged }, steps - 1, aliases, owners)
}

proof fn one_more_step_changes_nothing(key: Text, steps: Int, aliases: Aliases, owners: Owners) {
  claim if reached(key, steps - 1, aliases, owners) is some(name) {
    reached(key, steps, aliases, owners) == name
  }
}

spec fn Directory.leads_to(self, address: Keys) -> OwnerName? {
  @routes.get(if @routes.has(address.key) { address.key } else { address.untagged })
}

// An address that's listed with its tag wins over the same address without it.
pub fn Directory.resolve(self, recipient: Address) -> OwnerName? {
  claim result == @leads_to(Keys { key: recipient.key(), untagged: recipient.untagged_key() })

  @routes.get(recipient.key()) else @routes.get(recipient.untagged_key())
}

pub fn Directory.owner(self, name: OwnerName) -> read Owner {
  @owners.get(name) else panic("the name came from `resolve`")
}

pub spec fn Directory.away(self, name: OwnerName) -> Away? { (try @owners.get(name)).away }

// Who stands in for this owner at this time, if anyone does.
pub fn Directory.stand_in(self, name: OwnerName, now: Moment) -> OwnerName? {
  claim result
    == if @away(name) is some(away) and away.covers(now) { @stand_ins.get(name) } else { none }

  stand_in = try @stand_ins.get(name)
  if @owner(name).away is some(away) and away.covers(now) { stand_in } else { none }
}

pub fn Directory.owner_names(self) -> List<OwnerName> { @owners.keys() }
