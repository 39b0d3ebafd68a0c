// Looks up the substances that the options name.
import unicode
import ./mechanism { Mechanism }
import ./monomial { Symbol }

pub data Choice { absent: List<Symbol>, plentiful: List<List<Symbol>>, varied: List<Symbol> }

pub data BadName { message: Text }

// Takes what was given to each option. Each of `plentiful` is a list, with commas between its
// names.
pub fn Choice.of(mechanism: Mechanism, without: [Text], plentiful: [Text], vary: [Text]) -> Choice {
  absent = choose_substances(mechanism, "--without", without)
  named_lists = plentiful.map(list => names_in(list))
  lists = choose_lists(mechanism, named_lists)
  varied = choose_substances(mechanism, "--vary", vary)
  refuse_if_left_out("--plentiful", named_lists.flat_map(names => names), without)
  refuse_if_left_out("--vary", vary, without)
  Choice { absent, plentiful: lists, varied }
}

spec fn are_substances(names: [Text], mechanism: Mechanism) -> Bool {
  every name in names { mechanism.symbols.has(:concentration(name)) }
}

// The list has each substance that's named, and no other.
spec fn is_named_by(list: [Symbol], names: [Text], mechanism: Mechanism) -> Bool {
  (every name in names {
    any chosen in list { mechanism.substance_named(name) == chosen }
  })
    and (every chosen in list {
      any name in names { mechanism.substance_named(name) == chosen }
    })
}

fn choose_substances(mechanism: Mechanism, option: Str, names: [Text]) -> List<Symbol> {
  claim succeeds == are_substances(names, mechanism)
  claim if succeeds { is_named_by(result, names, mechanism) }

  look_up(mechanism.substances_named(names), option, names, proof_only(mechanism))
}

// A name counts once in its list, and a list counts once whatever its order.
fn choose_lists(mechanism: Mechanism, lists: [List<Text>]) -> List<List<Symbol>> {
  // No list is dropped: each is chosen, or else there's a message. Nothing else is chosen.
  claim succeeds == every names in lists { are_substances(names, mechanism) }
  claim if succeeds {
    every names in lists {
      any list in result { is_named_by(list, names, mechanism) }
    }
  }

  claim if succeeds {
    every list in result {
      any names in lists { is_named_by(list, names, mechanism) }
    }
  }

  substances = mechanism.substances_named(lists.flat_map(names => names))
  var found = List<List<Symbol>>()
  for done, names in lists {
    invariant found.size == done
    invariant every at in 0..done { is_named_by(found[at], lists[at], mechanism) }

    found.push(look_up(substances, "--plentiful", names, proof_only(mechanism)))
  }

  distinct = without_repeats(found)
  prove every at in 0..lists.size {
    any list in distinct { is_named_by(list, lists[at], mechanism) }
  }

  distinct
}

// Keeps the first of those lists that differ only in their order.
fn without_repeats(lists: [List<Symbol>]) -> List<List<Symbol>> {
  claim every list in lists {
    any kept in result { is_permutation(kept, list) }
  }

  claim every kept in result { lists.has(kept) }

  var distinct = List<List<Symbol>>(), seen = Set<List<Symbol>>()
  for list in lists {
    invariant every sorted in seen {
      any kept in distinct { is_permutation(kept, sorted) }
    }

    if seen.add(list.sorted()) { distinct.push(list) }
  }

  distinct
}

// The caller finds all of its `substances` first, since a search for each list would be slow.
fn look_up(
  substances: Map<Text, Symbol>,
  option: Str,
  names: [Text],
  mechanism: ProofOnly<Mechanism>,
) -> List<Symbol> {
  proved require every name in names { substances.get(name) == mechanism.substance_named(name) }
  claim succeeds == are_substances(names, mechanism)
  claim if succeeds { is_named_by(result, names, mechanism) }

  var chosen = Set<Symbol>()
  for name in names {
    substance = substances.get(name)
      else fail BadName { message: "{option}: {name} isn't a substance in any step" }
    chosen.add(substance)
  }

  chosen.keys()
}

fn names_in(list: Str) -> List<Text> {
  names = list.split(',').map(name => copy unicode.trim(name))
  if names.has("") {
    fail BadName { message: "--plentiful: a name is empty in \"{list}\"" }
  }

  names
}

fn refuse_if_left_out(option: Str, names: [Text], absent: [Text]) {
  claim fails == names.any(name => absent.has(name))

  missing = Set.of(absent)
  if names.first_where(name => missing.has(name)) is some(name) {
    fail BadName { message: "{option}: {name} is also left out with --without" }
  }
}
