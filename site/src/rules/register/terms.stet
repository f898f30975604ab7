// The kits that are on sale, and the tiers of the bonus.
part of register

pub fn Register.tiers_in(self, month: YearMonth) -> List<Tier> {
  spec first = month.first_day()
  claim if every from, _ in @tiers.changes { from > first } { result.is_empty() }

  // The latest table that had started by the month's first day holds for all of it.
  claim every from, tiers in @tiers.changes {
    if from <= first and every other, _ in @tiers.changes { other <= from or other > first } {
      result == tiers
    }
  }

  @tiers.on(month.first_day()) else []
}

// Adds a kit, or replaces the one that's called `replaced`.
pub fn Register.save_kit(edit self, replaced: Text?, take kit: Kit) {
  others = @kits.map(other => other.name).filter(name => name != replaced)
  kit.name = names.checked(kit.name, others)
  match @kits.find_where(other => other.name == replaced) {
    some(at) => @kits[at] = kit
    none => @kits.push(kit)
  }
}

pub fn Register.remove_kit(edit self, name: Str) { @kits.retain(kit => kit.name != name) }
