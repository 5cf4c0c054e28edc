// The variables that --fold names, and how many changes to each were counted instead of printed.
import ./layout { Layout }
import ./routes { Route }

// A declared variable, by its positions in the layout.
data Variable { module: Int, field: Int }

// The declared variable that a route starts in, unless it names a whole module.
fn variable_of(route: Route) -> Variable? {
  some(:field(field)) = route.steps.first() else return none
  Variable { module: route.module, field }
}

type Fold { name: Text, changes: Int = 0 }

pub type Folds {
  by_variable: Map<Variable, Fold>,  // In declared order.
}

pub spec fn Folds.covers(self, route: Route) -> Bool {
  route.steps.get(0) is some(:field(field))
    and @by_variable.has(Variable { module: route.module, field })
}

pub spec fn Folds.changes(self) -> Int { @by_variable.values().sum(fold => fold.changes) }

pub data UnknownVariable { name: Text }

// Each name has to be a declared variable with its module, such as Pool.balances.
pub fn Folds.new(names: [Text], declared: Layout) -> Folds {
  claim if succeeds { result.changes() == 0 }

  var unmatched = Set.of(names), by_variable = Map<Variable, Fold>()
  for index, module in declared.modules {
    if unmatched.is_empty() { break }
    for field, variable in module.variables() {
      invariant Folds { by_variable }.changes() == 0
      invariant every _, fold in by_variable { fold.changes == 0 }

      name = "{module.name()}.{variable.name}"
      if unmatched.swap_remove(name) {
        by_variable[Variable { module: index, field }] = Fold { name }
      }
    }
  }

  for name in names {
    if unmatched.has(name) { fail UnknownVariable { name } }
  }

  Folds { by_variable }
}

// Counts a change at `route` if that's inside a folded variable, and returns whether it did.
pub fn Folds.absorb(edit self, route: Route) -> Bool {
  claim result == (old self).covers(route)
  claim @changes() == (old self).changes() + if result { 1 } else { 0 }

  // The change is counted for its own variable, and for no other.
  claim every each, earlier in old @by_variable {
    is_inside = route.module == each.module and route.steps.get(0) == :field(each.field)
    @by_variable.get(each) is some(later)
      and later.name == earlier.name
      and later.changes == earlier.changes + if is_inside { 1 } else { 0 }
  }

  variable = variable_of(route) else return false
  edit fold = @by_variable.get(variable) else return false
  fold.changes += 1
  true
}

pub fn Folds.summary(self) -> Text {
  var text = ""
  for _, fold in @by_variable {
    if fold.changes == 0 { continue }
    text.add("folded {fold.name}: {fold.changes.with_noun("change", "changes")}\n")
  }

  text
}
