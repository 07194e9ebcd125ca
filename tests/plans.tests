// Plans for a test to draw at random, and the side that each one makes.
import handshake { Choice, ChoiceValue, Feature, Limit }
import ./model { FeatureName, Side }

// These are few, so that the two sides often name the same ones, and the model can search them all.
pub type LimitName = x | y
pub type Small = Int where 0 <= it <= 3
pub type Stance = optional | required | unknown

pub data FeaturePlan { stance: Stance, needs: List<FeatureName>, needs_limit: LimitName? }
pub data LimitPlan { stance: Stance, values: [Small; 3] }

pub data Plan {
  version: Small,
  more_versions: List<Small>,
  features: [FeaturePlan; 4],
  limits: [LimitPlan; 2],
}

pub data ValuePlan { rank: Small?, needs: FeatureName?, needs_limit: LimitName? }
pub data ChoicePlan { stance: Stance, values: [ValuePlan; 3] }

// Every plan makes a valid declaration.
pub fn side_of(plan: Plan) -> Side {
  var side = Side { versions: plan.more_versions.map(version => Int(version)) }
  side.versions.push(plan.version)
  for at, limit in plan.limits {
    if limit.stance is :unknown { continue }
    values = limit.values.sorted()
    side.limits.push(Limit {
      name: LimitName.all[at].name,
      min: values[0],
      preferred: values[1],
      max: values[2],
      is_required: limit.stance is :required,
    })
  }

  for at, feature in plan.features {
    if feature.stance is :unknown { continue }
    var declared = Feature {
      name: FeatureName.all[at].name,
      is_required: feature.stance is :required,
    }

    for need in feature.needs.first_items(2) {
      if plan.features[Int(need)].stance is not :unknown { declared.needs.push(need.name) }
    }

    if feature.needs_limit is some(need) and plan.limits[Int(need)].stance is not :unknown {
      declared.needs_limits.push(need.name)
    }

    side.features.push(declared)
  }

  side
}

// The choices and their values are named as features are, since they should be unrelated.
fn with_choices(plain: Side, plans: [ChoicePlan; 2]) -> Side {
  var side = copy plain
  for at, plan in plans {
    var ranked = List<(Int, ChoiceValue)>()
    for index, planned in plan.values {
      rank = planned.rank else continue
      var value = ChoiceValue { name: FeatureName.all[index].name }
      if planned.needs is some(need) and plain.features.any(each => each.name == need.name) {
        value.needs.push(need.name)
      }

      if planned.needs_limit is some(need) and plain.limits.any(each => each.name == need.name) {
        value.needs_limits.push(need.name)
      }

      ranked.push((rank, value))
    }

    if plan.stance is :unknown or ranked.is_empty() { continue }
    side.choices.push(Choice {
      name: FeatureName.all[at].name,
      values: ranked.sorted_by(pair => pair.0).map(pair => pair.1),
      is_required: plan.stance is :required,
    })
  }

  side
}

pub data PlanWithChoices { plan: Plan, choices: [ChoicePlan; 2] }

pub fn PlanWithChoices.side(self) -> Side { with_choices(side_of(@plan), @choices) }

pub data InsistentPlan { plan: PlanWithChoices, insists: [Bool; 2] }

pub fn InsistentPlan.side(self) -> Side {
  var side = @plan.side()
  for at, edit choice in side.choices { choice.insists_on_order = @insists[at] }
  side
}

// Random sides seldom share several values and also haggle for long, so these always do. Their
// features are a chain that's dropped a link in each round, and their lists are in opposite orders.
pub data HagglePlan { links: Small, keeps_feature: Bool, needs: [[Small?; 3]; 2] }

pub fn HagglePlan.side(self, at: Int, insists_on_order: Bool) -> Side {
  var side = Side { versions: [1] }
  if at == 0 { side.features.push(Feature { name: "link -1" }) }
  if @keeps_feature { side.features.push(Feature { name: "link 3" }) }
  for link in 0..@links {
    needs: List<Text> = if link % 2 == at { ["link {link - 1}"] } else { [] }
    side.features.push(Feature { name: "link {link}", needs })
  }

  var values = List<ChoiceValue>()
  for index, need in @needs[at] {
    needs = side.features.map(each => each.name).filter(name => name == "link {need else 9}")
    values.push(ChoiceValue { name: "{index}", needs })
  }

  if at == 1 { values.reverse() }
  side.choices.push(Choice { name: "cipher", values, insists_on_order })
  side
}

// Three forms of a pair, since most random pairs conflict at once.
pub fn pairs_of(a: Side, b: Side) -> List<(Side, Side)> {
  [(a, b), (a.choosy(), b.choosy()), (a.relaxed(), b.relaxed())]
}
