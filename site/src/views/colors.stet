// Each condition has a color, which it keeps for as long as it has its id.
import ../rules/design { Design }
import ../rules/trial { ConditionId }

table hue_of(id: ConditionId) -> Literal {
  0 => "#ff8a5c"
  1 => "#3fc1e8"
  2 => "#f2c94c"
  3 => "#b48cff"
  4 => "#5ad69a"
  5 => "#ff7eb6"
  6 => "#7c9cff"
  7 => "#b5d95a"
}

pub fn tone(design: Design, id: ConditionId) -> Literal {
  if design.condition(id) is some(condition) and not condition.is_rest() {
    hue_of(id)
  } else {
    "#8f9bb0"
  }
}
