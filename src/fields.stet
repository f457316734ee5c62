// What a sheet's cells and rows stand for in the plan.
import ./district { Fact }
import ./scenario { Assumption }

// What typing into a cell changes. An assumption is the current scenario's.
pub type Field = fact(Fact) | assumption(Assumption)

// Something in one of the plan's lists.
pub type Item = neighborhood(Size) | school(Size) | scenario(Size)
