// A plan together with its forecasts. Screens and exports are made from one of these, and a changed
// plan needs a new one.
import ./forecast { Forecast }
import ./plan { Plan }

pub type Figures { pub readonly plan: Plan, pub readonly forecasts: List<Forecast> }
  // Each scenario's forecast is that of the plan as it stands.
  claim @forecasts.size == @plan.scenarios.size
  claim every index in 0..@forecasts.size {
    Forecast.of(@plan.district, @plan.scenarios[index]) returns fresh and @forecasts[index] == fresh
  }

pub fn Figures.of(take plan: Plan) -> Figures {
  claim if succeeds { identical(result.plan, old plan) }

  var forecasts = List<Forecast>()
  for scenario in plan.scenarios { forecasts.push(Forecast.of(plan.district, scenario)) }
  Figures { plan, forecasts }
}
