// What's known of the district. Every scenario shares it.
import ./counts { Counts }
import ./units { Grade, Name, Period }
import ./zoning { School }

pub data Neighborhood { name: Name, history: Counts = Counts {} }

pub data District {
  period: Period,
  last_grade: Grade = 12,
  neighborhoods: List<Neighborhood> = [],
  schools: List<School> = [],
}
