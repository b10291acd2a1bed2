// The steps that the writers choose to open the script with. Each is a position in the catalog.
import ./catalog { Catalog }
import ./fault_set { FaultSet }

// Returns the opening's next step for these suspects, or none if they're past the opening. A step
// that can't help them is skipped. One that's been taken or skipped can't help later either, so
// there's no need to count how far a branch has got.
pub fn next_step(catalog: Catalog, opening: [Size], suspects: FaultSet) -> Size? {
  opening.first_where(check => catalog.checks[check].narrows(suspects))
}
