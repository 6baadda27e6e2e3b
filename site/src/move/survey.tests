import ../helpers { Line, generated_zone }
import ./review { Decisions }

test "a name has a row that differs just when one of its answers does" (
  kept: List<Line>,
  dropped: List<Line>,
  added: List<Line>,
) {
  review = Review(generated_zone(kept + dropped), generated_zone(kept + added), Decisions {})
  differing = all(review).filter(finding => finding.verdict is not :same)
  expect Set.of(differing.map(it => copy it.name)) == Set.of(review.changes.map(it => copy it.name))
}
