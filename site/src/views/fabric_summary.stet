// The bench's report of the student's own fabric.
import ../archive
import ./fabric_wording
import ./weighting { WeightingSwitch }

pub view FabricSummary() {
  <section class="fabric-summary" aria-label="Your fabric">
    <header>
      <h3>"Your fabric"</h3>
      <WeightingSwitch/>
    </header>
    <div class="result" aria-live="polite">
      if archive.own_fabric is some(found) {
        <p>"Strengths " <strong>{fabric_wording.figures(found.strengths)}</strong></p>
        <p><strong>{fabric_wording.name(found.pattern)}</strong></p>
        <p class.cluster={found.pattern is :cluster(_)} class.girdle={found.pattern is :girdle(_)}>
          {fabric_wording.direction(found.pattern) else fabric_wording.why_unclear}
        </p>
      } else {
        <p>{fabric_wording.too_few}</p>
      }
    </div>
  </section>
}
