// Tells the keeper whose approvals would change if the form were saved as it is.
import calls
import messages
import ../../share/components { Analysis, Tolerance }
import ../../share/standing { Standing }
import ../../src/forecasts { Shifts }
import ./standings { Jar }

table Say             | text: Literal? {
  title               | `If you save this`
  no_change           | `No approval would change.`
  lapses              | `Would need a retest`
  returns             | `Would be approved again`
  approves            | `Would be approved`
  refuses             | `Would be refused`
  bucket(number: Int) | `Bucket {number}`
}

Say is translated

pub view BatchForecast(material_id: Text, analysis: Analysis) {
  live changes = Server.forecasts.of_batch(material_id, analysis)

  <Forecast latest={@changes.map(glazes => Shifts { glazes, buckets: [] })}/>
}

pub view ToleranceForecast(tolerance: Tolerance) {
  live changes = Server.forecasts.of_tolerance(tolerance)

  <Forecast latest={@changes}/>
}

// The last answer is dimmed while the next is on its way.
view Forecast(latest: Shifts?) {
  live shown = calls.keep_previous(latest)

  changes = @shown.value else return

  <aside class="card stack forecast" aria-live="polite" aria-busy={@shown.is_stale}>
    <h2>{say(:title)}</h2>
    if changes.glazes.is_empty() and changes.buckets.is_empty() {
      <p class="muted">{say(:no_change)}</p>
    }
    <ul class="list">
      for glaze in changes.glazes {
        <li class="is-{glaze.standing.name}">
          <Jar standing={glaze.standing}/>
          <div><span class="name">{glaze.name}</span><small>{glaze.potter}</small></div>
          <span class="badge standing">
            {say(if glaze.standing is :approved { :returns } else { :lapses })}
          </span>
        </li>
      }
      for bucket in changes.buckets {
        <li class="is-{bucket.standing.name}">
          <Jar standing={bucket.standing}/>
          <div>
            <span class="name">{say(:bucket(bucket.number))}</span>
            <small>{bucket.glaze_name}</small>
          </div>
          <span class="badge standing">{say(bucket_fate(bucket.standing))}</span>
        </li>
      }
    </ul>
  </aside>
}

// No tolerance makes a bucket untested.
table bucket_fate(standing: Standing) -> Say {
  :approved                  => :approves
  :refused                   => :refuses
  :needs_retest or :untested => :lapses
}
