// Tells the keeper whose approvals would change if the form were saved as it is.
import calls
import messages
import ../../share/components { Analysis, Tolerance }
import ../../src/forecasts
import ../../src/glazes { Summary }
import ./standings { Jar }

table Say   | text: Literal? {
  title     | `If you save this`
  no_change | `No approval would change.`
  lapses    | `Would need a retest`
  returns   | `Would be approved again`
}

Say is translated

pub view BatchForecast(material_id: Text, analysis: Analysis) {
  live changes = Server.forecasts.of_batch(material_id, analysis)

  <Forecast latest={@changes}/>
}

pub view ToleranceForecast(tolerance: Tolerance) {
  live changes = Server.forecasts.of_tolerance(tolerance)

  <Forecast latest={@changes}/>
}

// The last answer is dimmed while the next is on its way.
view Forecast(latest: List<Summary>?) {
  live shown = calls.keep_previous(latest)

  changes = @shown.value else return

  <aside class="card stack forecast" aria-live="polite" aria-busy={@shown.is_stale}>
    <h2>{say(:title)}</h2>
    if changes.is_empty() { <p class="muted">{say(:no_change)}</p> }
    <ul class="list">
      for glaze in changes {
        <li class="is-{glaze.standing.name}">
          <Jar standing={glaze.standing}/>
          <div><span class="name">{glaze.name}</span><small>{glaze.potter}</small></div>
          <span class="badge standing">
            {say(if glaze.standing is :approved { :returns } else { :lapses })}
          </span>
        </li>
      }
    </ul>
  </aside>
}
