// A glaze's makeup, beside that of the tile that its approval rests on.
import fields
import messages
import extra/data_table { column }
import ../../share/components { Component, Hundredths, Tolerance }
import ../../share/mix { Mix, is_within, makeup_of, share_of }
import ../../share/standing { last_verdict_if_passed }
import ../../src/glazes { Sheet }
import ./makeup { ComponentName, Figures, MakeupBar, figure }

table Say            | text: Literal? {
  label              | `Makeup against the tested tile`
  component          | `Component`
  tested             | `Tested %`
  now                | `Now %`
  shift              | `Shift`
  limit              | `Tolerance`
  result             | `Result`
  within             | `Within`
  over(amount: Text) | `Over by {amount}`
  just_over          | `Just over`
}

Say is translated

// A marked batch's tile isn't compared, or a mix that's past the tolerance could read as within it.
pub view MakeupReport(today: Mix, sheet: Sheet) {
  <MakeupBar makeup={makeup_of(today)}/>
  if last_verdict_if_passed(sheet.verdicts) is some(pass) and not pass.is_void(sheet.marks) {
    <Comparison today={today} tested={pass.tile.mix} tolerance={sheet.tolerance}/>
  } else {
    <Figures of={makeup_of(today)} unit="%"/>
  }
}

data Reading {
  component: Component,
  tested: Hundredths,
  now: Hundredths,
  shift: Hundredths,
  limit: Hundredths,
  is_within: Bool,
}

Reading is fields.Fields

fn Reading.new(today: Mix, tile: Mix, tolerance: Tolerance, component: Component) -> Reading {
  (now, tested) = (share_of(today, component), share_of(tile, component))
  Reading {
    component,
    tested,
    now,
    shift: now - tested,
    limit: tolerance.get(component),
    is_within: is_within(today, tile, tolerance, component),
  }
}

view Comparison(today: Mix, tested: Mix, tolerance: Tolerance) {
  live readings = Component.all.map(component => Reading(today, tested, tolerance, component))
  live columns = [
    column("component", say(:component), sortable: false),
    column("tested", say(:tested), sortable: false),
    column("now", say(:now), sortable: false),
    column("shift", say(:shift), sortable: false),
    column("limit", say(:limit), sortable: false),
    column("is_within", say(:result), sortable: false, cell_class: "card-top"),
  ]
  live table = data_table.table(@readings, reading => reading.component.name, @columns)

  <data_table.Table table={@table} label={say(:label)} cards={false} class="comparison">
    view cell(reading, field) {
      match field {
        "component" => <ComponentName component={reading.component}/>
        "tested" => "{figure(reading.tested)}"
        "now" => "{figure(reading.now)}"
        "shift" => "{sign_of(reading.shift)}{figure(reading.shift.abs())}"
        "limit" => "±{figure(reading.limit)}"
        else => <Gauge reading={reading}/>
      }
    }
  </data_table.Table>
}

fn sign_of(shift: Hundredths) -> Str {
  if shift > 0 { "+" } else if shift < 0 { "−" } else { "" }
}

// The band across the middle half is the tolerance, and the dot is where the glaze is now.
view Gauge(reading: Reading) {
  live excess = reading.shift.abs() - reading.limit

  <div class="reading" class.over={not reading.is_within}>
    <span class="gauge" aria-hidden="true">
      <span style.left="{dot_position(reading)}%"></span>
    </span>
    if reading.is_within {
      {say(:within)}
    } else if @excess > 0 {
      {say(:over(figure(@excess)))}
    } else {
      // It's over by less than the figures can show.
      {say(:just_over)}
    }
  </div>
}

// As a percentage of the gauge's width. The tolerance may be zero.
fn dot_position(reading: Reading) -> Int {
  (50 + 25 * reading.shift.units / max(reading.limit.units, 1)).clamp(0, 100)
}
