// How the components are named, drawn and entered.
import editing { Draft }
import locale
import messages
import ../../share/components { Component, Hundredths, Percent, Percentages }
import ../../share/mix { Tenths }

table Say  | text: Literal? {
  silica   | `Silica`
  alumina  | `Alumina`
  lime     | `Lime`
  magnesia | `Magnesia`
  alkalis  | `Alkalis`
  iron     | `Iron`
}

Say is translated

pub table component_name(component: Component) -> Text {
  :silica   => say(:silica)
  :alumina  => say(:alumina)
  :lime     => say(:lime)
  :magnesia => say(:magnesia)
  :alkalis  => say(:alkalis)
  :iron     => say(:iron)
}

table formula(component: Component) -> Str {
  :silica   => "SiO₂"
  :alumina  => "Al₂O₃"
  :lime     => "CaO"
  :magnesia => "MgO"
  :alkalis  => "K₂O + Na₂O"
  :iron     => "Fe₂O₃"
}

pub fn figure(amount: Hundredths) -> Text { locale.number(amount, decimals: 2) }
pub fn in_grams(weight: Tenths) -> Text { "{locale.number(weight)} g" }

// A component's name, after a dot in the color that it has in every drawing.
pub view ComponentName(component: Component) {
  <span class="component of-{component.name}">{component_name(component)}</span>
}

// The whole bar is 100%. Its figures are always written beside it, so screen readers skip it.
pub view MakeupBar(makeup: Percentages) {
  <div class="makeup-bar" aria-hidden="true">
    for component in Component.all {
      <span class="of-{component.name}" style.width="{makeup.get(component)}%"></span>
    }
  </div>
}

// Each component's name and figure, which goes between `sign` and `unit`.
pub view Figures(of: Percentages, sign: Str = "", unit: Str = "") {
  <dl class="figures">
    for component in Component.all {
      <div>
        <dt><ComponentName component={component}/></dt>
        <dd>"{sign}{figure(of.get(component))}{unit}"</dd>
      </div>
    }
  </dl>
}

pub view PercentField(component: Component, unit: Str, edit amount: Draft<Percent>) {
  <div>
    <label>
      <span><ComponentName component={component}/>" " <small>{formula(component)}</small></span>
      <span class="input">
        <input
          aria-label={component_name(component)}
          inputmode="decimal"
          required
          value={edit @amount}
        />
        <span>{unit}</span>
      </span>
    </label>
  </div>
}
