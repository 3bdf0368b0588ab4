// The components that the book tracks, and the figures that are kept for each of them.
import fields
import json { Json }

pub type Component = silica | alumina | lime | magnesia | alkalis | iron

pub type Hundredths = Decimal(2)
pub type Percent = Hundredths where 0 <= it <= 100, "Enter a number from 0 to 100."

// One figure for each component.
pub data Percentages {
  silica: Percent = 0,
  alumina: Percent = 0,
  lime: Percent = 0,
  magnesia: Percent = 0,
  alkalis: Percent = 0,
  iron: Percent = 0,
}

pub Percentages is Json, fields.Fields

pub fn Percentages.get(self, component: Component) -> Percent {
  match component {
    :silica => @silica
    :alumina => @alumina
    :lime => @lime
    :magnesia => @magnesia
    :alkalis => @alkalis
    :iron => @iron
  }
}

// The code and its claims both call `get`, so only this would notice if it skipped a field.
pub proof fn every_field_is_read(figures: Percentages) {
  claim Percentages {
    silica: figures.get(:silica),
    alumina: figures.get(:alumina),
    lime: figures.get(:lime),
    magnesia: figures.get(:magnesia),
    alkalis: figures.get(:alkalis),
    iron: figures.get(:iron),
  } == figures
}

pub fn Percentages.total(self) -> Hundredths {
  @silica + @alumina + @lime + @magnesia + @alkalis + @iron
}

// A material's makeup, by dry weight. What's left of 100% burns off or isn't tracked.
pub type Analysis = Percentages
  where it.total() <= 100, "The components can't add up to more than 100%."

// This would notice if `total` skipped a component.
pub proof fn analysis_is_at_most_whole(analysis: Analysis) {
  claim Component.all.sum(component => analysis.get(component).units) <= 100 * 100
}

// How far each component may move from the tested makeup, in percentage points either way.
pub type Tolerance = Percentages

pub const usual_tolerance: Tolerance = Percentages {
  silica: 2,
  alumina: 1,
  lime: 1,
  magnesia: 0.5,
  alkalis: 0.5,
  iron: 0.5,
}
