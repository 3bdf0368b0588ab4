// The fields for a batch, whether it's a material's first or a later one.
import editing { Draft }
import messages
import ../../share/components { Percentages }
import ../../src/materials { NewBatch }
import ./layout { Field }
import ./makeup { MakeupBar, PercentField, figure }

table Say             | text: Literal? {
  source              | `Where this batch came from`
  total(figure: Text) | `These add up to {figure}%.`
  the_rest            | `The rest burns off in the kiln, or isn't tracked.`
}

Say is translated

pub view BatchFields(edit batch: Draft<NewBatch>) {
  live typed = Percentages {
    silica: @batch.analysis.silica.value() else 0,
    alumina: @batch.analysis.alumina.value() else 0,
    lime: @batch.analysis.lime.value() else 0,
    magnesia: @batch.analysis.magnesia.value() else 0,
    alkalis: @batch.analysis.alkalis.value() else 0,
    iron: @batch.analysis.iron.value() else 0,
  }

  <Field label={say(:source)} value={edit @batch.source}/>
  <div class="percent-fields">
    <PercentField component={:silica} unit="%" amount={edit @batch.analysis.silica}/>
    <PercentField component={:alumina} unit="%" amount={edit @batch.analysis.alumina}/>
    <PercentField component={:lime} unit="%" amount={edit @batch.analysis.lime}/>
    <PercentField component={:magnesia} unit="%" amount={edit @batch.analysis.magnesia}/>
    <PercentField component={:alkalis} unit="%" amount={edit @batch.analysis.alkalis}/>
    <PercentField component={:iron} unit="%" amount={edit @batch.analysis.iron}/>
  </div>
  <MakeupBar makeup={@typed}/>
  <p class="muted">
    <span class.danger={@typed.total() > 100}>{say(:total(figure(@typed.total())))}</span>
    if @typed.total() < 100 { " {say(:the_rest)}" }
  </p>
}
