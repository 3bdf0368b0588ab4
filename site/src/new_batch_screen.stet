// Where a keeper records a material's next batch, starting from the figures of the one in use.
import calls
import editing { Draft }
import messages
import router
import ../../src/materials { NewBatch }
import ./batch_fields { BatchFields }
import ./forecast { BatchForecast }
import ./layout { Heading, KeepersOnly }

table Say           | text: Literal? {
  title(name: Text) | `New batch of {name}`
  about             | `Once it's saved, every glaze that has this material is worked out from these figures. Buckets keep the batches that they were mixed from.`
  correcting        | `If this corrects a mistyped batch, mark that one as mistyped once you've saved this.`
  save              | `Put this batch in use`
  cancel            | `Cancel`
}

Say is translated

view NewBatchScreen(id: Text) at "/materials/{id}/new-batch" in KeepersOnly {
  live material = await Server.materials.one(id)
  live decision = calls.deciding_on(Int(@material.batches.size))
  var batch =
    Draft<NewBatch>.blank().preset((edit new) => new.analysis.set(@material.current().analysis))

  <Heading title={say(:title(@material.name))} about={say(:about)}/>
  <div class="columns with-forecast">
    <form
      class="card"
      edits={edit @batch}
      key={id}
      on.submit={
        await Server.materials.add_batch(id, @decision.seen, form)
        router.push("/materials/{id}")
      }
    >
      <BatchFields batch={edit @batch}/>
      <p class="muted">{say(:correcting)}</p>
      <footer>
        <button type="button" on.click={router.push("/materials/{id}")}>{say(:cancel)}</button>
        <button class="primary">{say(:save)}</button>
      </footer>
    </form>
    if @batch.analysis.value() is some(analysis) {
      <BatchForecast material_id={id} analysis={analysis}/>
    }
  </div>
}
