// Where a keeper adds a material, with its first batch.
import editing { Draft }
import messages
import router
import ../../src/materials { NewBatch }
import ./batch_fields { BatchFields }
import ./layout { Field, Heading, KeepersOnly }

table Say | text: Literal? {
  title   | `Add a material`
  about   | `Enter each component as a percentage of the dry weight.`
  name    | `Name`
  save    | `Save the material`
  cancel  | `Cancel`
}

Say is translated

view NewMaterialScreen() at "/materials/new" in KeepersOnly {
  var batch = Draft<NewBatch>.blank()

  <Heading title={say(:title)} about={say(:about)}/>
  <form
    class="card reading-width"
    edits={edit @batch}
    key={1}
    on.submit={
      _ = await Server.materials.add(form)
      router.push("/materials")
    }
  >
    <Field label={say(:name)} name="name" required autofocus/>
    <BatchFields batch={edit @batch}/>
    <footer>
      <button type="button" on.click={router.push("/materials")}>{say(:cancel)}</button>
      <button class="primary">{say(:save)}</button>
    </footer>
  </form>
}
