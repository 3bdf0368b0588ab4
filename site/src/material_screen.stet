// One material, and every batch of it that the village has had, with where each one went.
import editing { Draft }
import icons { Icon }
import messages
import widgets/dialog
import ../../share/material { Material }
import ../../src/account
import ../../src/batches
import ../../src/glazes
import ../../src/materials { Details }
import ./batch_table { BatchTable }
import ./batch_trails { BatchTrails }
import ./glaze_table { GlazeTable }
import ./layout { Field, Heading, Shell }

table Say     | text: Literal? {
  about       | `Every batch that the village has had, newest first.`
  change      | `Edit`
  new_batch   | `Record a new batch`
  is_retired  | `This material is retired. It stays in the recipes that have it.`
  used_by     | `Glazes that have it`
  used_by_you | `Your glazes that have it`
  editor      | `Edit this material`
  name        | `Name`
  retire      | `Retired, so that it can't be added to a recipe`
  save        | `Save`
  cancel      | `Cancel`
}

Say is translated

view MaterialScreen(id: Text) at "/materials/{id}" in Shell {
  live me = await Server.account.me()
  live shown = await Server.materials.one(id)
  live marked_numbers = await Server.materials.mistyped(id)
  live made_with_it = await Server.glazes.summaries(id)
  live trails = await Server.batches.trails(id)
  var is_editing = false

  <Heading title={@shown.name} about={say(:about)}>
    if @me.is_keeper {
      <button on.click={@is_editing = true}>{say(:change)}</button>
      <a class="button primary" href="/materials/{id}/new-batch">
        <Icon name={icons.package_plus}/>{say(:new_batch)}
      </a>
    }
  </Heading>
  if @shown.is_retired { <p class="alert">{say(:is_retired)}</p> }
  <BatchTable stocked={@shown} marked_numbers={@marked_numbers} is_keeper={@me.is_keeper}/>
  <GlazeTable
    title={say(if @me.is_keeper { :used_by } else { :used_by_you })}
    summaries={@made_with_it}
  />
  <BatchTrails trails={@trails} is_keeper={@me.is_keeper}/>
  if @is_editing {
    <MaterialEditor saved={@shown} on.close={@is_editing = false}/>
  }
}

view MaterialEditor(saved: Material, on.close) {
  var draft = Draft.of(Details { name: saved.name, is_retired: saved.is_retired })

  <dialog.Dialog aria-label={say(:editor)} on.close={on.close()}>
    <form
      edits={edit @draft}
      key={saved.id}
      on.submit={
        await Server.materials.update(saved.id, form)
        on.close()
      }
    >
      <h2>{say(:editor)}</h2>
      <Field label={say(:name)} value={edit @draft.name} required/>
      <label><input type="checkbox" checked={edit @draft.is_retired}/>{say(:retire)}</label>
      <footer>
        <button type="button" on.click={on.close()}>{say(:cancel)}</button>
        <button class="primary">{say(:save)}</button>
      </footer>
    </form>
  </dialog.Dialog>
}
